// The first screen.
import ../../src/prices
import ./layout { Shell }

view HomeScreen() at "/" in Shell {
  live current = await Server.prices.current()

  if @current.prices is none { <p class="empty">"There are no prices yet."</p> }
}

// The first screen.
import ../../src/prices
import ./layout { Layout }

view HomeScreen() at "/" in Layout {
  live current = await Server.prices.current()

  if @current.prices is none { <p class="empty">"There are no prices yet."</p> }
  <button on.click={Server.sign_out("/")}>"Sign out"</button>
}

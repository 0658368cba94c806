// The first screen, which for a client has their own packs.
import ../../src/packs { Summary }
import ./layout { Shell }
import ./pack_parts { PackList }

view HomeScreen() at "/" in Shell {
  live visible = await Server.packs.list()

  <MyPacks mine={@visible}/>
}

view MyPacks(mine: List<Summary>) {
  <title>"My packs"</title>
  <h1>"My packs"</h1>
  if mine.all(pack => pack.stage is :closed) {
    <div class="empty">
      <p>"You have no open pack. When your trainer records a purchase, it will show here."</p>
      <a class="button" href="/prices">"See the prices"</a>
    </div>
  }
  <PackList packs={mine}/>
}

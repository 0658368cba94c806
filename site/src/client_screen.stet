// One client's packs, as the trainer sees them.
import icons { Icon }
import ../../src/packs
import ../../src/prices
import ./layout { Shell }
import ./pack_list { PackList }
import ./sale_dialog { SaleDialog }

view ClientScreen(id: Text) at "/people/{id}" in Shell {
  live client = await Server.packs.of_client(id)
  live history = await Server.prices.history()
  var is_selling = false

  <title>{@client.name}</title>
  <header>
    <h1>{@client.name}</h1>
    if @history.lists.is_empty() {
      <a class="button primary" href="/prices/new">"Set your prices first"</a>
    } else {
      <button class="primary" on.click={@is_selling = true}>
        <Icon name={icons.plus}/>
        "Record a purchase"
      </button>
    }
  </header>
  if @client.packs.is_empty() {
    <p class="empty">"{@client.name} hasn't bought a pack yet."</p>
  }
  <PackList packs={@client.packs}/>
  if @is_selling {
    <SaleDialog history={@history} theirs={@client.packs} on.close={@is_selling = false}>
      <input type="hidden" name="client_id" value={id}/>
    </SaleDialog>
  }
}

// One pack. Its client and the trainer see the same figures, with different buttons.
import ../../src/packs
import ./layout { Shell }
import ./pack_parts { StageBadge, Standing, purchase_line, title_of }
import ./receipt { Receipt }

view PackScreen(id: Text) at "/packs/{id}" in Shell {
  live detail = await Server.packs.detail(id)
  live pack = @detail.summary

  <title>{title_of(@pack)}</title>
  <header>
    <hgroup>
      <h1>{title_of(@pack)} <StageBadge stage={@pack.stage}/></h1>
      <p>
        if @detail.side is :trainer {
          <a href="/people/{@pack.client_id}">{@pack.client}</a>
          " · "
        }
        {purchase_line(@pack)}
      </p>
    </hgroup>
  </header>
  <Standing pack={@pack}/>
  <div class="pack-columns">
    <div class="stack">
      <Receipt pack={@pack} prices={@detail.prices}/>
    </div>
  </div>
}

// One gap, and how its worst case comes about.
import calls
import router
import widgets/dialog
import ../../src/account
import ../../src/drawings { Gap }
import ../../src/gaps
import ./chain_views { ChainDiagram, SumTable }
import ./gauge { Gauge, Legend, SpareBadge }
import ./labels { LastChanged }
import ./layout { Shell }

view GapScreen(id: Text) at "/gaps/{id}" in Shell {
  live me = await Server.account.me()
  live detail = await Server.gaps.one(id)
  live gap = @detail.gap
  live sum = @detail.sum

  <title>{@gap.name}</title>
  <header>
    <hgroup><h1>{@gap.name}</h1><p>{@gap.purpose}</p></hgroup>
    if @me.duties.has(:draw) { <GapButtons id={id} gap={@gap}/> }
  </header>
  <div class="card stack">
    <div class="row spread">
      <dl class="figures">
        <div><dt>"Allowed"</dt><dd>{@gap.limits.text()}</dd></div>
        <div><dt>"Drawings alone"</dt><dd>{@sum.drawn.text()}</dd></div>
        <div class="main">
          <dt>"With open exceptions and earlier drawings"</dt><dd>{@sum.worst.text()}</dd>
        </div>
      </dl>
      <SpareBadge spare={@gap.limits.spare(@sum.worst)}/>
    </div>
    <Gauge limits={@gap.limits} drawn={@sum.drawn} open={@sum.worst}/>
    <Legend/>
  </div>
  <section><h2>"The chain"</h2><ChainDiagram lines={@sum.lines}/></section>
  <section><h2>"The sum"</h2><SumTable sum={@sum}/></section>
  <LastChanged id={id} who={@detail.changed_by} at={@detail.changed_at}/>
}

view GapButtons(id: Text, gap: Gap) {
  live decision = calls.deciding_on(gap)

  <button
    class="ghost"
    on.click={
      detail = "Exceptions will no longer be checked against it."
      if await dialog.confirm(
        "Delete “{gap.name}”?",
        detail: detail,
        accept: "Delete gap",
        is_destructive: true,
      ) {
        await Server.gaps.delete(id, @decision.seen)
        router.push("/gaps")
      }
    }
  >
    "Delete"
  </button>
  <a class="button" href="/gaps/{id}/edit">"Edit"</a>
}

// The list of gaps.
import ../../src/account
import ../../src/gaps
import ./gap_table { GapTable }
import ./layout { Shell }

view GapsScreen() at "/gaps" in Shell {
  live me = await Server.account.me()
  live rows = await Server.gaps.list()

  <title>"Gaps"</title>
  <header>
    <hgroup>
      <h1>"Gaps"</h1>
      <p>
        "Each worst case includes every open exception and earlier drawing. The tightest comes first."
      </p>
    </hgroup>
    if @me.duties.has(:draw) { <a class="button primary" href="/gaps/new">"New gap"</a> }
  </header>
  <GapTable rows={@rows} empty="No gaps have been recorded yet." has_search={true}/>
}

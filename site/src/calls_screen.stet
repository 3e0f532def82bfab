// A volunteer's own calls.
import ../../src/calling
import ./call_card { CallCard }
import ./layout { Shell }
import ./parts { EmptyState }

view CallsScreen() at "/calls" in Shell {
  live mine = await Server.calling.mine()
  live finished_count = @mine.sheets.count(sheet => sheet.standing.status.is_decided())
  live open_first = @mine.sheets.sorted_by(sheet => sheet.standing.status.is_decided())

  <title>"My calls"</title>
  <header>
    <hgroup>
      <h1>"Your calls"</h1>
      if @finished_count < @mine.sheets.size {
        <p>"{@finished_count} of {@mine.sheets.size} finished. The most urgent come first."</p>
      } else if @finished_count > 0 {
        <p>"All finished. Thank you!"</p>
      }
    </hgroup>
  </header>
  if (@mine.limit else 0) == 0 {
    <EmptyState title="You haven't offered any calls">
      <a class="button primary" href="/who-i-know">"Tick the people you know"</a>
    </EmptyState>
  } else if @mine.sheets.is_empty() {
    <EmptyState title="No calls yet">
      "They'll appear here once the secretary has confirmed them."
    </EmptyState>
  }
  <div class="cards">
    for sheet in @open_first key sheet.standing.member_id {
      <CallCard sheet={sheet} place={:my_calls}/>
    }
  </div>
}

// Where the secretary clears away last year's drive.
import calls
import router
import widgets/dialog
import ../../src/next_drive
import ./layout { Shell }

view NextDriveScreen() at "/next-drive" in Shell {
  live finished = await Server.next_drive.finished()
  live left_count = @finished.count(standing => standing.status is :left)
  live decision = calls.deciding_on(@finished)

  action start() {
    skip if running

    if await dialog.confirm(
      "Clear this drive's answers?",
      "This can't be undone.",
      accept: "Clear them",
      is_destructive: true,
    ) {
      await Server.next_drive.start(@decision.seen)
      router.push("/")
    }
  }

  <title>"Next year's drive"</title>
  <header>
    <hgroup>
      <h1>"Next year's drive"</h1>
      <p>"Come back here when renewals are due again."</p>
    </hgroup>
  </header>
  <dl class="stats">
    <div>
      <dt>"Renewed"</dt>
      <dd>"{@finished.size - @left_count}"</dd>
      <dd>"They'll be due a year later, and everyone's ticks are kept."</dd>
    </div>
    <div>
      <dt>"Left"</dt>
      <dd>"{@left_count}"</dd>
      <dd>"They'll be removed, along with their reasons."</dd>
    </div>
  </dl>
  <p>
    "Finished calls will no longer count toward anyone's limit. Members who haven't decided keep their callers."
  </p>
  <div>
    <button class="primary" disabled={@finished.is_empty()} on.click={start()}>
      "Start the next drive"
    </button>
  </div>
}

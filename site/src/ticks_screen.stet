// Where a volunteer says how many calls and welcomes they can make, and ticks whom they know.
import editing { Draft }
import text_search
import widgets/toasts
import ../../share/answers { Offer }
import ../../src/ticks { TickRow }
import ./layout { Shell }

view TicksScreen(
  edit search: Text = "",
  edit only_unknown: Bool = false,
) at "/who-i-know" in Shell {
  live list = await Server.ticks.list()
  live ticked_count = @list.rows.count(row => row.is_ticked)

  // Ticking someone makes them known, but their tile shouldn't vanish from under the pointer.
  var just_ticked = Set<Text>()

  live shown = @list.rows.filter(row => {
    text_search.contains("{row.face.name} {row.face.hint}", @search.trim())
      and (not @only_unknown or not row.is_known or @just_ticked.has(row.face.id))
  })

  <title>"Who I know"</title>
  <header>
    <hgroup>
      <h1>"Who do you know?"</h1>
      <p>"Tick everyone who would be glad to hear your voice. Each tick is saved as you go."</p>
    </hgroup>
  </header>
  <OfferForm offer={@list.offer} call_count={@list.call_count} welcome_count={@list.welcome_count}/>
  <div class="row toolbar">
    <input type="search" aria-label="Search" placeholder="Search" value={edit @search}/>
    <label>
      <input type="checkbox" role="switch" checked={edit @only_unknown}/>"Only those nobody knows"
    </label>
    <p class="end muted" role="status">"You know {@ticked_count} of {@list.rows.size}"</p>
  </div>
  if @list.rows.is_empty() {
    <p class="empty">"No renewals are waiting at the moment."</p>
  } else if @shown.is_empty() {
    <p class="empty">"Nobody matches."</p>
  }
  <ul class="tiles">
    for row in @shown key row.face.id {
      <TickTile row={row} on.tick={_ = @just_ticked.add(row.face.id)}/>
    }
  </ul>
}

view OfferForm(offer: Offer, call_count: Int, welcome_count: Int) {
  var draft = Draft.of(offer)

  <form
    class="card offer"
    edits={edit @draft}
    key={1}
    on.submit={
      await Server.ticks.set_offer(form)
      toasts.show("Thank you. You'll never be given more than that.", kind: :success)
    }
  >
    <hgroup>
      <h2>"How many calls can you make?"</h2>
      <p class="muted">
        if offer.limit is none {
          "You won't be given any until you say."
        } else {
          "That's for the whole drive. You've been given {call_count} so far."
        }
      </p>
      <p class="muted">
        "A welcome is a call to someone you don't know, and counts as one of your calls. "
        if welcome_count > 0 {
          "You've been given {welcome_count.with_noun("welcome", "welcomes")}."
        } else if offer.welcome_limit is none {
          "You won't be given one until you offer."
        }
      </p>
    </hgroup>
    <div>
      <label>
        "Calls I can make" <input type="number" min="0" value={edit @draft.limit} required/>
      </label>
    </div>
    <div>
      <label>
        "Of those, welcomes" <input type="number" min="0" value={edit @draft.welcome_limit}/>
      </label>
    </div>
    <button class.primary={offer.welcome_limit is none or @draft.value() != offer}>"Save"</button>
  </form>
}

view TickTile(row: TickRow, on.tick) {
  live face = row.face

  // The box shows what's being saved until the server replies, and goes back if it refuses.
  live is_ticked = Server.ticks.set_known.pending_for(@face.id)?.is_known else row.is_ticked

  <li class="tile" class.ticked={@is_ticked}>
    <label>
      <input
        type="checkbox"
        aria-label="I know {@face.name}"
        checked={@is_ticked}
        on.change={
          on.tick()
          Server.ticks.set_known(@face.id, checked)
        }
      />
      <span>
        <strong>{@face.name}</strong>
        <small>{@face.hint}</small>
        if row.is_my_call {
          <span class="badge primary">"Your call"</span>
        } else if not row.is_known and not @is_ticked {
          <span class="badge warning">"Nobody knows them yet"</span>
        }
      </span>
    </label>
    if row.is_handed_back {
      <button
        class="link small"
        aria-label="Offer to call {@face.name} after all"
        on.click={await Server.ticks.offer_again(@face.id)}
      >
        "Handed back. Offer again?"
      </button>
    }
  </li>
}

// The forms for a member's details.
import editing { Draft }
import widgets/dialog
import widgets/toasts
import ../../share/details { Details, namesake_advice }
import ./layout { Field }
import ./parts { Report }
import ../../src/roster { Added }

// This stays open after each member, since the secretary usually has several to enter.
pub view NewMemberDialog(on.close) {
  var draft = Draft<Details>.blank()

  <dialog.AlertDialog aria-label="New member" on.close={on.close()}>
    <form
      edits={edit @draft}
      key={1}
      on.submit={
        _ = await Server.roster.add(form)
        toasts.show("Added {@draft.name.text().trim()}.", kind: :success)
        form.reset()
        Window.focus("member-name")
      }
    >
      <h2>"New member"</h2>
      <MemberFields member={edit @draft}/>
      <footer>
        <button type="button" on.click={on.close()}>"Done"</button>
        <button class="primary">"Add"</button>
      </footer>
    </form>
  </dialog.AlertDialog>
}

// The pastes that skipped someone. These outlast the screen, so that only closing one loses it.
var unread: List<Added> = []

fn headline(added: Added) -> Text { "Added {added.count.with_noun("member", "members")}" }

pub view SkippedDialog() {
  added = @unread.first() else return

  <Report
    title="{headline(added)}, and skipped {added.skipped.size}"
    on.close={_ = @unread.remove(0)}
  >
    <p>
      "Each of these has the same name and phone number as someone on the list. {namesake_advice}"
    </p>
    <ul class="list">
      for i, row in added.skipped key i {
        <li><div class="who"><strong>{row.name}</strong><small>{row.hint}</small></div></li>
      }
    </ul>
  </Report>
}

pub view PasteDialog(on.close) {
  <dialog.AlertDialog aria-label="Pasted members" on.close={on.close()}>
    <form
      on.submit={
        added = await Server.roster.add_pasted(form)
        if added.skipped.is_empty() {
          toasts.show("{headline(added)}.", kind: :success)
        } else {
          @unread.push(added)
        }

        on.close()
      }
    >
      <hgroup>
        <h2>"Paste from a spreadsheet"</h2>
        <p class="muted">
          "The columns are name, phone, due date and hint. Only the name is needed. Every volunteer sees the hint."
        </p>
      </hgroup>
      <div>
        <label>
          "One member on each line"
          <textarea
            class="pasted"
            name="rows"
            placeholder="Mo Farrow, 555 0101, 2027-03-31, Tuesdays"
            required
          ></textarea>
        </label>
      </div>
      <Field label="Due date for rows that have none" name="usual_due" type="date"/>
      <footer>
        <button type="button" on.click={on.close()}>"Cancel"</button>
        <button class="primary">"Add them all"</button>
      </footer>
    </form>
  </dialog.AlertDialog>
}

pub view EditMemberDialog(id: Text, member: Details, on.close) {
  var draft = Draft.of(member)

  <dialog.AlertDialog aria-label="Edit member" on.close={on.close()}>
    <form
      edits={edit @draft}
      key={id}
      on.submit={
        await Server.roster.update(id, form)
        on.close()
      }
    >
      <h2>"Edit member"</h2>
      <MemberFields member={edit @draft}/>
      <footer>
        <button type="button" on.click={on.close()}>"Cancel"</button>
        <button class="primary">"Save"</button>
      </footer>
    </form>
  </dialog.AlertDialog>
}

view MemberFields(edit member: Draft<Details>) {
  <Field
    label="Name"
    id="member-name"
    value={edit @member.name}
    required
    autofocus
    autocomplete="off"
  />
  <Field
    label="Phone"
    hint="Only you and their caller will see this."
    type="tel"
    value={edit @member.phone}
    autocomplete="off"
  />
  <Field label="Renewal due" type="date" value={edit @member.due} required/>
  <Field
    label="Hint"
    hint="Helps volunteers put a face to the name. They can all see it."
    placeholder="Comes on Tuesday evenings"
    value={edit @member.hint}
  />
}

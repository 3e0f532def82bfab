// Everything about one member, for the secretary.
import calls
import icons { Icon }
import locale
import router
import widgets/dialog
import ../../src/roster
import ./call_card { CallCard }
import ./layout { Shell }
import ./member_forms { EditMemberDialog }
import ./parts { Lateness, PersonTag }

view MemberScreen(id: Text) at "/members/{id}" in Shell {
  live file = await Server.roster.one(id)
  live member = @file.sheet.details
  live decision = calls.deciding_on(@file.sheet.standing)
  var is_editing = false

  action remove() {
    skip if running

    detail = "Their ticks, their call and any reason for leaving will be erased too."
    if await dialog.confirm(
      "Remove {@member.name}?",
      detail,
      accept: "Remove them",
      is_destructive: true,
    ) {
      await Server.roster.remove(@decision.seen)
      router.push("/members")
    }
  }

  <title>{@member.name}</title>
  <header>
    <hgroup>
      <h1>{@member.name}</h1>
      <p>
        "Renewal due {locale.date(@member.due)}"
        if not @file.sheet.standing.status.is_decided() { <Lateness due={@member.due}/> }
      </p>
    </hgroup>
    <button class="ghost" on.click={remove()}><Icon name={icons.trash}/>"Remove"</button>
    <button on.click={@is_editing = true}><Icon name={icons.pencil}/>"Edit"</button>
  </header>
  <div class="with-aside">
    <CallCard sheet={@file.sheet} place={:member_screen}/>
    <aside class="stack">
      <h2>"Caller"</h2>
      if @file.caller is some(caller) {
        <PersonTag name={caller}/>
      } else {
        <p class="muted">"Nobody has this call."</p>
      }
      <h2>"Known by"</h2>
      for i, name in @file.known_by key i { <PersonTag name={name}/> }
      if @file.known_by.is_empty() { <p class="muted">"Nobody has ticked them."</p> }
    </aside>
  </div>
  if @is_editing {
    <EditMemberDialog id={id} member={@member} on.close={@is_editing = false}/>
  }
}

// The secretary's table of every member in the drive.
import icons { Icon }
import locale
import extra/data_table { DataTable, FilterOption, column }
import ../../share/answers { Status }
import ../../src/roster { MemberRow }
import ./layout { Shell }
import ./member_forms { NewMemberDialog, PasteDialog, SkippedDialog }
import ./parts { StatusBadge }

view MembersScreen() at "/members" in Shell {
  live members = await Server.roster.list()
  live statuses = Status.all.map(status => FilterOption { value: status.name, label: status.label })
  live columns = [
    column("name", "Member", also_shows: ["hint"]),
    column("due", "Due"),
    column("known_by", "Known by"),
    column("caller", "Caller", filter: true),
    column("status", "Status", options: @statuses),
  ]
  live table = data_table.table(@members, member => member.id, @columns, default_sort: "name")
  var is_adding = false
  var is_pasting = false

  <title>"Members"</title>
  <header>
    <hgroup><h1>"Members"</h1><p>"Everyone whose renewal is due."</p></hgroup>
    <button on.click={@is_pasting = true}>
      <Icon name={icons.clipboard_paste}/>"Paste a list"
    </button>
    <button class="primary" on.click={@is_adding = true}>
      <Icon name={icons.plus}/>"Add a member"
    </button>
  </header>
  <DataTable
    table={@table}
    label="Members"
    empty="No members yet. Add those whose renewals are due."
  >
    view cell(member, field) { <MemberCell member={member} field={field}/> }
  </DataTable>
  if @is_pasting { <PasteDialog on.close={@is_pasting = false}/> }
  if @is_adding { <NewMemberDialog on.close={@is_adding = false}/> }
  <SkippedDialog/>
}

view MemberCell(member: MemberRow, field: Str) {
  match field {
    "name" => <a class="row-link" href="/members/{member.id}">{member.name}</a>
    "due" => "{locale.date(member.due)}"
    "known_by" if member.known_by == 0 => <span class="badge warning">"Nobody"</span>
    "known_by" => "{member.known_by}"
    "caller" => "{member.caller}"
    else => <StatusBadge status={member.status}/>
  }
}

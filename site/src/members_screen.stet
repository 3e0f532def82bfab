// The secretary's table of every member in the drive.
import icons { Icon }
import locale
import extra/data_table { DataTable, column }
import ../../src/roster
import ./layout { Shell }
import ./member_forms { NewMemberDialog }

view MembersScreen() at "/members" in Shell {
  live members = await Server.roster.list()
  live columns = [column("name", "Member"), column("due", "Due")]
  live table = data_table.table(@members, member => member.id, @columns, default_sort: "name")
  var is_adding = false

  <title>"Members"</title>
  <header>
    <hgroup><h1>"Members"</h1><p>"Everyone whose renewal is due."</p></hgroup>
    <button class="primary" on.click={@is_adding = true}>
      <Icon name={icons.plus}/>"Add a member"
    </button>
  </header>
  <DataTable
    table={@table}
    label="Members"
    empty="No members yet. Add those whose renewals are due."
  >
    view cell(member, field) {
      match field {
        "due" => "{locale.date(member.due)}"
        else => "{member.name}"
      }
    }
  </DataTable>
  if @is_adding { <NewMemberDialog on.close={@is_adding = false}/> }
}

// Reads the rows that the secretary pastes from a spreadsheet: name, phone, due date and hint.
import calls
import csv
import time
import unicode
import ../share/details { Details, Hint, Name, Phone }

// A row that has no date of its own gets `usual_due`. One bad row refuses them all.
pub fn read_members(text: Str, usual_due: time.Date?) -> List<Details> {
  separator: csv.Separator = if text.has('\t') { '\t' } else { ',' }

  // A nickname may be in quotation marks.
  repaired = csv.repair(text, separator, csv.Leniency { quotes: :allow_bare })
  rows = csv.rows(repaired, separator) catch problem {
    fail refusal("Check the quotation marks on line {problem.line}.")
  }

  var members = List<Details>()
  for row in rows {
    cells = row.map(cell => Text(unicode.trim(cell)))
    is_heading = members.is_empty() and cell_at(cells, 0).equals_no_case_ascii("name")
    if is_heading or cells.all(cell => cell.is_empty()) { continue }
    members.push(read_member(cells, usual_due))
  }

  if members.is_empty() { fail refusal("Paste at least one name.") }
  members
}

fn read_member(cells: [Text], usual_due: time.Date?) -> Details {
  name = Name.of(cell_at(cells, 0))
    else fail refusal("Begin each row with a name of up to 100 characters.")
  if cells.size > 4 and cells[4..].any(cell => not cell.is_empty()) {
    fail refusal("{name}'s row has more than four columns.")
  }

  // Every volunteer sees a hint, so columns that have slipped mustn't be taken as they come.
  number = cell_at(cells, 1)
  if not number.is_empty() and not number.bytes.any(byte => byte.is_digit()) {
    fail refusal("{name}'s second column should be a phone number.")
  }

  Details {
    name,
    phone: Phone.of(number) else fail refusal("{name}'s phone number is too long."),
    due: read_due(name, cell_at(cells, 2), usual_due),
    hint: Hint.of(cell_at(cells, 3)) else fail refusal("Keep {name}'s hint to 120 characters."),
  }
}

// A date such as 3/4/27 is refused, since it could be in March or in April.
fn read_due(name: Str, cell: Str, usual_due: time.Date?) -> time.Date {
  if cell.is_empty() {
    usual_due else fail refusal("{name} has no due date. Choose one below.")
  } else {
    time.Date.parse(cell) else fail refusal("Write {name}'s due date like 2027-03-31.")
  }
}

fn cell_at(cells: [Text], column: Int) -> Text { cells.get(column) else "" }

fn refusal(message: Str) -> calls.CallError { calls.invalid(message, field: "rows") }

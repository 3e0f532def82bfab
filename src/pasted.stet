// Reads the rows that the secretary pastes from a spreadsheet: name, phone, due date and hint.
import calls
import csv
import time
import unicode
import ../share/details { Details, Hint, Name, Phone }

// A row that has no date of its own gets `usual_due`. One bad row refuses them all.
pub fn read_members(text: Str, usual_due: time.Date?) -> List<Details> {
  separator: csv.Separator = if text.has('\t') { '\t' } else { ',' }

  // A nickname may be in quotation marks.
  repaired = csv.repair(text, separator, csv.Leniency { quotes: :allow_bare })
  rows = csv.rows(repaired, separator) catch problem {
    fail refusal("Check the quotation marks on line {problem.line}.")
  }

  var members = List<Details>()
  for row in rows {
    check_one_line(row)
    cells = row.map(cell => Text(unicode.trim(cell)))
    if (members.is_empty() and is_heading(cells)) or cells.all(cell => cell.is_empty()) { continue }
    members.push(read_member(cells, usual_due))
  }

  if members.is_empty() { fail refusal("Paste at least one name.") }
  members
}

// A row that has a phone number or a date is a member, even if they're called Name.
fn is_heading(cells: [Text]) -> Bool {
  cell_at(cells, 0).equals_no_case_ascii("name")
    and digit_count(cell_at(cells, 1)) < fewest_phone_digits
    and time.Date.parse(cell_at(cells, 2)) is none
}

// Stray quotation marks on two lines would join the rows between them into one cell.
fn check_one_line(row: [Text]) {
  if row.any(cell => cell.has('\n') or cell.has('\r')) {
    name = row[0].cut('\n').0
    fail refusal(
      "{name}'s row runs on to the next line. Look for a stray quotation mark or line break."
    )
  }
}

fn read_member(cells: [Text], usual_due: time.Date?) -> Details {
  name = Name.of(cell_at(cells, 0))
    else fail refusal("Begin each row with a name of up to 100 characters.")
  if cells.size > 4 and cells[4..].any(cell => not cell.is_empty()) {
    fail refusal("{name}'s row has more than four columns.")
  }

  (number, hint) = (cell_at(cells, 1), cell_at(cells, 3))
  check_not_slipped(name, number, hint)
  Details {
    name,
    phone: Phone.of(number) else fail refusal("{name}'s phone number is too long."),
    due: read_due(name, cell_at(cells, 2), usual_due),
    hint: Hint.of(hint) else fail refusal("Keep {name}'s hint to 120 characters."),
  }
}

// Every volunteer sees a name and a hint, so columns that have slipped or run together mustn't be
// taken as they come.
fn check_not_slipped(name: Str, number: Str, hint: Str) {
  if digit_count(name) >= fewest_phone_digits {
    fail refusal(
      "There's more than a name in “{name}”. Separate the columns with commas alone, or with tabs alone."
    )
  }

  if not number.is_empty() and (digit_count(number) == 0 or has_date(number) or has_month(number)) {
    fail refusal("{name}'s second column should be a phone number.")
  }

  if digit_count(hint) >= fewest_phone_digits and not hint.chars.any(unicode.is_letter) {
    fail refusal("{name}'s hint looks like a phone number, and every volunteer would see it.")
  }
}

const fewest_phone_digits = 5

fn digit_count(cell: Str) -> Int { cell.chars.list().count(unicode.is_digit) }

fn has_date(cell: Str) -> Bool {
  unicode.split_where(cell, c => c is ',' | ';' | ' ').any(word => {
    parts = unicode.split_where(word, c => c is '-' | '/' | '.')
    match parts.map(part => digit_count(part)) {
      [4, 1..=2, 1..=2] => parts[0].starts_with("20")
      [1..=2, 1..=2, 4] => parts[2].starts_with("20")
      [1..=2, 1..=2, 2] => word.has('/')  // 12-34-56 is a phone number.
      else => false
    }
  })
}

const month_names: List<Text> = [
  "january", "february", "march", "april", "may", "june", "july", "august", "september", "october",
  "november", "december",
]

// Only a letter joins onto a word here, so "30Apr27" has a month and "Mark" hasn't.
fn has_month(cell: Str) -> Bool {
  unicode.split_where(cell.lower_ascii(), c => not unicode.is_letter(c)).any(word => {
    word == "sept" or month_names.any(month => word == month or word == month.first_bytes(3))
  })
}

// A date such as 3/4/27 is refused, since it could be in March or in April.
fn read_due(name: Str, cell: Str, usual_due: time.Date?) -> time.Date {
  if cell.is_empty() {
    usual_due else fail refusal("{name} has no due date. Choose one below.")
  } else {
    time.Date.parse(cell) else fail refusal("Write {name}'s due date like 2027-03-31.")
  }
}

fn cell_at(cells: [Text], column: Int) -> Text { cells.get(column) else "" }

fn refusal(message: Str) -> calls.CallError { calls.invalid(message, field: "rows") }

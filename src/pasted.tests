import random

fn summary(text: Str) -> List<Text> {
  members = read_members(text, time.Date.parse("2027-03-31"))
  members.map(member => "{member.name}|{member.phone}|{member.due}|{member.hint}")
}

expect summary("Mo") == ["Mo||2027-03-31|"]

expect summary("Name,Phone\r\n Mo , 555\r\n,\r\nNed,,2020-01-02,\"Tall, bearded\"")
  == ["Mo|555|2027-03-31|", "Ned||2020-01-02|Tall, bearded"]

expect summary("Name,Phone 1,Due 2027\nName,555 0101") == ["Name|555 0101|2027-03-31|"]
expect summary("Farrow, Mo\t555\t\t\t") == ["Farrow, Mo|555|2027-03-31|"]
expect summary(`Maurice "Mo" Farrow`) == [`Maurice "Mo" Farrow||2027-03-31|`]

expect summary(" \n") fails e and e.message == "Paste at least one name."
expect summary(",555") fails e and e.message.starts_with("Begin each row with a name")
expect summary("Farrow, Mo") fails e and e.message.ends_with("should be a phone number.")
expect summary("Mo,555,3/4/27") fails e and e.message == "Write Mo's due date like 2027-03-31."
expect summary("Mo,555,,Tall,bearded") fails e and e.message.ends_with("more than four columns.")
expect read_members("Mo", none) fails e and e.message.starts_with("Mo has no due date.")

test "any text is either read or refused" (text: Text) {
  expect (summary(text) catch _ { return }).size > 0
}

// Every volunteer sees a name and a hint, so neither may take in a phone number.
expect summary("Mo;555 0101;2027-04-30") fails e
  and e.message.starts_with("There's more than a name")

expect summary("Mo,555 0101\t\nNed,555 0102") fails e
  and e.message.starts_with("There's more than a name")

expect summary("Mo,,,555 0101") fails e
  and e.message.starts_with("Mo's hint looks like a phone number")

// Two ditto marks would otherwise make Ned's row into Mo's hint.
expect summary("Al\n\nMo,555 0101,,\"\nNed,555 0102,,\"") fails e
  and e.message.starts_with("Mo's row runs on to the next line.")

expect summary("Mo,{each("2027-04-30", "30/4/27", "30.04.2027")}") fails e
  and e.message == "Mo's second column should be a phone number."

// These only look like slips.
expect summary("Mo,55 5234-56-78") == ["Mo|55 5234-56-78|2027-03-31|"]

expect summary("Mo (1954),12-34-56,,Captain 1998-2004\nNed 3rd,030/123/4567,,No. 7")
  == ["Mo (1954)|12-34-56|2027-03-31|Captain 1998-2004", "Ned 3rd|030/123/4567|2027-03-31|No. 7"]

test "a phone number may have other words beside it, and a name or a hint may have a month" {
  number = each("555 0102 ext 12", "07700 900123 (m)", "555 0102 (Mark)")
  expect summary("Mo,555 0101\nNed,{number}")
    == ["Mo|555 0101|2027-03-31|", "Ned|{number}|2027-03-31|"]
  expect summary("May Lee,555 0103,2027-05-15,Joined in June")
    == ["May Lee|555 0103|2027-05-15|Joined in June"]
}

// ## Lists with slips in them

fn write_row(
  edit rng: random.Rng,
  name: Text,
  phone: Text,
  separator: Str,
  has_slip: Bool,
) -> Text {
  var cells: List<Text> = [name, copy phone, "2027-04-30", "Tuesdays"]
  other_separators: List<Text> = [",", "\t", ";", " ", " | "]
  if has_slip {
    match rng.below(8) {
      0 => return cells.join(other_separators[rng.below(other_separators.size)])
      1 => cells[rng.below(4)] += "\t"
      2 => cells[rng.below(4)] += "\""
      3 => cells[3] = "\""
      4 => cells[3] = "\"Tall"
      5 => cells.swap(1, 2 + rng.below(2))
      6 => cells = [cells[0], cells[2]]
      else => cells = [cells[0], "", cells[2], phone]
    }
  }

  cells.join(separator)
}

test "a list is read as it was meant, or refused if it has a slip" (seed: u32) {
  var rng = random.new(seed)
  for _ in 0..20 {
    separator = if rng.below(2) == 0 { "," } else { "\t" }
    slips = List.filled_by(1 + rng.below(4), _ => rng.below(2) == 0)
    var text = ""
    for i, has_slip in slips {
      text += write_row(edit rng, "Member {i}", "555 010{i}", separator, has_slip) + "\n"
    }

    members = read_members(text, time.Date.parse("2027-03-31")) catch _ {
      expect slips.has(true)
      continue
    }

    expect members.map(member => "{member.name}|{member.phone}|{member.due}".replace("\"", ""))
      == List.filled_by(slips.size, i => "Member {i}|555 010{i}|2027-04-30")
    expect members.all(member => not member.hint.contains("555"))
  }
}

// ## Months in the second column

const months: List<Text> = [
  "January", "February", "March", "April", "May", "June", "July", "August", "September", "October",
  "November", "December",
]

// Every way to write a month: in full, as three letters or as "Sept", with any of it in capitals.
fn month_spellings(edit rng: random.Rng) -> List<Text> {
  names = months + months.map(month => Text(month.first_bytes(3))) + ["Sept"]
  var spellings = names + names.flat_map(name => [name.lower_ascii(), name.upper_ascii()])
  for name in names {
    at = rng.below(name.size)
    spellings.push(name[..at].lower_ascii() + name[at..].upper_ascii())
  }

  spellings
}

test "no date that names its month is saved as a phone number" (seed: u32) {
  var rng = random.new(seed)
  gaps: List<Text> = ["", " ", "-", "/", ".", ". ", ", ", "_", "–", "\u{a0}"]
  for month in month_spellings(edit rng) {
    (day, year, gap) = (1 + rng.below(28), 2020 + rng.below(20), gaps[rng.below(gaps.size)])
    layouts: List<List<Text>> = [
      ["{day}", month, "{year}"],
      ["{day}", month, "{year % 100}"],
      [month, "{day}", "{year}"],
      ["{year}", month, "{day}"],
      ["{day}", month],
      [month, "{year % 100}"],
      ["Fri {day}th ", month, "{year} 09:00"],
    ]

    date = layouts[rng.below(layouts.size)].join(gap)
    expect summary("Mo\t555 0101\nNed\t{date}") fails e
      and e.message == "Ned's second column should be a phone number."
  }
}

test "a month that's only part of a word doesn't stop a phone number" (seed: u32) {
  var rng = random.new(seed)
  letters: List<Text> = ["k", "Z", "é", "ж"]
  for month in month_spellings(edit rng) {
    letter = letters[rng.below(letters.size)]
    number = "555 0102 ({if rng.below(2) == 0 { letter + month } else { month + letter }})"
    expect summary("Ned,{number}") == ["Ned|{number}|2027-03-31|"]
  }
}

import random
import test_tabs { BrowserTab, css }
import server/scenarios { wait }
import ./calling
import ./club { Club, club_with_calls, small_club }
import ./main { play }
import ./pairing
import ./steps { add_member, lost_job, pair, seen_by, sheet_of, suggested_pairs }
import ./ticks
import ./users { signed_in }

test "the secretary adds a member, but not without a name" with scenarios, test_tabs {
  play(() => {
    tab = signed_in("sue").open_tab("/members")
    expect tab.is_visible("No members yet. Add those whose renewals are due.")
    tab.click("Add a member")
    tab.type("Name", " ")
    tab.type("Renewal due", "2027-03-31")
    tab.click("Add")
    expect tab.is_visible("Enter a name of up to 100 characters.")

    tab.type("Name", " Mo Farrow ")
    tab.click("Add")
    expect tab.texts(css("tbody td"))
      == ["Mo Farrow", "Mar 31, 2027", "Nobody", "", "Not called yet"]
    expect tab.value("Name") == ""
  })
}

test "nobody is listed twice, though two members can share a name" with scenarios {
  play(() => {
    sue = small_club().sue
    expect add_member(sue, " MO", "2027-05-01", "555-0101") fails e
      and e.message.starts_with("Mo is already on the list")
    _ = add_member(sue, "Mo", "2027-05-01", "555 0199")
  })
}

test "namesakes are told apart by their numbers, in any script" with scenarios {
  play(() => {
    sue = signed_in("sue")
    _ = add_member(sue, "Ali", "2027-05-01", "٥٥٥ ٠١٠١")
    _ = add_member(sue, "Ali", "2027-05-01", "٥٥٥ ٠١٠٢")
    rows = "Ali,٥٥٥-٠١٠٢,2027-05-01\nAli,５５５ ０１０３,2027-05-01"
    expect sue.send(Server.roster.add_pasted(rows, none))
      == Added { count: 1, skipped: [Skipped { name: "Ali", hint: "" }] }
  })
}

test "the table shows each member's acquaintances, caller and status" with scenarios, test_tabs {
  play(() => {
    Club { sue, ann, mo, .. } = club_with_calls()
    ann.send(Server.calling.record(seen_by(ann, mo), :renewed))
    expect sue.open_tab("/members").texts(css("tbody td")).chunks(5).map(row => row.join(" | "))
      == [
        "Mo | Mar 10, 2027 | 2 | ann | Renewed",
        "Ned | Feb 20, 2027 | 1 | ann | Not called yet",
        "Pat | Mar 20, 2027 | 1 | bo | Not called yet",
        "Quin | Apr 10, 2027 | 2 |  | Not called yet",
        "Una | Mar 1, 2027 | Nobody |  | Not called yet",
      ]
  })
}

test "the secretary reads a reason, and then removes the member with their call"
    with scenarios, test_tabs {
  play(() => {
    Club { sue, ann, mo, .. } = club_with_calls()
    earlier = seen_by(ann, mo)
    ann.send(Server.calling.record_leaving(earlier, lost_job))
    expect sue.send(Server.roster.remove(earlier)) fails e and e.code == "changed_elsewhere"

    tab = sue.open_tab("/members")
    tab.click("Mo")
    expect tab.is_visible("Lost his job")
    expect tab.texts(css("aside strong")) == ["ann", "ann", "bo"]
    tab.click("Remove")
    tab.click("Remove them")
    expect tab.texts(css(".row-link")) == ["Ned", "Pat", "Quin", "Una"]
    expect ann.send(Server.calling.mine()).sheets.size == 1
  })
}

test "a caller gets a corrected number, and loses it when the call is taken back"
    with scenarios, test_tabs {
  play(() => {
    Club { sue, bo, pat, .. } = club_with_calls()
    (tab, seen) = (sue.open_tab("/members/{pat}"), seen_by(bo, pat))
    tab.click("Edit")
    tab.type("Phone", "555 0777")
    tab.click("Save")
    expect sheet_of(bo, pat).details.phone == "555 0777"

    tab.click("Take back Pat")
    tab.click(css("dialog .primary"))
    expect bo.send(Server.calling.mine()).sheets.is_empty()
    expect bo.send(Server.calling.record(seen, :renewed)) fails e and e.kind is :forbidden
  })
}

test "a member who renews without a call is no longer suggested or offered to tick"
    with scenarios, test_tabs {
  play(() => {
    Club { sue, bo, bo_id, pat, .. } = small_club()
    sue.open_tab("/members/{pat}").click("Pat is renewing")
    expect suggested_pairs(sue).all(suggested => suggested.member_id != pat)
    expect bo.send(Server.ticks.list()).rows.size == 4
    expect sue.send(Server.pairing.choose(pair(pat, bo_id))) fails e
      and e.message == "Pat has already decided."
  })
}

test "the secretary can remove a member straight after recording their answer"
    with scenarios, test_tabs {
  play(() => {
    Club { sue, una, .. } = small_club()
    tab = sue.open_tab("/members/{una}")
    for button in ["Una is leaving", "Health", "Record it", "Remove", "Remove them"] {
      tab.click(button)
    }

    expect tab.texts(css(".row-link")) == ["Mo", "Ned", "Pat", "Quin"]
  })
}

test "a pasted list is added whole or not at all, without those already listed"
    with scenarios, test_tabs {
  play(() => {
    tab = small_club().sue.open_tab("/members")
    tab.click("Paste a list")
    tab.type("One member on each line", "Vi,555 0106,2027-05-01\nMo,555 0101\nWes\nWes")
    tab.click("Add them all")
    expect tab.is_visible("Mo has no due date. Choose one below.")
    expect tab.count(css(".row-link")) == 5

    tab.type("Due date for rows that have none", "2027-06-01")
    tab.click("Add them all")
    expect tab.texts(css(".report h2, .report strong"))
      == ["Added 2 members, and skipped 2", "Mo", "Wes"]
    tab.click("Close")
    expect tab.texts(css(".row-link")) == ["Mo", "Ned", "Pat", "Quin", "Una", "Vi", "Wes"]
  })
}

fn paste(tab: BrowserTab, rows: [Text]) {
  tab.click("Paste a list")
  tab.paste("One member on each line", rows.join("\n"))
  tab.click("Add them all")
}

test "a pasted date isn't taken for a phone number, though its month is written in words"
    with scenarios, test_tabs {
  set_time_limit(2m)
  play(() => {
    tab = signed_in("sue").open_tab("/members")
    tab.click("Paste a list")
    tab.type("Due date for rows that have none", "2027-12-31")
    dates: List<Text> = ["30-Apr-27", "15 May 2027", "30 APRIL 2027", "3 Sept 27", "30Apr27"]
    pastes = dates.map(date => "Mo,555 0101\nNed,{date}") + ["Mo\t555 0101\nNed\tApril 30, 2027"]
    for rows in pastes {
      tab.type("One member on each line", "")
      tab.paste("One member on each line", rows)
      tab.click("Add them all")
      expect tab.is_visible("Ned's second column should be a phone number.")
      expect tab.count(css(".row-link")) == 0
    }

    tab.click("Cancel")
    tab.click("Add a member")
    for (field, text) in [
      ("Name", "Ned"), ("Phone", "555 0102 (Jan)"), ("Renewal due", "2027-04-30"),
    ] {
      tab.type(field, text)
    }

    tab.click("Add")
    expect tab.texts(css(".row-link")) == ["Ned"]
  })
}

test "a paste names each row that it skips, and says how to add a namesake"
    with scenarios, test_tabs {
  play(() => {
    tab = signed_in("sue").open_tab("/members")
    paste(tab, [
      "John Smith,555 0101,2027-03-31,Father",
      "John Smith,555-0101,2027-03-31,Son",
      "Ali Khan,,2027-03-31,Juniors",
      "Ali Khan,,2027-06-30,Seniors",
    ])
    wait(1m)
    expect tab.texts(css(".report strong, .report small"))
      == ["John Smith", "Son", "Ali Khan", "Seniors"]
    expect tab.texts(css(".report h2")) == ["Added 2 members, and skipped 2"]
    expect tab.has_text(css(".report"), "vary the name, such as “John Smith Jr”")
    tab.click("Close")

    paste(tab, ["John Smith Jr,555 0101,2027-03-31,Son"])
    expect tab.is_visible("Added 1 member.") and tab.count(css("dialog")) == 0
    expect tab.texts(css(".row-link")) == ["Ali Khan", "John Smith", "John Smith Jr"]
  })
}

test "a skipped row doesn't update the due date, and a new number makes a second member"
    with scenarios, test_tabs {
  play(() => {
    sue = signed_in("sue")
    tab = sue.open_tab("/members")
    paste(tab, ["Mo,555 0101,2027-03-31", "Ned,,2027-03-31"])
    paste(tab, ["Mo,555-0101,2027-05-31", "Ned,555 0102,2027-03-31"])
    expect tab.texts(css(".report strong")) == ["Mo"]
    expect sue.send(Server.roster.list()).map(row => "{row.name} {row.due}")
      == ["Mo 2027-03-31", "Ned 2027-03-31", "Ned 2027-03-31"]
  })
}

test "a number or a hint that's too long stops all of a paste" with scenarios, test_tabs {
  (digits, letters, told) = each(
    (41, 120, "Ned's phone number is too long."),
    (40, 121, "Keep Ned's hint to 120 characters."),
    (40, 120, "Added 2 members."),
  )

  play(() => {
    sue = signed_in("sue")
    tab = sue.open_tab("/members")
    paste(tab, [
      "Mo,555 0101,2027-03-31",
      "Ned,{"5".repeat(digits)},2027-03-31,{"a".repeat(letters)}",
    ])

    expect tab.is_visible(told)
    expect sue.send(Server.roster.list()).size == if told == "Added 2 members." { 2 } else { 0 }
  })
}

test "adding or editing a namesake by hand is refused, with the way round it"
    with scenarios, test_tabs {
  is_new = each(true, false)
  play(() => {
    Club { sue, ned, .. } = small_club()
    tab = sue.open_tab(if is_new { "/members" } else { "/members/{ned}" })
    tab.click(if is_new { "Add a member" } else { "Edit" })
    for (field, text) in [("Name", "Mo"), ("Phone", "555-0101"), ("Renewal due", "2027-03-31")] {
      tab.type(field, text)
    }

    tab.click(css("dialog .primary"))
    expect tab.has_text(css("dialog"), "Mo is already on the list")
    expect tab.has_text(css("dialog"), "vary the name, such as “John Smith Jr”")
  })
}

test "300 skipped names can all be read, and closed, on a phone" with scenarios, test_tabs {
  set_time_limit(5m)
  play(() => {
    (sue, names) = (signed_in("sue"), List.filled_by(300, i => "Member {i}"))
    tab = sue.open_tab("/members")
    tab.resize(360, 640)
    for _ in 0..2 {
      paste(tab, names.map(name => "{name},,2027-03-31,{"Tuesday".repeat(17)}"))
    }

    wait(1m)
    expect sue.send(Server.roster.list()).size == 300
    expect tab.texts(css(".report strong")) == names
    expect not tab.overflows_horizontally(css(".report > .stack"))

    tab.scroll_by(css(".report > .stack"), 0.0, 100_000.0)
    wait(1s)
    (last, close) = (tab.bounding_box(css(".report li:last-child")), tab.bounding_box("Close"))
    expect 0.0 < last.y and last.y + last.height <= close.y and close.y + close.height <= 640.0
    tab.click("Close")
    expect tab.count(css("dialog")) == 0
  })
}

// Each inner list is one name, or one number, written in several ways.
const spellings: List<List<Text>> = [
  ["Mo Lee", "MO LEE", "mo lee"],
  ["Mo Lee Jr"],
  ["Name"],
  ["#1"],
]

const numbers: List<List<Text>> = [[""], ["555 0101", "555-0101"], ["555 0102"]]

test "every member in a paste is either added or named as skipped" (seed: u32)
    with scenarios, test_tabs {
  set_time_limit(5m)
  play(() => {
    sue = signed_in("sue")
    tab = sue.open_tab("/members")
    var rng = random.new(seed), people = Set<(Int, Int)>(), added = List<Text>()
    for round in 0..4 {
      var rows = List<Text>(), skipped = List<Text>()
      for line in 0..=rng.below(6) {
        (who, number) = (rng.below(spellings.size), rng.below(numbers.size))
        name = spellings[who][rng.below(spellings[who].size)]
        phone = numbers[number][rng.below(numbers[number].size)]
        hint = if rng.below(3) == 0 { "" } else { "Row {round}.{line}" }
        rows.push("{name},{phone},2027-03-31,{hint}")
        if people.add((who, number)) { added.push(name + hint) } else { skipped.push(name + hint) }
      }

      paste(tab, rows)
      expect sue.send(Server.roster.list()).map(row => row.name + row.hint) == added
      expect tab.texts(css(".report li")).map(text => text.replace(" ", ""))
        == skipped.map(text => text.replace(" ", ""))
      if not skipped.is_empty() { tab.click("Close") }
    }
  })
}

test "a member's screen has their name and due date once, and says if they're late"
    with scenarios, test_tabs {
  play(() => {
    Club { sue, mo, ned, una, .. } = small_club()
    tab = sue.open_tab("/members/{mo}")
    shown = tab.texts(css("main"))[0]
    expect ["Mo", "Mar 10, 2027", "Tuesday doubles"].all(
      part => shown.split_text(part).list().size == 2
    )
    expect tab.texts(css("main hgroup p")) == ["Renewal due Mar 10, 2027"]

    tab.visit("/members/{una}")
    expect tab.texts(css("main hgroup p")) == ["Renewal due Mar 1, 2027 · today"]
    tab.visit("/members/{ned}")
    expect tab.texts(css("main hgroup p")) == ["Renewal due Feb 20, 2027 · 9 days overdue"]
    expect tab.count(css(".due")) == 1
    tab.click("Ned is renewing")
    expect tab.texts(css("main hgroup p")) == ["Renewal due Feb 20, 2027"]
  })
}

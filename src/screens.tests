// What has to be true of every screen.
import calls { Seen }
import test_tabs { BrowserTab, css }
import server/scenarios { wait }
import ./calling
import ./club { club_with_calls }
import ./main { play }
import ./people
import ./steps { add_member, lost_job, offer, planned_pairs, seen_by }
import ./welcome

with scenarios

fn links_of(tab: BrowserTab) -> List<Text> {
  selector = "a:not([href^='tel:'])"
  tab.texts(css(selector)).map(text => css(selector, text))
}

// This finds the screens by following their links, so it also covers one that's added later.
test "every link leads to a screen that the user may see" with test_tabs {
  set_time_limit(5m)
  is_secretary = each(true, false)
  play(() => {
    // A departure, a stranded call and a suggestion each bring links of their own.
    club = club_with_calls()
    club.ann.send(Server.calling.record_leaving(seen_by(club.ann, club.mo), lost_job))
    _ = club.sue.send(Server.people.set_disabled(club.bo_id, true))
    offer(club.ann, 3)

    tab = if is_secretary { club.sue.open_tab("/") } else { club.ann.open_tab("/") }
    var unvisited: List<Text> = ["/"], followed = Set<Text?>()
    while unvisited.pop() is some(address) {
      tab.visit(address)
      for link in links_of(tab) {
        if not followed.add(tab.attribute(link, "href")) { continue }
        tab.click(link)
        expect tab.count(css("main h1")) == 1 and not tab.is_visible("Back to the drive")
        unvisited.push(tab.address())
        tab.visit(address)
      }
    }

    // The secretary has nine screens and one for each member. Ann has four, and a filtered one.
    expect followed.size == if is_secretary { 14 } else { 5 }
  })
}

test "a screen that's left open past midnight shows what a new one does" with test_tabs {
  set_time_limit(5m)
  play(() => {
    club = club_with_calls()
    wait(14h + 59m + 40s)
    screens: List<Text> = [
      "",
      "suggestions",
      "welcome",
      "members",
      "members/{club.ned}",
      "volunteers",
      "next-drive",
    ]
    var tabs = screens.map(screen => club.sue.open_tab("/{screen}"))
    tabs += [club.ann.open_tab("/calls"), club.ann.open_tab("/who-i-know")]
    wait(90s)
    for tab in tabs {
      left_open = tab.texts(css("main"))
      tab.reload()
      expect left_open == tab.texts(css("main"))
    }
  })
}

test "a stray click beside a form doesn't throw away what was typed" with test_tabs {
  set_time_limit(5m)
  chosen = each(0..5)
  play(() => {
    club = club_with_calls()
    forms: List<(Text, Text, Text)> = [
      ("/members/{club.mo}", "Mo is leaving", "Anything more? (optional)"),
      ("/members/{club.mo}", "Edit", "Hint"),
      ("/members", "Add a member", "Name"),
      ("/members", "Paste a list", "One member on each line"),
      ("/volunteers", "Invite a volunteer", "Their name"),
    ]

    (address, button, field) = forms[chosen]
    tab = club.sue.open_tab(address)
    tab.click(button)
    tab.type(field, "A long story")
    tab.point_at(css("dialog"), -50.0, 50.0)
    tab.pointer_down()
    tab.pointer_up()
    expect tab.count(css("dialog")) == 1 and tab.value(field) == "A long story"
    tab.press("escape")
    expect tab.count(css("dialog")) == 0
  })
}

test "the screens for welcomes fit a phone" with test_tabs {
  set_time_limit(5m)
  play(() => {
    // One welcome is given and one is planned. Una has nobody, and Ned has been handed back.
    club = club_with_calls()
    for name in ["Vi", "Wilhelmina Featherstonehaugh"] {
      _ = add_member(club.sue, name, "2027-02-27")
    }

    club.ann.send(Server.calling.release(seen_by(club.ann, club.ned)))
    offer(club.ann, 2, welcomes: 1)
    offer(club.bo, 2, welcomes: 1)
    club.sue.send(Server.welcome.give_one(Seen.of(planned_pairs(club.sue)[0])))

    tab = club.sue.open_tab("/")
    screens: List<Text> = ["", "suggestions", "welcome", "volunteers", "who-i-know"]
    for screen in screens {
      tab.visit("/{screen}")
      for width in [320, 390] {
        tab.resize(width, 800)
        expect (screen, tab.overflows_horizontally(css("html"))) == (screen, false)
        if screen == "volunteers" {
          expect not tab.overflows_horizontally(css("li:last-child .load small:first-child"))
        }
      }
    }
  })
}

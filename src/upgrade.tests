// Drives that began under earlier releases.
import test_tabs { css }
import server/scenarios { anonymous }
import ./earlier_releases { give_una_to_ann_before_offers, renew_pat_before_offers }
import ./main { play_after }
import ./people
import ./reset
import ./roster
import ./steps {
  add_member, call_counts, mark_paid, offer, pair, planned_pairs, sheet_of, undo, waiting,
}
import ./users { id_of, mailed_code, signed_in }
import ./welcome

test "a welcome from before there were offers stays, and counts toward the first offer"
    with scenarios, test_tabs {
  play_after(give_una_to_ann_before_offers, since => {
    anonymous().send(Server.reset.set_password(mailed_code("ann", since), "a-password"))
    (sue, ann) = (signed_in("sue"), signed_in("ann"))
    (vi, _) = (add_member(sue, "Vi", "2027-03-22"), add_member(sue, "Wes", "2027-03-23"))
    expect sheet_of(ann, "una").is_welcome and planned_pairs(sue).is_empty()
    expect ann.open_tab("/").texts(css(".step")).has("Say how many of your calls may be welcomes")
    expect sue.send(Server.welcome.ask(pair(vi, id_of(sue, "ann")))) fails e
      and e.message == "ann hasn't offered to make any more welcomes."

    offer(ann, 4, welcomes: none)
    expect offer(ann, 3, welcomes: 0) fails e
      and e.message.starts_with("You've already been given 1 welcome.")
    offer(ann, 3, welcomes: 2)
    expect planned_pairs(sue) == [pair(vi, id_of(sue, "ann"))]
  })
}

test "such a welcome can be marked as paid and undone, with no offer of welcomes" with scenarios {
  play_after(give_una_to_ann_before_offers, _ => {
    sue = signed_in("sue")
    mark_paid(sue, "una")
    expect call_counts(sue) == [0, 0]
    undo(sue, "una")
    expect call_counts(sue) == [1, 0]
  })
}

// Ann has her welcome though she hasn't accepted her invitation.
test "someone who holds a call can't be removed, even once it's waived" with scenarios {
  is_waived = each(false, true)
  play_after(give_una_to_ann_before_offers, _ => {
    sue = signed_in("sue")
    if is_waived { mark_paid(sue, "una") }
    expect sue.send(Server.people.withdraw(id_of(sue, "ann"))) fails e
      and e.message == "Take back their calls first."
    expect sue.send(Server.roster.one("una")).caller == "ann"
  })
}

test "a renewal from before there were waivers still uses up its call" with scenarios, test_tabs {
  play_after(renew_pat_before_offers, since => {
    anonymous().send(Server.reset.set_password(mailed_code("bo", since), "a-password"))
    (sue, tab) = (signed_in("sue"), signed_in("bo").open_tab("/calls"))
    expect tab.texts(css(".call .badge")) == ["Renewed"]
    expect not tab.has_text(css("main"), "Paid already")
    expect call_counts(sue) == [1, 0] and waiting(sue) == ["Mo", "Quin"]
  })
}

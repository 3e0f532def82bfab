import calls { Seen }
import tasks
import server/scenarios { Checkpoint, TestClient, checkpoint, last_as_reply, move_clock, wait }
import ../share/details { Name }
import ./calling
import ./club { Club, Crew, crew, small_club }
import ./main { play }
import ./pairing
import ./steps { add_member, mark_paid, offer, pair, renew, seen_by, start_next, undo }
import ./users { mail_count, mails_to }

with scenarios

test "a volunteer is mailed a link to their calls, and again once they've tried them" {
  play(() => {
    Club { sue, ann, ann_id, mo, ned, quin, .. } = small_club()
    offer(ann, 3)
    since = checkpoint()
    for id in [copy mo, copy ned] {
      sue.send(Server.pairing.choose(pair(id, ann_id)))
      wait(1m)
    }

    to_ann = mails_to(since, "ann")
    expect to_ann.size == 1 and last_as_reply(to_ann).contains("https://app.example/calls")

    for id in [mo, ned] {
      ann.send(Server.calling.record(seen_by(ann, id), :no_answer))
    }

    sue.send(Server.pairing.choose(pair(quin, ann_id)))
    wait(1m)
    expect mail_count(since, "ann") == 2
    expect mail_count(since, "bo") == 0
  })
}

fn add_members(sue: TestClient, names: [Str]) -> List<Text> {
  names.map(name => add_member(sue, Name(name), "2027-03-10"))
}

// Confirms a suggestion, and lets a minute pass.
fn confirm(sue: TestClient, member_id: Str, caller_id: Str) {
  sue.send(Server.pairing.confirm_one(Seen.of(pair(member_id, caller_id))))
  wait(1m)
}

test "a call that's left unrung from the last drive doesn't stop the mail about the next" {
  play(() => {
    Crew { sue, ann, ann_id, .. } = crew()
    [mo, ned, pat, quin] = add_members(sue, ["Mo", "Ned", "Pat", "Quin"]) else panic("four")
    offer(ann, 3, [mo, ned, pat])
    since = checkpoint()
    confirm(sue, ned, ann_id)
    expect mail_count(since, "ann") == 1

    wait(48h)
    renew(sue, quin)
    start_next(sue)
    for id in [mo, pat] {
      confirm(sue, id, ann_id)
      expect mail_count(since, "ann") == 2
    }
  })
}

test "after Paid already is undone, the next call is mailed" {
  play(() => {
    Crew { sue, bo, bo_id, .. } = crew()
    [mo, pat] = add_members(sue, ["Mo", "Pat"]) else panic("two")
    offer(bo, 2, [mo, pat])
    since = checkpoint()
    confirm(sue, pat, bo_id)
    mark_paid(sue, pat)
    undo(sue, pat)
    wait(4m)
    expect mail_count(since, "bo") == 1
    confirm(sue, mo, bo_id)
    expect mail_count(since, "bo") == 2
  })
}

test "one mail covers an hour, though someone else has tried the calls, until an answer is recorded" {
  has_answer = each(false, true)
  play(() => {
    Crew { sue, ann, bo, ann_id, bo_id } = crew()
    tried = add_members(sue, ["Mo", "Ned", "Pat"])
    [quin, una] = add_members(sue, ["Quin", "Una"]) else panic("two")
    offer(ann, 3, tried)
    for id in tried {
      confirm(sue, id, ann_id)
      ann.send(Server.calling.record(seen_by(ann, id), :no_answer))
      ann.send(Server.calling.release(seen_by(ann, id)))
    }

    offer(bo, 5, tried + [quin, una])
    since = checkpoint()
    for id in tried {
      confirm(sue, id, bo_id)
      expect mail_count(since, "bo") == 1
    }

    // Quin is given 58 minutes after that mail, and Una 62.
    wait(55m)
    if has_answer {
      bo.send(Server.calling.record(seen_by(bo, tried[0]), :no_answer))
    }

    confirm(sue, quin, bo_id)
    expect mail_count(since, "bo") == 1 + Int(has_answer)
    wait(3m)
    confirm(sue, una, bo_id)
    expect mail_count(since, "bo") == 2
  })
}

test "three calls that are given at once send one mail" {
  play(() => {
    Club { sue, ann, ann_id, mo, ned, quin, .. } = small_club()
    offer(ann, 3)
    since = checkpoint()
    simulate(only: [], () => {
      wanted = [mo, ned, quin].map(id => Server.pairing.choose(pair(id, ann_id)))
      expect tasks.map_index(3, i => sue.post_call(wanted[i]).status()) == [200, 200, 200]
      wait(1m)
      expect mail_count(since, "ann") == 1
    })
  })
}

test "a mail that was sent while the clock was fast doesn't stop the next" {
  play(() => {
    Club { sue, ann_id, mo, ned, .. } = small_club()
    since = checkpoint()
    move_clock(24h)
    confirm(sue, ned, ann_id)
    move_clock(-22h)
    confirm(sue, mo, ann_id)
    expect mail_count(since, "ann") == 2
  })
}

import server/scenarios { checkpoint, last_as_reply, wait }
import ./calling { seen_by }
import ./club { Club, offer, small_club }
import ./main { play }
import ./pairing { pair }

test "a volunteer is mailed about new calls, unless they have one that they haven't tried"
    with scenarios {
  play(() => {
    Club { sue, ann, ann_id, mo, ned, quin, .. } = small_club()
    offer(ann, 3)
    since = checkpoint()
    for id in [copy mo, copy ned] {
      sue.send(Server.pairing.choose(pair(id, ann_id)))
      wait(1m)
    }

    to_ann = since.outgoing_calls("MAIL ann@example.com")
    expect to_ann.size == 1 and last_as_reply(to_ann).contains("https://app.example/calls")

    for id in [mo, ned] {
      ann.send(Server.calling.record(seen_by(ann, id), :no_answer))
    }

    sue.send(Server.pairing.choose(pair(quin, ann_id)))
    wait(1m)
    expect since.outgoing_calls("MAIL ann@example.com").size == 2
    expect since.outgoing_calls("MAIL bo@example.com").is_empty()
  })
}

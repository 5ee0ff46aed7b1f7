// The restorer's picks, and what ends them.
import tasks
import server/scenarios
import /src/main { with_server }
import ./helpers/byrnes { Byrnes, start_byrnes }
import ./helpers/clients { restart, sign_up }
import ./helpers/replies { familiar, keys, picked, refusal_in }
import ./helpers/statements { born, kind, precedes, same_occasion, taken, taken_by }
import ./helpers/test_family { pick_body, start_family }

test "a picked picture is put before that member alone, until the pick is deleted" with scenarios {
  with_server(() => {
    Byrnes { family, rita, ann, bob, bob_id, .. } = start_byrnes()
    picture = family.add_dated(1920, 1930)
    expect family.relatives(picture) == []
    unpicked = rita.get("{family.path}/pictures/{picture}").body

    family.pick(bob_id, picture)
    for _ in 0..2 {
      expect family.asks(bob) == [picked(picture, 0.0)] and family.asks(ann) == []
      expect family.relatives(picture) == [picked("bob", 0.0)]
      expect rita.get("{family.path}/pictures/{picture}").body == unpicked
      restart()
    }

    for _ in 0..2 { expect rita.delete(family.pick_path(bob_id)).status() == 204 }

    expect family.asks(bob) == []
  })
}

test "a pick is the first of five asks, and replaces any other" with scenarios {
  with_server(() => {
    byrnes = start_byrnes()
    Byrnes { family, rita, ann, ann_id, .. } = byrnes
    pictures = List.filled_by(5, _ => byrnes.add_nora_in_cork())
    early = family.add_dated(1920, 1922)
    usual = pictures.map(picture => familiar(picture, 1.0))
    expect family.asks(ann) == usual

    family.pick(ann_id, early)
    expect family.asks(ann) == [picked(early, 0.0)] + usual[..4]
    waiting = rita.get("{family.path}/pictures/{pictures[4]}/relatives")
    expect waiting.text_at("relatives.0.name") == "ann"
      and waiting.json_at("relatives.0.is_asked") == "false"

    family.pick(ann_id, pictures[2])
    expect family.asks(ann) == [picked(pictures[2], 1.0)] + usual[..2] + usual[3..]
  })
}

test "a pick gets the first refusal that applies, and ends when its member goes" with scenarios {
  with_server(() => {
    Byrnes { family, rita, ann, bob, bob_id, nora, .. } = start_byrnes()
    other = start_family("olga")
    (first, second, theirs) =
      (family.add_dated(1920, 1930), family.add_dated(1920, 1930), other.add_picture("A dog"))
    _ = sign_up("cat")
    cat_id = family.invite("cat").text_at("id")
    (bobs, olga_id) = (family.pick_path(bob_id), other.restorer_id())

    family.pick(bob_id, first)
    for (reply, expected) in [
      (ann.put(bobs, pick_body(second)), "403 not_allowed"),
      (bob.put(bobs, pick_body(second)), "403 not_allowed"),
      (bob.delete(bobs), "403 not_allowed"),
      (ann.put(family.pick_path(cat_id), pick_body(theirs)), "403 not_allowed"),
      (ann.delete(family.pick_path("nobody")), "403 not_allowed"),
      (other.restorer.put(bobs, pick_body(second)), "404 not_found"),
      (other.restorer.delete(bobs), "404 not_found"),
      (family.put_pick(bob_id, theirs), "404 not_found"),
      (family.put_pick(bob_id, nora), "404 not_found"),
      (family.put_pick(cat_id, second), "404 not_found"),
      (family.put_pick(olga_id, second), "404 not_found"),
      (rita.delete(family.pick_path(cat_id)), "404 not_found"),
      (rita.delete(family.pick_path(olga_id)), "404 not_found"),
    ] {
      expect refusal_in(reply) == expected
    }

    expect rita.put(bobs, "\{}").status() == 400
    expect keys(family.asks(bob)) == [first]

    expect family.remove(each(bob, rita), bob_id).status() == 204
    _ = family.invite("bob")
    expect family.relatives(first) == []
    _ = family.accept(bob)
    expect family.asks(bob) == []
  })
}

test "a settled picture can be picked, until the member has commented on it" with scenarios {
  with_server(() => {
    Byrnes { family, ann, ann_id, cork, .. } = start_byrnes()
    picture = family.add_dated(1955, 1955, [cork])
    expect family.asks(ann) == []
    family.pick(ann_id, picture)
    expect family.asks(ann) == [picked(picture, 1.0)]

    remark = family.tell(ann, kind("remark", picture).finish())
    expect family.asks(ann) == []
    expect refusal_in(family.put_pick(ann_id, picture)) == "409 cannot_ask"
    family.withdraw(ann, remark)
    expect family.asks(ann) == []
  })
}

test "a pick outlasts another's clue, and ends for good with a pass" with scenarios {
  with_server(() => {
    Byrnes { family, rita, bob, bob_id, .. } = start_byrnes()
    picture = family.add_dated(1920, 1930)
    family.pick(bob_id, picture)
    _ = family.tell(rita, taken_by(picture, 1925))
    expect family.asks(bob) == [picked(picture, 0.0)]

    family.pass(bob, picture)
    expect family.asks(bob) == []
    _ = family.tell(rita, taken_by(picture, 1923))
    expect family.asks(bob) == []
  })
}

test "picked relatives come first, and a disputed clue ends only its author's pick" with scenarios {
  with_server(() => {
    byrnes = start_byrnes()
    Byrnes { family, ann_id, bob, bob_id, .. } = byrnes
    picture = byrnes.add_nora_in_cork()
    family.pick(bob_id, picture)
    expect family.relatives(picture) == [picked("bob", 0.0), familiar("ann", 1.0)]
    family.pick(ann_id, picture)
    expect family.relatives(picture) == [picked("ann", 1.0), picked("bob", 0.0)]

    reply = family.say(bob, taken(picture, 1970, 1970))
    expect reply.text_at("clue.status") == "disputed"
    family.withdraw(bob, reply.text_at("clue.id"))
    expect family.asks(bob) == [] and family.relatives(picture) == [picked("ann", 1.0)]
  })
}

test "a pick ends with a clue that names it second, but not with one that's refused or elsewhere"
    with scenarios {
  with_server(() => {
    Byrnes { family, bob, bob_id, nora, .. } = start_byrnes()
    (picture, other) = (family.add_dated(1920, 1930), family.add_dated(1920, 1930))
    family.pick(bob_id, picture)
    expect family.say(bob, taken(picture, 2030, 2031)).status() == 422
    family.pass(bob, other)
    for statement in [taken_by(other, 1929), born(nora, 1900)] { _ = family.tell(bob, statement) }
    expect refusal_in(family.put_pick(bob_id, other)) == "409 cannot_ask"
    expect family.asks(bob) == [picked(picture, 0.0)]

    family.withdraw(
      bob,
      family.tell(bob, each(precedes(other, picture), same_occasion(other, picture))),
    )
    expect family.asks(bob) == []
  })
}

test "a pick never brings back a picture that wasn't recognized, unless its evidence has changed"
    with scenarios {
  with_server(() => {
    Byrnes { family, rita, bob, bob_id, .. } = start_byrnes()
    picture = family.add_dated(1920, 1930)
    family.pass(bob, picture)
    expect refusal_in(family.put_pick(bob_id, picture)) == "409 cannot_ask"
    narrowing = family.tell(rita, taken_by(picture, 1925))
    expect family.asks(bob) == []
    family.pick(bob_id, picture)
    expect family.asks(bob) == [picked(picture, 0.0)]

    // The evidence goes back to what he passed on, so the pick waits, unless he passes again.
    family.withdraw(rita, narrowing)
    expect family.asks(bob) == [] and family.relatives(picture) == []
    passes_again = each(false, true)
    if passes_again { family.pass(bob, picture) }
    _ = family.tell(rita, taken_by(picture, 1923))
    expect keys(family.asks(bob)).has(picture) == not passes_again
  })
}

type Parting = comment | pass | leave

test "a pick that's sent as its member answers or leaves doesn't outlast that" with scenarios {
  with_server(() => {
    Byrnes { family, rita, bob, bob_id, .. } = start_byrnes()
    (picture, parting) = (family.add_dated(1920, 1930), each(Parting.all))
    replies = simulate(only: [], () => tasks.map_index(2, i => {
      if i == 0 { return family.put_pick(bob_id, picture) }
      match parting {
        :comment => family.say(bob, kind("remark", picture).finish())
        :pass => family.post_pass(bob, picture)
        :leave => family.remove(bob, bob_id)
      }
    }))

    expect [204, if parting is :leave { 404 } else { 409 }].has(replies[0].status())
    expect replies[1].status() == if parting is :comment { 201 } else { 204 }

    // Each of these would uncover a pick that had been left behind.
    match parting {
      :comment => family.withdraw(bob, replies[1].text_at("clue.id"))
      :pass => _ = family.tell(rita, taken_by(picture, 1925))
      :leave => _ = family.bring_in(bob)
    }

    expect family.asks(bob) == []
  })
}

test "whatever fails, an acknowledged pick is kept, and a late retry doesn't revive it"
    with scenarios {
  with_server(() => {
    Byrnes { family, rita, bob, bob_id, .. } = start_byrnes()
    (picture, send) = (family.add_dated(1920, 1930), rita.with_header("idempotency-key", "k"))
    (path, body) = (family.pick_path(bob_id), pick_body(picture))
    reply = simulate(() => send.put(path, body))
    if reply.end is :status(204) { expect keys(family.asks(bob)) == [picture] }
    expect send.put(path, body).status() == 204 and keys(family.asks(bob)) == [picture]

    family.withdraw(bob, family.tell(bob, kind("remark", picture).finish()))
    expect send.put(path, body).status() == 204 and family.asks(bob) == []
  })
}

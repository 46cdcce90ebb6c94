import calls { Edit }
import tasks
import server/scenarios { TestClient, power_loss, start }
import ./account { joined }
import ./main { play }
import ./notes { Letter }
import ./support/actions { deliver_next, posted, write }
import ./support/answers { places, words_at }
import ./support/races { CampRace, camp_race }
import ./visits

data Meeting { race: CampRace, ann: TestClient, mo: TestClient, slip: Slip }

// Rosa is at Well, where Mo is looking at Ann's note to her.
fn meeting() -> Meeting {
  (race, ann) = (camp_race(), joined("ann"))
  mo = posted(race.organizer, "mo", race.well)
  _ = write(ann, race.rosa, "Hello")
  race.arrive(race.rosa, race.well, "08:00")
  slip = copy mo.send(Server.desk.notes_for(race.well, race.rosa))[0].slip
  Meeting { race, ann, mo, slip }
}

fn Meeting.delivery(self) -> calls.ExportCall<()> {
  Server.desk.deliver(@race.well, @race.rosa, Seen.of(@slip))
}

test "a marshal sees just the notes that are at their own checkpoint" with scenarios {
  play(() => {
    Meeting { race, ann, mo, .. } = meeting()
    _ = write(ann, race.rosa, "For later", hold: 10.1)
    _ = write(ann, race.kofi, "Not here yet")
    expect words_at(mo, race.well, race.rosa) == ["Hello"]
    expect words_at(mo, race.well, race.kofi) == ["Not here yet"]
    expect words_at(mo, race.camp, race.rosa) fails e and e.kind is :forbidden
    expect words_at(ann, race.well, race.rosa) fails e and e.kind is :forbidden
    mo.send(Server.visits.leave(race.well, [copy race.rosa]))
    expect words_at(mo, race.well, race.rosa).is_empty()
  })
}

test "of two marshals who deliver a note together, one is told that the other has" with scenarios {
  set_time_limit(5m)
  simulate(only: [], () => play(() => {
    scene = meeting()
    marshals = [copy scene.mo, posted(scene.race.organizer, "nia", scene.race.well)]
    replies = tasks.map_index(2, i => marshals[i].post_call(scene.delivery()))
    (winner, refusal) = if replies[0].status() == 200 {
      ("mo", copy replies[1])
    } else {
      ("nia", copy replies[0])
    }

    expect replies.count(reply => reply.status() == 200) == 1
    expect refusal.text_at("message") == "{winner} has already delivered that note, at Well."
  }))
}

test "a note that's taken back as it's delivered is one or the other" with scenarios {
  set_time_limit(5m)
  simulate(only: [], () => play(() => {
    scene = meeting()
    taking_back =
      Server.notes.take_back(scene.slip.id, Seen.of(Letter { text: "Hello", signature: "Mum" }))
    (delivered, taken) = tasks.all(
      () => scene.mo.post_call(scene.delivery()).status() == 200,
      () => scene.ann.post_call(taking_back).status() == 200,
    )
    expect delivered != taken
    expect places(scene.ann).join("") == if delivered { "delivered at Well" } else { "" }
  }))
}

test "a delivered note stays as it is, and doesn't travel on, even after a power cut"
    with scenarios {
  play(() => {
    scene = meeting()
    Meeting { race, ann, mo, slip } = scene
    mo.send(scene.delivery())
    power_loss()
    start([])
    race.arrive(race.rosa, race.camp, "09:00")
    expect places(ann) == ["delivered at Well"]
    expect words_at(race.organizer, race.camp, race.rosa).is_empty()
    expect race.organizer.send(Server.desk.deliver(race.camp, race.rosa, Seen.of(slip))) fails e
      and e.message == "mo has already delivered that note, at Well."

    letter = Letter { text: "Hello", signature: "Mum" }
    expect ann.send(Server.notes.rewrite(slip.id, Edit.of(letter, Letter {
      ..letter,
      text: "Hi",
    }))) fails e and e.message.contains("already been read out")
  })
}

test "a note isn't delivered once its runner has left, or before they arrive" with scenarios {
  play(() => {
    scene = meeting()
    Meeting { race, ann, mo, slip } = scene
    mo.send(Server.visits.leave(race.well, [copy race.rosa]))
    expect mo.send(scene.delivery()) fails e and e.message.starts_with("Rosa isn't here")
    at_camp = Server.desk.deliver(race.camp, race.rosa, Seen.of(slip))
    expect race.organizer.send(at_camp) fails e and e.message.starts_with("Rosa isn't here")
    race.arrive(race.rosa, race.camp, "09:00")
    expect mo.send(at_camp) fails e and e.kind is :forbidden
    race.organizer.send(at_camp)
    expect places(ann) == ["delivered at Camp, missed Well"]
  })
}

test "a note isn't delivered if its writer has changed it or held it meanwhile" with scenarios {
  play(() => {
    scene = meeting()
    (first, second) =
      (Letter { text: "Hello", signature: "Mum" }, Letter { text: "Hi", signature: "Mum" })
    _ = scene.ann.send(Server.notes.rewrite(scene.slip.id, Edit.of(first, second)))
    expect scene.mo.send(scene.delivery()) fails e
      and e.message.contains("has just changed that note")
    _ = scene.ann.send(Server.notes.rewrite(scene.slip.id, Edit.of(second, Letter {
      ..first,
      hold: 25.0,
    })))

    expect scene.mo.send(scene.delivery()) fails e and e.message.contains("held it for later")
    expect places(scene.ann) == ["Camp"]
  })
}

test "a marshal who once saw a note isn't told what became of it at another desk" with scenarios {
  play(() => {
    scene = meeting()
    Meeting { race, mo, .. } = scene
    race.arrive(race.rosa, race.camp, "09:00")
    before = mo.post_call(scene.delivery())
    deliver_next(posted(race.organizer, "nia", race.camp), race.camp, race.rosa)
    after = mo.post_call(scene.delivery())
    expect after.text_at("message") == before.text_at("message")
    expect after.status() == before.status()
  })
}

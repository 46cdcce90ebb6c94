import server/scenarios { TestClient }
import ./account { signed_in }
import ./main { play }

fn course_names(organizer: TestClient) -> List<Text> {
  organizer.send(Server.checkpoints.list()).map(listed => listed.details.name)
}

test "checkpoints are listed by distance, and no two share one" with scenarios {
  play(() => {
    organizer = signed_in("admin")
    _ = organizer.send(Server.checkpoints.add(Details { name: "Oasis", distance: 100.0 }))
    _ = organizer.send(Server.checkpoints.add(Details { name: "Well", distance: 9.5 }))
    same_distance = Details { name: "Ridge", distance: 9.5 }
    expect organizer.send(Server.checkpoints.add(same_distance)) fails e
      and e.message == "Well is already at 9.5 km."
    expect course_names(organizer) == ["Well", "Oasis"]
  })
}

import test_tabs { css, role }
import server/scenarios { TestClient }
import ./example { example_race }
import ./main { play }
import ./people { invited }
import ./checkpoints

fn desks_of(person: TestClient) -> List<Text> {
  person.send(Server.posts.mine()).map(workplace => workplace.name)
}

test "a marshal works where they're posted, and an organizer anywhere" with scenarios {
  play(() => {
    (race, (ann, ann_id), (mo, mo_id)) = (example_race(), invited("ann"), invited("mo", :marshal))
    for id in [copy race.ridge, copy race.well] { race.organizer.send(Server.posts.add(id, mo_id)) }
    expect race.organizer.send(Server.posts.add(race.well, ann_id)) fails e
      and e.message == "Only a marshal can be posted to a checkpoint."
    expect mo.send(Server.posts.add(race.camp, mo_id)) fails e and e.kind is :forbidden
    expect desks_of(mo) == ["Well", "Ridge"] and desks_of(ann).is_empty()
    expect desks_of(race.organizer) == ["Well", "Camp", "Ridge", "Finish"]
  })
}

test "a marshal who's demoted or disabled loses their posts" with scenarios {
  play(() => {
    (race, (_, mo_id)) = (example_race(), invited("mo", :marshal))
    race.organizer.send(Server.posts.add(race.well, mo_id))
    race.organizer.send(
      each(Server.people.set_role(mo_id, :supporter), Server.people.set_disabled(mo_id, true))
    )
    expect race.organizer.send(Server.checkpoints.list())[0].marshal_ids.is_empty()
  })
}

test "an organizer posts a marshal, and takes them off again" with scenarios, test_tabs {
  play(() => {
    (race, (mo, _)) = (example_race(), invited("mo", :marshal))
    tab = race.organizer.open_tab("/organize")
    tab.type("Marshals at Camp", "m")
    tab.click(role(:option, "mo"))
    expect desks_of(mo) == ["Camp"] and tab.count(css(".chip")) == 1
    tab.click(css(".chip-remove"))
    expect desks_of(mo).is_empty()
  })
}

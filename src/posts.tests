import calls { Seen }
import test_tabs { css, role }
import server/scenarios { TestClient }
import ./main { play }
import ./people { id_of, invited }
import ./checkpoints
import ./support/races { camp_race }

fn desks_of(person: TestClient) -> List<Text> {
  person.send(Server.posts.mine()).map(workplace => workplace.name)
}

test "a marshal works where they're posted, and an organizer anywhere" with scenarios {
  play(() => {
    (race, (ann, ann_id), (mo, mo_id)) = (camp_race(), invited("ann"), invited("mo", :marshal))
    for id in [copy race.dunes, copy race.well] { race.organizer.send(Server.posts.add(id, mo_id)) }

    expect race.organizer.send(Server.posts.add(race.well, ann_id)) fails e
      and e.message == "Only a marshal can be posted to a checkpoint."
    expect mo.send(Server.posts.add(race.camp, mo_id)) fails e and e.kind is :forbidden
    expect desks_of(mo) == ["Well", "Dunes"] and desks_of(ann).is_empty()
    expect desks_of(race.organizer) == ["Well", "Camp", "Dunes", "Coast"]
  })
}

test "a marshal who's demoted or disabled loses their posts" with scenarios {
  play(() => {
    (race, (_, mo_id)) = (camp_race(), invited("mo", :marshal))
    race.organizer.send(Server.posts.add(race.well, mo_id))
    race.organizer.send(
      each(Server.people.set_role(mo_id, :supporter), Server.people.set_disabled(mo_id, true))
    )
    expect race.organizer.send(Server.checkpoints.list())[0].marshal_ids.is_empty()
    expect race.organizer.send(Server.posts.add(race.well, mo_id)) fails e
      and e.message == "Only a marshal can be posted to a checkpoint."
  })
}

test "an invited marshal loses their posts if they're withdrawn, or invited as something else"
    with scenarios {
  play(() => {
    (race, (_, nia_id)) = (camp_race(), invited("nia", :marshal))
    office = race.organizer
    office.send(Server.people.invite("mo", "mo@example.com", :marshal))
    mo_id = id_of(office, "mo")
    for id in [copy race.well, copy race.coast] {
      for marshal_id in [copy mo_id, copy nia_id] { office.send(Server.posts.add(id, marshal_id)) }
    }

    office.send(Server.people.invite("mo", "mo@example.com", :marshal))
    expect office.send(Server.checkpoints.list()).map(it => it.marshal_ids.size) == [2, 0, 0, 2]
    office.send(
      each(Server.people.withdraw(mo_id), Server.people.invite("mo", "mo@example.com", :supporter))
    )
    expect office.send(Server.checkpoints.list()).flat_map(it => it.marshal_ids)
      == [copy nia_id, copy nia_id]
  })
}

test "a checkpoint can be removed while it has marshals, who keep their other posts"
    with scenarios {
  play(() => {
    (race, (mo, mo_id)) = (camp_race(), invited("mo", :marshal))
    for id in [copy race.well, copy race.dunes] { race.organizer.send(Server.posts.add(id, mo_id)) }

    well = checkpoints.Details { name: "Well", distance: 10.0 }
    race.organizer.send(Server.checkpoints.remove(race.well, Seen.of(well)))
    expect desks_of(mo) == ["Dunes"]
  })
}

test "an organizer posts a marshal, and takes them off again" with scenarios, test_tabs {
  play(() => {
    (race, (mo, _)) = (camp_race(), invited("mo", :marshal))
    tab = race.organizer.open_tab("/organize")
    tab.type("Marshals at Camp", "m")
    tab.click(role(:option, "mo"))
    expect desks_of(mo) == ["Camp"] and tab.count(css(".chip")) == 1
    tab.click(css(".chip-remove"))
    expect desks_of(mo).is_empty()
  })
}

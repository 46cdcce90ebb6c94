import calls { Seen }
import test_tabs { css, role }
import server/scenarios { TestClient }
import ./main { play }
import ./people { id_of, invited }
import ./checkpoints
import ./support/races { example_race }

fn desks_of(person: TestClient) -> List<Text> {
  person.send(Server.posts.mine()).map(workplace => workplace.name)
}

test "a marshal works where they're posted, and an organizer anywhere" with scenarios {
  play(() => {
    (example, (ann, ann_id), (mo, mo_id)) =
      (example_race(), invited("ann"), invited("mo", :marshal))
    for id in [copy example.ridge, copy example.well] {
      example.organizer.send(Server.posts.add(id, mo_id))
    }

    expect example.organizer.send(Server.posts.add(example.well, ann_id)) fails e
      and e.message == "Only a marshal can be posted to a checkpoint."
    expect mo.send(Server.posts.add(example.camp, mo_id)) fails e and e.kind is :forbidden
    expect desks_of(mo) == ["Well", "Ridge"] and desks_of(ann).is_empty()
    expect desks_of(example.organizer) == ["Well", "Camp", "Ridge", "Finish"]
  })
}

test "a marshal who's demoted or disabled loses their posts" with scenarios {
  play(() => {
    (example, (_, mo_id)) = (example_race(), invited("mo", :marshal))
    example.organizer.send(Server.posts.add(example.well, mo_id))
    example.organizer.send(
      each(Server.people.set_role(mo_id, :supporter), Server.people.set_disabled(mo_id, true))
    )
    expect example.organizer.send(Server.checkpoints.list())[0].marshal_ids.is_empty()
    expect example.organizer.send(Server.posts.add(example.well, mo_id)) fails e
      and e.message == "Only a marshal can be posted to a checkpoint."
  })
}

test "an invited marshal loses their posts if they're withdrawn, or invited as something else"
    with scenarios {
  play(() => {
    (example, (_, nia_id)) = (example_race(), invited("nia", :marshal))
    office = example.organizer
    office.send(Server.people.invite("mo", "mo@example.com", :marshal))
    mo_id = id_of(office, "mo")
    for id in [copy example.well, copy example.finish] {
      for marshal_id in [copy mo_id, copy nia_id] { office.send(Server.posts.add(id, marshal_id)) }
    }

    office.send(Server.people.invite("mo", "mo@example.com", :marshal))
    expect office.send(Server.checkpoints.list()).map(it => it.marshal_ids.size) == [2, 0, 0, 2]
    office.send(
      each(Server.people.withdraw(mo_id), Server.people.invite("mo", "mo@example.com", :supporter))
    )
    expect office.send(Server.checkpoints.list()).flat_map(it => it.marshal_ids)
      == [copy nia_id, copy nia_id]
  })
}

test "a checkpoint can be removed while it has marshals, who keep their other posts"
    with scenarios {
  play(() => {
    (example, (mo, mo_id)) = (example_race(), invited("mo", :marshal))
    for id in [copy example.well, copy example.ridge] {
      example.organizer.send(Server.posts.add(id, mo_id))
    }

    well = checkpoints.Details { name: "Well", distance: 10.0 }
    example.organizer.send(Server.checkpoints.remove(example.well, Seen.of(well)))
    expect desks_of(mo) == ["Ridge"]
  })
}

test "an organizer posts a marshal, and takes them off again" with scenarios, test_tabs {
  play(() => {
    (example, (mo, _)) = (example_race(), invited("mo", :marshal))
    tab = example.organizer.open_tab("/organize")
    tab.type("Marshals at Camp", "m")
    tab.click(role(:option, "mo"))
    expect desks_of(mo) == ["Camp"] and tab.count(css(".chip")) == 1
    tab.click(css(".chip-remove"))
    expect desks_of(mo).is_empty()
  })
}

// Helpers for the tests of routing and pace. Times are in minutes after the start.
pub fn minute(count: Int) -> Moment { Moment.epoch() + 1m * count }

pub fn arrived(at: Int) -> Visit { Visit { arrived: minute(at) } }

pub fn stayed(from: Int, to: Int) -> Visit { Visit { arrived: minute(from), left: minute(to) } }

pub fn journey_with(
  well: Visit? = none,
  camp: Visit? = none,
  dunes: Visit? = none,
  coast: Visit? = none,
) -> Journey {
  Journey {
    stops: [
      Stop { id: "well", name: "Well", distance: 10.0, visit: well },
      Stop { id: "camp", name: "Camp", distance: 25.0, is_camp: true, visit: camp },
      Stop { id: "dunes", name: "Dunes", distance: 42.5, visit: dunes },
      Stop { id: "coast", name: "Coast", distance: 60.0, visit: coast },
    ],
  }
}

fn places_at(journey: Journey) -> List<Text> {
  journey.stops.filter(stop => journey.is_at(stop)).map(stop => stop.id)
}

test "a runner is only ever at the furthest checkpoint that they've reached" {
  expect places_at(journey_with()).is_empty()
  expect places_at(journey_with(well: arrived(60))) == ["well"]
  expect places_at(journey_with(well: stayed(60, 70))).is_empty()
  expect places_at(journey_with(well: arrived(60), dunes: arrived(900))) == ["dunes"]
  expect places_at(Journey { ..journey_with(well: arrived(60)), is_withdrawn: true }).is_empty()
}

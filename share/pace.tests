// The course has Well at 10 km, Camp at 25, Dunes at 42.5 and Coast at 60.
import ./journey { arrived, journey_with, minute, stayed }

// Returns the next checkpoint, and the minute at which the runner is expected there.
fn next_arrival(journey: Journey, start: Moment? = minute(0)) -> (Text, Int?)? {
  found = try forecast(journey, start)
  (found.next.id, found.expected.map(moment => (moment - minute(0)) / 1m))
}

test "a runner who hasn't been timed is expected at a walking pace" {
  expect next_arrival(journey_with()) == some(("well", some(120)))
  expect next_arrival(journey_with(), start: none) == some(("well", none))
  expect next_arrival(journey_with(well: arrived(60)), start: none) == some(("camp", some(240)))
}

test "the next leg is taken at the runner's own pace, from when they left" {
  // Six minutes a kilometer makes the 15 km to the camp 90 minutes.
  expect next_arrival(journey_with(well: stayed(60, 80))) == some(("camp", some(170)))
  expect next_arrival(journey_with(well: arrived(60))) == some(("camp", some(150)))
}

test "a night in camp doesn't slow a runner's pace" {
  // They ran 25 km in 60 + 140 minutes, which makes the next 17.5 km 140 minutes.
  rested = journey_with(well: stayed(60, 80), camp: stayed(220, 1440))
  expect next_arrival(rested) == some(("dunes", some(1580)))

  asleep = journey_with(well: stayed(60, 80), camp: arrived(220))
  expect next_arrival(asleep) == some(("dunes", none))
  expect forecast(asleep, minute(0))?.travel == 140m
}

test "a leg isn't timed if nobody saw the runner leave the camp" {
  unseen =
    journey_with(well: stayed(60, 80), camp: each(some(arrived(170)), none), dunes: arrived(1600))
  expect next_arrival(unseen) == some(("coast", some(1705)))
}

test "a leg goes on past an ordinary checkpoint that missed the runner" {
  expect measured_pace(journey_with(camp: arrived(300)), minute(0))?.km_per_hour() == 5.0
}

test "a leg that took no time says nothing about pace" {
  expect measured_pace(journey_with(well: arrived(0)), minute(0)) is none
}

test "nothing is expected of a runner who has finished or withdrawn" {
  expect next_arrival(journey_with(coast: arrived(2000))) is none
  expect next_arrival(Journey { ..journey_with(), is_withdrawn: true }) is none
  expect next_arrival(Journey { stops: [] }) is none
}

test "a runner is never expected before they were last seen" (journey: Journey, start: Moment?) {
  expected = forecast(journey, start)?.expected else return
  if journey.furthest()?.visit is some(visit) { expect expected >= visit.latest() }
}

test "an estimate is to the nearest minute" {
  pace = Pace { distance: 10.0, took: 61m }
  expect pace.time_for(4.9) == 30m  // 29.89
  expect pace.time_for(5.0) == 31m  // 30.5
  expect pace.time_for(3.3) == 20m  // 20.13
  expect next_arrival(journey_with(well: arrived(61))) == some(("camp", some(153)))
}

type Count = Int where 1 <= it <= 60

// `rest` is in minutes, and none if the marshals missed the runner there.
data Stage { km: Count, rest: Count?, is_camp: Bool }

test "a runner who keeps a steady pace arrives when they're expected, however they rest" (
  stages: List<Stage>,
  minutes_a_km: Count,
  last_km: Count,
) {
  // The first checkpoint sees them, so they've been timed.
  var km = 1, clock: Int = minutes_a_km
  var stops: List<Stop> = [Stop { id: "1", name: "", distance: 1.0, visit: arrived(clock) }]
  for stage in stages[..min(stages.size, 100)] {
    km += stage.km
    clock += stage.km * minutes_a_km
    visit = stage.rest.map(rest => stayed(clock, clock + rest))
    stops.push(Stop {
      id: "{km}",
      name: "",
      distance: Km.units(km * 10),
      is_camp: stage.is_camp,
      visit,
    })

    clock += stage.rest else if stage.is_camp { 600 } else { 0 }
  }

  // So does the one before the estimate.
  km += 1
  clock += minutes_a_km
  stops.push(Stop { id: "{km}", name: "", distance: Km.units(km * 10), visit: arrived(clock) })
  stops.push(Stop { id: "next", name: "", distance: Km.units((km + last_km) * 10) })
  expect next_arrival(Journey { stops }) == some(("next", some(clock + last_km * minutes_a_km)))
}

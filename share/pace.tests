// The course has Well at 10 km, Camp at 25, Ridge at 42.5 and Finish at 60.
import ./journey { arrived, journey_with, minute, stayed }

// Returns the next checkpoint, and the minute at which the runner is expected there.
fn next_arrival(journey: Journey, start: Moment? = minute(0)) -> (Text, Int?)? {
  found = try forecast(journey, start)
  (found.next.id, found.expected.map(moment => (moment - minute(0)) / 1m))
}

test "a runner who hasn't been timed is expected at a walking pace" {
  expect next_arrival(journey_with()) == some(("well", some(120)))
  expect next_arrival(journey_with(), start: none) == some(("well", none))
  expect next_arrival(journey_with(well: arrived(60)), start: none) == some(("camp", some(240)))
}

test "the next leg is taken at the runner's own pace, from when they left" {
  // Six minutes a kilometer makes the 15 km to the camp 90 minutes.
  expect next_arrival(journey_with(well: stayed(60, 80))) == some(("camp", some(170)))
  expect next_arrival(journey_with(well: arrived(60))) == some(("camp", some(150)))
}

test "a night in camp doesn't slow a runner's pace" {
  // They ran 25 km in 60 + 140 minutes, which makes the next 17.5 km 140 minutes.
  rested = journey_with(well: stayed(60, 80), camp: stayed(220, 1440))
  expect next_arrival(rested) == some(("ridge", some(1580)))

  asleep = journey_with(well: stayed(60, 80), camp: arrived(220))
  expect next_arrival(asleep) == some(("ridge", none))
  expect forecast(asleep, minute(0))?.travel == 140m
}

test "a leg isn't timed if nobody saw the runner leave the camp" {
  unseen =
    journey_with(well: stayed(60, 80), camp: each(some(arrived(170)), none), ridge: arrived(1600))
  expect next_arrival(unseen) == some(("finish", some(1705)))
}

test "a leg goes on past an ordinary checkpoint that missed the runner" {
  expect measured_pace(journey_with(camp: arrived(300)), minute(0))?.km_per_hour() == 5.0
}

test "a leg that took no time says nothing about pace" {
  expect measured_pace(journey_with(well: arrived(0)), minute(0)) is none
}

test "nothing is expected of a runner who has finished or withdrawn" {
  expect next_arrival(journey_with(finish: arrived(2000))) is none
  expect next_arrival(Journey { ..journey_with(), is_withdrawn: true }) is none
  expect next_arrival(Journey { stops: [] }) is none
}

test "a runner is never expected before they were last seen" (journey: Journey, start: Moment?) {
  expected = forecast(journey, start)?.expected else return
  if journey.furthest()?.visit is some(visit) { expect expected >= visit.latest() }
}

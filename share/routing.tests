import ./journey { arrived, journey_with, stayed }

fn place(journey: Journey, hold: Distance? = none) -> Text {
  waiting_stop(journey, hold)?.id else "returned"
}

test "a note waits where its runner is, and moves on when they leave" {
  expect place(journey_with()) == "well"
  expect place(journey_with(well: arrived(60))) == "well"
  expect place(journey_with(well: stayed(60, 70))) == "camp"
}

test "a note catches up with a runner whom the marshals missed" {
  expect place(journey_with(dunes: arrived(900))) == "dunes"
  expect place(journey_with(well: arrived(60), dunes: stayed(900, 905)), hold: 10.0) == "coast"
}

test "a checkpoint at exactly a note's distance meets it" {
  expect place(journey_with(), hold: 24.9) == "camp"
  expect place(journey_with(), hold: 25.0) == "camp"
  expect place(journey_with(), hold: 25.1) == "dunes"
}

test "a note is returned when no checkpoint remains" {
  expect place(journey_with(coast: arrived(2000))) == "coast"
  expect place(journey_with(coast: stayed(2000, 2010))) == "returned"
  expect place(journey_with(), hold: 60.1) == "returned"
  expect place(Journey { ..journey_with(), is_withdrawn: true }) == "returned"
  expect place(Journey { stops: [] }) == "returned"
}

test "a returned note says why" {
  finished = journey_with(coast: stayed(2000, 2010))
  expect return_reason(finished, 60.0) is :left_finish
  expect return_reason(finished, 60.1) is :beyond_finish
  expect return_reason(Journey { ..finished, is_withdrawn: true }, none) is :withdrawn
  expect return_reason(Journey { stops: [] }, none) is :no_course
}

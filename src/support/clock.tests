// The time of day in a scene, which begins just after 09:00 on Monday 2027-03-01.
import time
import server/scenarios { wait }

// `today("08:00")` is an hour before the scene began.
pub fn today(clock: Str) -> Moment {
  time.parse("2027-03-01T{clock}:00Z") else panic("that isn't a time of day")
}

pub fn wait_until(moment: Moment) { wait(moment - Clock.now()) }

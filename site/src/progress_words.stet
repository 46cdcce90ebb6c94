// How a runner's progress is put into words, which is the same on every screen.
import locale
import ../../share/progress { Progress, Standing }
import ./clock { when }

pub fn whereabouts(progress: Progress) -> Text {
  place = progress.last_seen?.name else "the start"
  match progress.standing {
    :at_checkpoint => "At {place}"
    :on_trail => "Left {place}"
    else => progress.standing.label
  }
}

pub table tone_of(standing: Standing) -> Literal {
  :at_checkpoint          => "warning"
  :on_trail               => "primary"
  :finished               => "success"
  :not_seen or :withdrawn => "muted"
}

// Returns none if they aren't expected anywhere.
pub fn arrival_estimate(progress: Progress) -> Text? {
  forecast = try progress.forecast
  expected = forecast.expected else return "{locale.duration(forecast.travel)} after setting off"
  if progress.standing is :at_checkpoint { return "about {when(expected)} plus any rest" }
  if expected < clock.now { "expected since {when(expected)}" } else { "about {when(expected)}" }
}

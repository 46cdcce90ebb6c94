// How a runner's progress is put into words, which is the same on every screen.
import locale
import ../../share/progress { Progress, Standing }
import ./clock { when }

pub fn whereabouts(progress: Progress) -> Text {
  place = progress.last_seen?.name else "the start"
  match progress.standing {
    :at_checkpoint => "At {place}"
    :on_trail => "Left {place}"
    else => progress.standing.label
  }
}

pub table tone_of(standing: Standing) -> Literal {
  :at_checkpoint          => "warning"
  :on_trail               => "primary"
  :finished               => "success"
  :not_seen or :withdrawn => "muted"
}

// Returns none if they aren't expected anywhere.
pub fn arrival_estimate(progress: Progress) -> Text? {
  forecast = try progress.forecast
  after_setting_off: Text = "{locale.duration(forecast.travel)} after setting off"
  expected = forecast.expected else return after_setting_off
  has_passed = expected < clock.now
  if progress.standing is :at_checkpoint {
    return if has_passed { after_setting_off } else { "about {when(expected)} plus any rest" }
  }

  if has_passed { "expected since {when(expected)}" } else { "about {when(expected)}" }
}

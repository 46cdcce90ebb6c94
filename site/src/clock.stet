// The time, for whatever reads differently once a moment has passed.
import locale
import messages { DateStyle }

pub var now = Clock.now()

task keep_time {
  loop {
    await sleep(20s)
    @now = Clock.now()
  }
}

// Writes a moment in the reader's time zone. Its weekday is enough if it's within a few days.
pub fn when(moment: Moment) -> Text {
  style: DateStyle = if (moment - @now).abs() < 72h { :short_weekday } else { :month_and_day }
  "{locale.moment_date(moment, style: style)} {locale.moment_time(moment)}"
}

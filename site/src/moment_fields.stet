// A date and a time of day in the device's time zone, which are typed apart and edit one moment.
import editing { Draft }
import locale
import time
import ./layout { Field }

// The date starts as `first_day` if there's no moment. Both fields are kept in one part of the
// draft, so someone else's change replaces both or neither.
pub view MomentFields(label: Str, edit part: Draft<Moment?>, first_day: time.Date) {
  live shown = texts_of(@part, first_day)

  fn enter(day: Str, of_day: Str) {
    typed = "{day}|{of_day}"
    if of_day.is_empty() {
      editing.enter(edit @part, "", shown: typed)
    } else if moment_of(day, of_day) is some(moment) {
      editing.enter(edit @part, "{moment}", shown: typed)
    } else {
      editing.enter_invalid(edit @part, typed)
    }
  }

  <div class="field-pair">
    <Field
      label="{label} on"
      type="date"
      value={@shown.day}
      on.input={enter(value, @shown.of_day)}
    />
    <Field
      label="{label} at"
      type="time"
      value={@shown.of_day}
      form-part={edit @part}
      on.input={enter(@shown.day, value)}
    />
  </div>
}

data Texts { day: Text, of_day: Text }

fn texts_of(part: Draft<Moment?>, first_day: time.Date) -> Texts {
  // Only what was typed here has a bar in it.
  if part.text().cut('|') is (day, some(of_day)) { return Texts { day, of_day } }
  moment = part.value() else return Texts { day: "{first_day}", of_day: "" }
  local = moment + (locale.utc_offset(moment) else panic("a device knows its own zone"))
  time.TimeOfDay { hour, minute, .. } = time.time_of_day(local)
  Texts { day: "{time.date(local)}", of_day: "{hour.zero_pad(2)}:{minute.zero_pad(2)}" }
}

fn moment_of(day: Str, of_day: Str) -> Moment? {
  locale.moment_at(try time.Date.parse(day), try time.TimeOfDay.parse(of_day))
}

// A date and a time of day in the device's time zone, which are typed apart and edit one moment.
import editing { Draft }
import locale
import time
import ./layout { Field }

// If there's no moment, the date is `usual_day`, and follows that until the person changes it. Both
// fields are kept in one part of the draft, so someone else's change replaces both or neither.
pub view MomentFields(label: Str, edit part: Draft<Moment?>, usual_day: Text) {
  live shown = texts_of(@part)

  fn enter(own_day: Text?, of_day: Str) {
    typed = "{own_day else no_own_day}|{of_day}"
    if of_day.is_empty() {
      editing.enter(edit @part, "", shown: typed)
    } else if moment_of(own_day else usual_day, of_day) is some(moment) {
      editing.enter(edit @part, "{moment}", shown: typed)
    } else {
      editing.enter_invalid(edit @part, typed)
    }
  }

  // A time of day that has been typed moves with its date.
  task follow {
    restart on usual_day

    if @shown.own_day is none and not @shown.of_day.is_empty() { enter(none, @shown.of_day) }
  }

  <div class="field-pair">
    <Field
      label="{label} on"
      type="date"
      value={@shown.own_day else usual_day}
      on.input={enter(value, @shown.of_day)}
    />
    <Field
      label="{label} at"
      type="time"
      value={@shown.of_day}
      form-part={edit @part}
      on.input={enter(@shown.own_day, value)}
    />
  </div>
}

// The date that was recorded or typed, if any. It's empty if it has been cleared.
pub fn own_day_of(part: Draft<Moment?>) -> Text? { texts_of(part).own_day }

data Texts { own_day: Text?, of_day: Text }

const no_own_day = "usual"

fn texts_of(part: Draft<Moment?>) -> Texts {
  // Only what was typed here has a bar in it.
  if part.text().cut('|') is (day, some(of_day)) {
    return Texts { own_day: if day == no_own_day { none } else { day }, of_day }
  }

  moment = part.value() else return Texts { own_day: none, of_day: "" }
  local = moment + (locale.utc_offset(moment) else panic("a device knows its own zone"))
  time.TimeOfDay { hour, minute, .. } = time.time_of_day(local)
  Texts { own_day: "{time.date(local)}", of_day: "{hour.zero_pad(2)}:{minute.zero_pad(2)}" }
}

fn moment_of(day: Str, of_day: Str) -> Moment? {
  locale.moment_at(try time.Date.parse(day), try time.TimeOfDay.parse(of_day))
}

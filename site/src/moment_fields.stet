// A date and a time of day in the device's time zone, which are typed apart and edit one moment.
import editing { Draft }
import json { Json }
import locale
import time
import ./layout { Field }

// What the two fields hold. `chosen_date` is one that was recorded or typed, and is empty if it has
// been cleared. Until there is one, the date field shows a default, and follows that.
data Fields is Json { chosen_date: Text?, time_of_day: Text }

pub view MomentFields(label: Str, edit part: Draft<Moment?>, default_date: Text) {
  live shown = fields_of(@part)

  // The draft keeps the fields beside the moment, so someone else's change replaces both or
  // neither.
  fn store(fields: Fields) {
    kept = json.encode(fields)
    if fields.time_of_day.is_empty() {
      editing.enter(edit @part, "", shown: kept)
    } else if moment_of(fields.chosen_date else default_date, fields.time_of_day) is some(moment) {
      editing.enter(edit @part, "{moment}", shown: kept)
    } else {
      editing.enter_invalid(edit @part, kept)
    }
  }

  // A time of day that has been typed moves with its date.
  task follow {
    restart on default_date

    if @shown.chosen_date is none and not @shown.time_of_day.is_empty() { store(copy @shown) }
  }

  <div class="field-pair">
    <Field
      label="{label} on"
      type="date"
      value={@shown.chosen_date else default_date}
      on.input={store(Fields { ..@shown, chosen_date: value })}
    />
    <Field
      label="{label} at"
      type="time"
      value={@shown.time_of_day}
      form-part={edit @part}
      on.input={store(Fields { ..@shown, time_of_day: value })}
    />
  </div>
}

pub fn chosen_date_of(part: Draft<Moment?>) -> Text? { fields_of(part).chosen_date }

// What was typed, or else the recorded moment.
fn fields_of(part: Draft<Moment?>) -> Fields {
  if json.try_decode<Fields>(part.text()) is some(typed) { return typed }
  moment = part.value() else return Fields { chosen_date: none, time_of_day: "" }
  local = moment + (locale.utc_offset(moment) else panic("a device knows its own zone"))
  time.TimeOfDay { hour, minute, .. } = time.time_of_day(local)
  Fields {
    chosen_date: "{time.date(local)}",
    time_of_day: "{hour.zero_pad(2)}:{minute.zero_pad(2)}",
  }
}

fn moment_of(date: Str, time_of_day: Str) -> Moment? {
  locale.moment_at(try time.Date.parse(date), try time.TimeOfDay.parse(time_of_day))
}

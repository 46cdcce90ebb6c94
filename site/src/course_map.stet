// A drawing of the course as a trail over dunes, to scale from the start on the left.
import icons { Icon }
import ../../share/course { Km, km_text }
import ../../share/journey { Stop }
import ../../share/progress { Progress }

pub type PinKind = runners | resting | mail

// `text` is what fits on the pin, and `meaning` says what it stands for.
pub data Pin { kind: PinKind, distance: Km, text: Text, meaning: Text }

// A runner on the trail is drawn halfway along their leg, since nobody knows just where they are.
// Returns none for one who has withdrawn.
pub fn drawn_distance(progress: Progress) -> Km? {
  if progress.standing is :withdrawn { return none }
  from: Km = progress.last_seen?.distance else 0.0
  if progress.standing is :on_trail and progress.forecast is some(forecast) {
    return (from + forecast.next.distance).div(2, :down)
  }

  from
}

// `children` are the headings, which go in the sky.
pub view CourseMap(stops: List<Stop>, pins: List<Pin>, children: view()) {
  live length: Km = stops.last()?.distance else 1.0
  live rows = name_rows(stops, @length)

  <header class="landscape">
    <div class="sky">children()</div>
    <div class="dunes">
      <svg viewBox="0 0 100 100" preserveAspectRatio="none" aria-hidden="true">
        <polygon class="far" points="0,100 {ridge(shift: 21.0, lift: 17.0)} 100,100"/>
        <polygon class="near" points="0,100 {ridge(shift: 0.0, lift: 0.0)} 100,100"/>
      </svg>
      for stop in stops {
        <Marker
          x={across(stop.distance, @length)}
          class="checkpoint"
          meaning="{stop.name}, {km_text(stop.distance)}"
        >
          if stop.distance == @length {
            <Icon name={icons.flag}/>
          } else if stop.is_camp {
            <Icon name={icons.tent}/>
          }
          if @rows.get(stop.id) is some(row) {
            <span class="name" class.lower={row == 1}>
              {stop.name} <small>{km_text(stop.distance)}</small>
            </span>
          }
        </Marker>
      }
      for pin in pins key (pin.kind.name, pin.distance.units) {
        <Marker x={across(pin.distance, @length)} class="pin {pin.kind.name}" meaning={pin.meaning}>
          if pin.kind is :mail { <Icon name={icons.mail}/> }
          if pin.text.is_empty() { <Icon name={icons.footprints}/> } else { {pin.text} }
        </Marker>
      }
    </div>
  </header>
}

view Marker(x: F64, meaning: Str, children: view(), ...span) {
  <span
    role="img"
    aria-label={meaning}
    data-tip={meaning}
    style.left="{x.round_to(1)}%"
    style.top="{height_at(x).round_to(1)}%"
    ...
  >
    children()
  </span>
}

// Positions are percentages of the drawing, which has a margin at each end of the course.
fn across(distance: Km, length: Km) -> F64 { 6.0 + 88.0 * F64(distance.units) / F64(length.units) }

fn height_at(x: F64) -> F64 { 38.0 + 7.0 * (x / 7.0).sin() + 5.0 * (x / 15.0 + 1.0).sin() }

fn ridge(shift: F64, lift: F64) -> Text {
  List.filled_by(101, x => "{x},{(height_at(F64(x) + shift) - lift).to_fixed(1)}").join(" ")
}

// Names go in two rows, so that those of close checkpoints don't overlap. Returns the row of each
// stop whose name fits in one, which the finish's always does.
fn name_rows(stops: [Stop], length: Km) -> Map<Text, Int> {
  var rows = Map<Text, Int>(), last_in_row = [200.0, 200.0]
  for stop in reverse stops {
    x = across(stop.distance, length)
    row = last_in_row.find_where(last_x => last_x - x >= 8.0) else continue
    rows[stop.id] = row
    last_in_row[row] = x
  }

  rows
}

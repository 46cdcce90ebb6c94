// Names and distances on the course. A form shows the message after each `where`.

// Kilometers, to the nearest 100 meters.
pub type Km = Decimal(1)

// How far something is from the start line.
pub type Distance = Km where 0 < it <= 10_000, "Enter a distance from 0.1 to 10,000 km."

pub type Name = Text
  where not it.is_blank() and it.char_count() <= 100, "Enter a name of up to 100 characters."

// Writes a distance as people say it, with no ".0" on a whole number.
pub fn km_text(distance: Km) -> Text {
  exact = distance.text()
  "{exact.strip_suffix(".0") else exact} km"
}

expect km_text(42.0) == "42 km" and km_text(100.0) == "100 km" and km_text(0.5) == "0.5 km"

// Reads the length of a flight as a pilot would write it.
import ./flight { Minutes }

// Accepts minutes, as in "45" or "45 min", or hours and minutes, as in "1:20", "2h" or "1 h 20
// min". It refuses "1.20", which some pilots mean as 72 minutes and others as 80.
pub fn parse_length(typed: Str) -> Minutes? {
  text = typed.trim().lower_ascii()
  match (text.cut(':'), text.cut('h')) {
    ((hours, some(minutes)), _) if minutes.size == 2 => join(hours, minutes)
    (_, (hours, some(""))) => join(hours, "0")
    (_, (hours, some(minutes))) => join(hours, minutes)
    else => Minutes.of(try parse_minutes(text))
  }
}

fn join(hours: Str, minutes: Str) -> Minutes? {
  (whole, rest) = (try hours.trim().parse_digits(10), try parse_minutes(minutes))
  if whole > 24 or rest >= 60 { none } else { Minutes.of(whole * 60 + rest) }
}

fn parse_minutes(text: Str) -> Int? {
  (text.strip_suffix("min") else text.strip_suffix("m") else text).trim().parse_digits(10)
}

// Writes a length as it's typed, as in "45" or "1:20".
pub fn length_text(minutes: Minutes) -> Text {
  if minutes < 60 { "{minutes}" } else { "{minutes / 60}:{(minutes % 60).zero_pad(2)}" }
}

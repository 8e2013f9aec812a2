// Reads the times in a log.
import time
import ./timelines { Time }

// Times in different styles can't be compared, since a number's unit and a local time's zone are
// unknown.
pub table Style | description: Str {
  number        | "a number"
  zoned         | "a time with a zone"
  local         | "a time with no zone"
}

pub fn parse(text: Str) -> (Style, Time)? {
  if parse_number(text) is some(number) { return (:number, number) }
  if parse_timestamp(text) is some(zoned) { return (:zoned, zoned) }
  (:local, try parse_timestamp("{text}Z"))
}

// This avoids floats, which would make neighboring counts of nanoseconds equal.
fn parse_number(text: Str) -> Time? {
  (digits, fraction) = text.cut('.')
  whole = try Int.of(try digits.parse_digits(10))
  places = fraction else return (whole, 0)
  if places.is_empty() or not places.bytes.all(byte => byte.is_digit()) { return none }
  (whole, try places.first_bytes(9).pad_end(9, '0').to_int())
}

fn parse_timestamp(text: Str) -> Time? {
  timestamp = time.Timestamp.parse(text) catch _ { return none }
  timestamp.to_parts()
}

expect parse("1799312400123456789") == (:number, (1799312400123456789, 0))
expect parse("12.5") == (:number, (12, 500_000_000))
expect parse("12.0000000019") == (:number, (12, 1))
expect parse("1970-01-01T01:00:02.25+01:00") == (:zoned, (2, 250_000_000))
expect parse("1970-01-01 00:01:00") == (:local, (60, 0))
expect parse(each("", "-1", "1.", ".5", "1.-5", "1e3", "9223372036854775808")) is none
expect parse(each("noon", "2027-01-07", "2027-02-30T00:00:00Z")) is none

// Reads the number that was typed over a cell.
import ./plan { Units }

// Commas have to be in their usual places, since someone who types 1,5 may mean one and a half.
pub fn parse_units(typed: Str) -> Units? {
  claim if result is some(units) {
    if typed.has(',') { typed == decimal_with_commas(units) } else { parsed_int(typed) == units }
  }

  claim every units: Units {
    if typed == signed_decimal(units) or typed == decimal_with_commas(units) { result == units }
  } by {
    commas_are_dropped(typed.bytes)
    decimal_without_commas(units)
  }

  units = try Units.of(try typed.replace(",", "").to_u64())
  if typed.has(',') and typed != units.with_commas() { none } else { units }
}

proof fn commas_are_dropped(text: [u8]) {
  claim text.replace(",", "") == text.filter(c => c != ',')

  if text.find_bytes(",") is some(at) {
    commas_are_dropped(text[at + 1..])
    prove text == text[..at] + "," + text[at + 1..]
  }
}

test "a number may have commas, but only in their usual places" {
  expect parse_units(each("1200", "1,200", "01200")) == 1200
  expect parse_units(each("1,2", "12,00", ",1", "1.5", "-1", "+1", "1e3", "9223372036854775808"))
    is none
}

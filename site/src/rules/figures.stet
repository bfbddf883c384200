// How numbers are written on the page, and read from its fields.

// Writes a count of tenths, hundredths or thousandths, with no rounding.
pub fn decimal(units: Int, places: Int) -> Text {
  scale = 10.pow(places)
  whole = "{if units < 0 { "−" } else { "" }}{units.abs() / scale}"
  if places == 0 { whole } else { "{whole}.{(units.abs() % scale).zero_pad(places)}" }
}

// The same with a comma between the thousands, for a total.
pub fn grouped(units: Int, places: Int) -> Text {
  require units >= 0 and places > 0

  scale = 10.pow(places)
  "{(units / scale).with_commas()}.{(units % scale).zero_pad(places)}"
}

// Reads such a count. It takes a comma for the point, and refuses what would have to be rounded.
pub fn read_decimal(typed: Str, places: Int) -> Int? {
  text = typed.trim().replace(",", ".").replace("−", "-")
  unsigned = text.strip_prefix("-") else text.strip_prefix("+") else text
  (whole, after_point) = unsigned.cut('.')
  fraction = (after_point else "").pad_end(places, fill: '0')
  if unsigned == "" or unsigned == "." or fraction.bytes[places..].any(digit => digit != '0') {
    return none
  }

  units = try "0{whole}{fraction.first_bytes(places)}".parse_digits(10)
  if text.starts_with("-") { -units } else { units }
}

pub fn meters(centimeters: Int) -> Text { "{decimal(centimeters, 2)} m" }

pub fn cubic_meters(liters: Int) -> Text { "{decimal(liters, 3)} m³" }

pub fn degrees(tenths: Int) -> Text { "{decimal(tenths, 1)}°" }

// A diameter is rounded down, so that a log never looks thicker than it is.
pub fn across(microns: Int) -> Text { "{decimal(microns / 1000, 1)} cm" }

// Puts a plus sign before the figure for a gain. A loss has its minus sign already.
pub fn signed(amount: Int, write: fn(Int) -> Text) -> Text {
  if amount > 0 { "+{write(amount)}" } else { write(amount) }
}

expect [meters(2705), meters(-5), cubic_meters(40)] == ["27.05 m", "−0.05 m", "0.040 m³"]
expect [90, 0, -5].map(angle => signed(angle, degrees)) == ["+9.0°", "0.0°", "−0.5°"]
expect across(179_999) == "17.9 cm"

test "a number is read however it's spelled" {
  expect read_decimal(each("-0.5", " −0,5 ", "-.5", "-0.500"), 1) == -5
  expect read_decimal(each("12", "12.", "+12.0", "012"), 1) == 120
}

test "what isn't a number, or would be rounded, is refused" {
  typed = each("", "-", ".", "1.25", "1.2.3", "--1", "1e3", "1 2", "1.é", "99999999999999999999")
  expect read_decimal(typed, 1) is none
}

test "what is written reads back the same" (units: i32) {
  places = each(0, 1, 2)
  expect read_decimal(decimal(units, places), places) == Int(units)
}

test "no text makes the reader panic" (typed: Text) { _ = read_decimal(typed, each(0, 1, 2)) }

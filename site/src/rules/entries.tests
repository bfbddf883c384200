import ./examples { first_survey }

expect [2400, 2450, 2405].map(n => Quantity.distance.write(n)) == ["24", "24.5", "24.05"]
expect Quantity.angle.allowed() == "-89.9 to 89.9, in steps of 0.1"

test "each field takes its limits, and nothing past them" {
  for entry in Entry.all {
    quantity = entry.quantity
    for limit in [quantity.low, quantity.high] {
      expect quantity.read(quantity.write(limit)) == limit
      expect entry.get(entry.set(first_survey, limit)) == limit
    }

    expect quantity.read(quantity.write(quantity.low - 1)) is none
    expect quantity.read(quantity.write(quantity.high + 1)) is none
  }
}

// The numbers that a surveyor types, with their units and their limits.
import ./figures
import ./mill
import ./sighting { max_angle }
import ./stem
import ./survey { Survey, max_error }

// `places` is how many decimals the field has. The limits are counted in the last of them.
pub table Quantity | unit: Str | places: Int | low: Int              | high: Int {
  distance         | "m"       | 2           | sighting.min_distance | sighting.max_distance
  angle            | "°"       | 1           | -max_angle            | max_angle
  girth            | "cm"      | 1           | stem.min_girth        | stem.max_girth
  taper            | "cm/m"    | 2           | 0                     | stem.max_taper
  crown            | "%"       | 0           | 0                     | stem.max_crown
  rot              | "m"       | 2           | 0                     | stem.max_rot
  length           | "m"       | 2           | mill.min_length       | mill.max_length
  minimum          | "cm"      | 1           | mill.min_narrow_end   | mill.max_narrow_end
  trim             | "cm"      | 0           | 0                     | mill.max_trim
  stump            | "cm"      | 0           | 0                     | sighting.chest_height
  error            | "°"       | 1           | 1                     | max_error
}

pub fn Quantity.read(self, typed: Str) -> Int? {
  number = try figures.read_decimal(typed, @places)
  if @low <= number <= @high { number } else { none }
}

// A field has a keyboard's minus sign, and no zeros at the end of its decimals.
pub fn Quantity.write(self, number: Int) -> Text {
  var units = number, places = @places
  while places > 0 and units % 10 == 0 { (units, places) = (units / 10, places - 1) }
  figures.decimal(units, places).replace("−", "-")
}

// Says what can be typed, as in "1 to 200, in steps of 0.01".
pub fn Quantity.allowed(self) -> Text {
  "{@write(@low)} to {@write(@high)}, in steps of {@write(1)}"
}

pub table Entry | label: Str              | quantity: Quantity {
  distance      | "Distance"              | :distance
  top           | "Angle to the top"      | :angle
  base          | "Angle to the base"     | :angle
  girth         | "Girth at chest height" | :girth
  taper         | "Taper"                 | :taper
  crown         | "Crown"                 | :crown
  rot           | "Rot at the foot"       | :rot
  minimum       | "Minimum narrow end"    | :minimum
  trim          | "Trim on each log"      | :trim
  stump         | "Stump height"          | :stump
  error         | "Error in each angle"   | :error
}

// The rest are the mill's and the error, which aren't recorded with a tree.
pub fn Entry.is_of_tree(self) -> Bool {
  match self {
    :distance | :top | :base | :girth | :taper | :crown | :rot => true
    :minimum | :trim | :stump | :error => false
  }
}

pub fn Entry.get(self, survey: Survey) -> Int {
  match self {
    :distance => survey.sighting.distance
    :top => survey.sighting.top
    :base => survey.sighting.base
    :girth => survey.trunk.girth
    :taper => survey.trunk.taper
    :crown => survey.trunk.crown
    :rot => survey.trunk.rot
    :minimum => survey.mill.minimum
    :trim => survey.mill.trim
    :stump => survey.mill.stump
    :error => survey.error
  }
}

pub fn Entry.set(self, take survey: Survey, number: Int) -> Survey {
  require @quantity.low <= number <= @quantity.high
  claim @get(result) == number
  claim every other: Entry { other == self or other.get(result) == other.get(old survey) }

  match self {
    :distance => survey.sighting.distance = number
    :top => survey.sighting.top = number
    :base => survey.sighting.base = number
    :girth => survey.trunk.girth = number
    :taper => survey.trunk.taper = number
    :crown => survey.trunk.crown = number
    :rot => survey.trunk.rot = number
    :minimum => survey.mill.minimum = number
    :trim => survey.mill.trim = number
    :stump => survey.mill.stump = number
    :error => survey.error = number
  }

  survey
}

// What the mill will buy, and what is lost in cutting it.
import json { Json }
import ./sighting { chest_height }

pub const min_length = 100
pub const max_length = 2000
pub const max_lengths = 8
pub const max_trim = 50
pub const min_narrow_end = 10
pub const max_narrow_end = 1500

// These three are in centimeters. The mill's stump stops at chest height, so every tree is taller.
pub type Length = Int where min_length <= it <= max_length
pub type Trim = Int where 0 <= it <= max_trim
pub type Stump = Int where 0 <= it <= chest_height

// The least diameter that a log's narrow end may have, in millimeters.
pub type Minimum = Int where min_narrow_end <= it <= max_narrow_end

pub type Lengths = List<Length> where it.size <= max_lengths

pub data Mill { lengths: Lengths, minimum: Minimum, trim: Trim, stump: Stump }
pub Mill is Json

// Each length once, in the order that they were saved. The page never repeats a length, but a saved
// survey that was edited by hand may.
pub fn Mill.distinct_lengths(self) -> List<Length> { Set.of(@lengths).keys() }

// Each length once, from the shortest. The tally's totals and its download are in this order.
pub fn Mill.sorted_lengths(self) -> List<Length> {
  claim every length: Length { result.has(length) == @lengths.has(length) }

  @distinct_lengths().sorted()
}

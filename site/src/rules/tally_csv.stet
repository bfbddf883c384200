// The tally as a file for a spreadsheet.
import csv
import ./entries { Quantity }
import ./figures { decimal }
import ./stand { CutStand, CutTree }
import ./totals { pile_up }

// This is all ASCII, since a spreadsheet may guess the wrong encoding for "°" or "³".
fn header(stand: CutStand) -> List<Text> {
  var names: List<Text> = [
    "Tree", "Distance (m)", "Distance taken", "Angle to the top (deg)", "Angle to the base (deg)",
    "Girth (cm)", "Taper (cm/m)", "Crown (%)", "Rot (m)",
    "Minimum narrow end (cm)", "Trim on each log (cm)", "Error in each angle (deg)",
    "Height (cm)", "Stump (cm)", "Logs (cm)", "Trim (cm)", "Leftover top (cm)",
  ]

  for length in stand.mill.sorted_lengths() { names.push("Logs of {decimal(length, 2)} m (count)") }
  names + ["Volume (m3)", "Volume low (m3)", "Volume high (m3)"]
}

fn row(cut: CutTree, stand: CutStand) -> List<Text> {
  (read, trunk, plan) = (cut.tree.sighting, cut.tree.trunk, cut.plan)
  var cells: List<Text> = [
    "{cut.tree.number}",
    Quantity.distance.write(read.distance),
    if read.tape == :level { "on the level" } else { "along the slope" },
    Quantity.angle.write(read.top),
    Quantity.angle.write(read.base),
    Quantity.girth.write(trunk.girth),
    Quantity.taper.write(trunk.taper),
    Quantity.crown.write(trunk.crown),
    Quantity.rot.write(trunk.rot),
    Quantity.minimum.write(stand.mill.minimum),
    Quantity.trim.write(stand.mill.trim),
    Quantity.error.write(stand.error),
  ]

  for part in [Int(plan.height), plan.stump, plan.log_length(), plan.trim, plan.top] {
    cells.push("{part}")
  }

  for _, pile in pile_up(plan.logs, stand.mill) { cells.push("{pile.logs}") }
  for volume in [some(plan.volume()), cut.range?.low, cut.range?.high] {
    cells.push(volume.map(liters => decimal(liters, 3)) else "")
  }

  cells
}

pub fn write(stand: CutStand) -> Text {
  // No cell holds words of hers, so none needs guarding against being run as a formula.
  var file = csv.Writer.for_programs(',')
  file.write_row(header(stand))
  for cut in stand.trees { file.write_row(row(cut, stand)) }
  file.take_text()
}

// The sums of a stand's figures, by tree and by length.
import ./bucking { Log }
import ./mill { Length, Mill }
import ./spread { Range }
import ./stand { CutStand }
import ./tally { Number }

// The logs of one length, with their volume in liters.
pub data Pile { logs: Int = 0, volume: Int = 0 }

// The piles run from the shortest length to the longest.
pub fn pile_up(logs: [Log], mill: Mill) -> Map<Length, Pile> {
  claim every length in mill.lengths { result.has(length) }
  claim every length, pile in result {
    pile.logs == logs.count(log => log.length == length)
      and pile.volume == logs.sum(log => if log.length == length { Int(log.volume) } else { 0 })
  }

  // No log is left out, or counted twice.
  claim result.values().sum(pile => pile.logs) == logs.size
  claim result.values().sum(pile => pile.volume) == logs.sum(log => Int(log.volume))

  var piles = Map<Length, Pile>()
  for length in mill.sorted_lengths() { piles[length] = Pile {} }
  for log in logs {
    edit pile = piles.get_or_insert(log.length, Pile {})
    pile.logs += 1
    pile.volume += log.volume
  }

  piles
}

// There's no range if any tree is unsure.
pub data Totals {
  trees: Int,
  logs: Int,
  volume: Int,
  range: Range?,
  unsure: List<Number>,
  piles: Map<Length, Pile>,
}

pub fn totals_of(stand: CutStand) -> Totals {
  claim result.trees == stand.trees.size
  claim result.logs == stand.trees.sum(cut => cut.plan.logs.size)
  claim result.volume == stand.trees.sum(cut => cut.plan.volume())
  claim result.logs == result.piles.values().sum(pile => pile.logs)
  claim result.volume == result.piles.values().sum(pile => pile.volume)

  // A bad clinometer errs on every tree, so no tree's error is set against another's.
  claim if result.range is some(range) {
    range.low == stand.trees.sum(cut => cut.range?.low else 0)
      and range.high == stand.trees.sum(cut => cut.range?.high else 0)
  }

  claim (result.range is none) == (any cut in stand.trees { cut.range is none })
  claim every number: Number {
    result.unsure.has(number)
      == (any cut in stand.trees { cut.tree.number == number and cut.range is none })
  }

  var logs = List<Log>(), volume = 0, range = Range { low: 0, high: 0 }, unsure = List<Number>()
  for cut in stand.trees {
    logs.extend(cut.plan.logs)
    volume += cut.plan.volume()
    if cut.range is some(known) {
      range = Range { low: range.low + known.low, high: range.high + known.high }
    } else {
      unsure.push(cut.tree.number)
    }
  }

  Totals {
    trees: stand.trees.size,
    logs: logs.size,
    volume,
    range: if unsure.is_empty() { range } else { none },
    unsure,
    piles: pile_up(logs, stand.mill),
  }
}

// What the best cut really yields, and how that compares with a taller stem's.
part of bucking

// The volume that's reported is just what the saw would get from the plan's own lengths.
pub proof fn volume_is_what_is_cut(tree: Stem, mill: Mill) {
  spec plan = best_plan(tree, mill)
  spec lengths = plan.logs.map(log => log.length)
  claim plan.volume() == yield_of(tree, mill, plan.stump, lengths)

  same_cut_yields_no_less(tree, tree, mill, plan.logs, lengths, 0)
}

// A taller tree never yields less, since the shorter one's cut could be made in it too.
pub proof fn taller_yields_no_less(short: Stem, tall: Stem, mill: Mill) {
  require stem.is_no_taller(short, tall)
  claim best_plan(short, mill).volume() <= best_plan(tall, mill).volume()

  plan = best_plan(short, mill)
  lengths = plan.logs.map(log => log.length)
  same_cut_yields_no_less(short, tall, mill, plan.logs, lengths, 0)
}

proof fn same_cut_yields_no_less(
  short: Stem,
  tall: Stem,
  mill: Mill,
  logs: [Log],
  lengths: [Length],
  done: Size,
) {
  require stem.is_no_taller(short, tall) and done <= logs.size and lengths.size == logs.size
  require every i, log in logs {
    is_true_log(short, mill, log)
      and log.length == lengths[i]
      and log.from == cut_after(stump_of(short, mill), logs, i) + mill.trim
  }

  claim logs[done..].sum(log => Int(log.volume))
    <= yield_of(tall, mill, cut_after(stump_of(short, mill), logs, done), lengths[done..])
  decreases logs.size - done

  log = logs.get(done) else return
  stem.taller_is_no_thinner(short, tall, log.to())
  stem.taller_holds_no_less(short, tall, log.from, log.to())
  same_cut_yields_no_less(short, tall, mill, logs, lengths, done + 1)
}

// Rot that's no higher than the mill's stump changes neither the stump nor the volume.
pub proof fn low_rot_costs_nothing(sound: Stem, rotten: Stem, mill: Mill) {
  require sound == Stem { ..rotten, trunk: stem.Trunk { ..rotten.trunk, rot: 0 } }
  require rotten.trunk.rot <= mill.stump

  spec without = best_plan(sound, mill)
  spec with_rot = best_plan(rotten, mill)
  claim with_rot.stump == without.stump and with_rot.volume() == without.volume()

  // Each stem's best cut could be made in the other, so neither yields more.
  volume_is_what_is_cut(sound, mill)
  volume_is_what_is_cut(rotten, mill)  // This is the same step, the other way round.
  same_shape_yields_the_same(sound, rotten, mill, mill.stump, without.logs.map(log => log.length))
  same_shape_yields_the_same(sound, rotten, mill, mill.stump, with_rot.logs.map(log => log.length))
}

proof fn same_shape_yields_the_same(
  sound: Stem,
  rotten: Stem,
  mill: Mill,
  at: Size,
  lengths: [Length],
) {
  require sound == Stem { ..rotten, trunk: stem.Trunk { ..rotten.trunk, rot: 0 } }
  claim yield_of(sound, mill, at, lengths) == yield_of(rotten, mill, at, lengths)

  length = lengths.first() else return
  to = at + mill.trim + length
  if to <= sound.height {
    same_shape_yields_the_same(sound, rotten, mill, to, lengths[1..])
  }
}

// Why the count of logs is within its bounds.
part of log_count

// The logs and their trim fit in the room, and leave too little of it for the shortest length.
proof fn fills_the_room(tree: Stem, mill: Mill, shortest: Int, longest: Int, room: Int) {
  require mill.lengths.has(shortest - mill.trim)
  require every length in mill.lengths { shortest <= mill.trim + length <= longest }
  require every to: Size {
    can_end_at(tree, mill, to) == (to <= stump_of(tree, mill) + room)
  }

  spec plan = best_plan(tree, mill)
  spec count = plan.logs.size
  claim if room < shortest {
    count == 0
  } else {
    (room - shortest) / longest < count <= room / shortest
  }

  logs_take_room(plan.logs, shortest - mill.trim, longest - mill.trim)
  if plan.logs.last() is some(last) { prove can_end_at(tree, mill, last.to()) }
}

proof fn logs_take_room(logs: [bucking.Log], shortest: Int, longest: Int) {
  require every log in logs { shortest <= log.length <= longest }
  claim logs.size * shortest <= logs.sum(log => log.length) <= logs.size * longest
}

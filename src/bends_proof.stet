// What stays true of a sweep and of the search, as the proofs in bends.stet put it.
part of bends

// Every stream that could move is pending, or would move with one that is.
spec fn misses_no_move(plant: Plant, may_bend: [Bool], passed: [Size], pending: [Size]) -> Bool {
  may_bend.size == plant.exchangers.size
    and is_cut(plant, passed)
    and (every stream in pending { stream < passed.size })
    and every stream in 0..passed.size {
      pending.has(stream)
        or is_held(plant, may_bend, passed, stream)
        or (next_end(plant, stream, passed[stream]) is some(end)
          and not may_bend[end.exchanger]
          and passed[end.other_stream] == end.other_rank
          and pending.has(end.other_stream))
    }
}

// The pair is a stream, and the next exchanger on it.
spec fn is_wait(plant: Plant, passed: [Size], wait: (Size, Size)) -> Bool {
  wait.0 < passed.size
    and next_end(plant, wait.0, passed[wait.0]) is some(end)
    and end.exchanger == wait.1
}

// The sweep is stuck or done, and has only got past a jam by bending a link that the jam waits at.
spec fn is_fair(plant: Plant, none_bent: [Bool], current: Sweep) -> Bool {
  is_stuck(plant, none_bent, current.passed)
    and current.straight_count <= progress(plant, current.passed)
    and (every id in current.bent { id < plant.exchangers.size })
    and every cut: List<Size> {
      if is_stuck(plant, none_bent, cut) {
        is_behind(current.passed, cut) or any id in current.bent { is_next(plant, cut, id) }
      }
    }
}

// Each round of the search takes every sweep at least one end further.
spec fn are_fair(plant: Plant, none_bent: [Bool], sweeps: [Sweep], rounds: Int) -> Bool {
  every each in sweeps {
    is_fair(plant, none_bent, each) and rounds <= progress(plant, each.passed)
  }
}

// Chooses which links to bend when the streams' orders conflict.
//
// A sweep passes exchangers from left to right. If it gets stuck, some streams are waiting for each
// other in a ring, and one of the exchangers that they're waiting at has to bend. Finding the
// fewest bends is hard in general, so the search tries each of them and keeps the sweeps that get
// furthest.
part bends_proof

import ./jam {
  has_jam, has_to_bend, is_behind, is_cut, is_held, is_next, is_stuck, move_is_progress, progress,
}
import ./plant { Plant }
import ./sweep { next_end }

const sweeps_kept = 64

data Sweep {
  passed: List<Size>,  // For each stream, how many of its exchangers are behind the sweep.
  straight_count: Size = 0,
  bent: List<Size> = [],
}

// Goes on from the `pending` streams until the sweep is stuck or done. An end passes alone if it
// may bend, or if its other end has already been bent past.
fn Sweep.advance(edit self, plant: Plant, may_bend: [Bool], take pending: List<Size>) {
  proved require misses_no_move(plant, may_bend, @passed, pending)
  proved require @straight_count <= progress(plant, @passed)
  claim never panics
  claim terminates
  claim @straight_count <= progress(plant, @passed)
    and progress(plant, old @passed) <= progress(plant, @passed)
  claim is_stuck(plant, may_bend, @passed) and @bent == old @bent
  claim every cut: List<Size> {
    if is_stuck(plant, may_bend, cut) and is_behind(old @passed, cut) { is_behind(@passed, cut) }
  }

  while pending.pop() is some(stream) {
    invariant misses_no_move(plant, may_bend, @passed, pending) and @bent == old @bent
    invariant every cut: List<Size> {
      if is_stuck(plant, may_bend, cut) and is_behind(old @passed, cut) { is_behind(@passed, cut) }
    }

    invariant @straight_count <= progress(plant, @passed)
      and progress(plant, old @passed) <= progress(plant, @passed)
    decreases (2 * plant.exchangers.size - progress(plant, @passed), pending.size)

    end = next_end(plant, stream, @passed[stream]) else continue
    spec before = @passed
    if may_bend[end.exchanger] or @passed[end.other_stream] > end.other_rank {
      @passed[stream] += 1
      proof move_is_progress(plant, before, @passed, stream)
      pending.push(stream)
    } else if @passed[end.other_stream] == end.other_rank {
      @passed[stream] += 1
      @passed[end.other_stream] += 1
      proof move_is_progress(plant, before, @passed, stream)
      @straight_count += 1
      pending.extend([stream, end.other_stream])
    }
  }
}

fn Sweep.new(plant: Plant, may_bend: [Bool]) -> Sweep {
  proved require may_bend.size == plant.exchangers.size
  claim result.straight_count <= progress(plant, result.passed)
  claim is_stuck(plant, may_bend, result.passed) and result.bent.is_empty()
  claim every cut: List<Size> {
    if is_stuck(plant, may_bend, cut) { is_behind(result.passed, cut) }
  }

  var started = Sweep { passed: List.filled(plant.streams.size, 0) }
  started.advance(plant, may_bend, List.filled_by(plant.streams.size, stream => stream))
  started
}

fn Sweep.unfinished_stream(self, plant: Plant) -> Size? {
  proved require is_cut(plant, @passed)
  claim match result {
    some(index) => index < @passed.size and @passed[index] < plant.streams[index].exchangers.size
    none => every index, stream in plant.streams { @passed[index] == stream.exchangers.size }
  }

  for index, stream in plant.streams {
    if @passed[index] < stream.exchangers.size { return index }
  }

  none
}

// Follows what a stuck stream is waiting for, until that leads in a ring. Returns the ring's
// streams, each with the exchanger that it's waiting at.
fn Sweep.waiting_ring(self, plant: Plant, stuck: Size) -> List<(Size, Size)> {
  proved require any may_bend: List<Bool> { is_stuck(plant, may_bend, @passed) }
  proved require stuck < @passed.size and @passed[stuck] < plant.streams[stuck].exchangers.size
  claim never panics
  claim terminates
  claim not result.is_empty() and every wait in result { is_wait(plant, @passed, wait) }

  var waits = List<(Size, Size)>(), seen_at = Map<Size, Size>(), stream = stuck
  loop {
    invariant stream < @passed.size and every wait in waits { is_wait(plant, @passed, wait) }
    invariant @passed[stream] < plant.streams[stream].exchangers.size
    invariant every _, start in seen_at { start < waits.size }
    invariant seen_at.size == waits.size and every seen, _ in seen_at { seen < @passed.size }
    decreases @passed.size - waits.size

    if seen_at.get(stream) is some(start) { return waits.split_off(start) }
    end = next_end(plant, stream, @passed[stream]) else never
    seen_at[stream] = waits.size
    waits.push((stream, end.exchanger))
    proof pigeonhole_in_range(seen_at.keys(), seen => seen, 0, @passed.size)
    stream = end.other_stream
  }
}

// Bends the exchanger that a stream is waiting at, and goes on until the sweep is stuck again.
fn Sweep.after_bend(self, plant: Plant, none_bent: [Bool], wait: (Size, Size)) -> Sweep {
  proved require is_fair(plant, none_bent, self) and is_wait(plant, @passed, wait)
  claim is_fair(plant, none_bent, result)
  claim progress(plant, @passed) < progress(plant, result.passed)

  (stream, exchanger) = wait
  var next = self
  next.bent.push(exchanger)
  next.passed[stream] += 1
  proof move_is_progress(plant, @passed, next.passed, stream)
  next.advance(plant, none_bent, [stream])
  next
}

// Returns enough exchangers to resolve every conflict. Each round bends one more.
fn search(plant: Plant) -> List<Size> {
  claim never panics
  claim terminates
  claim every id in result { id < plant.exchangers.size }
  claim every may_bend: List<Bool> {
    if may_bend.size == plant.exchangers.size and every id in result { may_bend[id] } {
      not has_jam(plant, may_bend)
    }
  }

  none_bent = List.filled(plant.exchangers.size, false)
  var best: List<Sweep> = [Sweep(plant, none_bent)]
  spec var rounds = 0
  loop {
    invariant not best.is_empty() and are_fair(plant, none_bent, best, rounds)
    decreases 2 * plant.exchangers.size - rounds

    var longer = List<Sweep>(), seen = Set<List<Size>>()
    for at, current in best {
      invariant are_fair(plant, none_bent, longer, rounds + 1)
      invariant if longer.is_empty() { at == 0 and seen.is_empty() }

      stuck = current.unfinished_stream(plant) else return current.bent
      for tried, wait in current.waiting_ring(plant, stuck) {
        invariant are_fair(plant, none_bent, longer, rounds + 1)
        invariant if longer.is_empty() { tried == 0 and seen.is_empty() }

        next = current.after_bend(plant, none_bent, wait)
        if seen.add(next.passed) { longer.push(next) }
      }
    }

    longer.sort_by_int(each => -each.straight_count)
    longer.truncate(sweeps_kept)
    best = longer
    spec rounds += 1
  }
}

// Whether some link that has to stay straight can't.
fn is_jammed(plant: Plant, may_bend: [Bool]) -> Bool {
  proved require may_bend.size == plant.exchangers.size
  claim result == has_jam(plant, may_bend)

  Sweep(plant, may_bend).unfinished_stream(plant) is not none
}

// Says for each exchanger whether its link bends. None of those that do could be straightened.
pub fn choose(plant: Plant) -> List<Bool> {
  claim result.size == plant.exchangers.size and not has_jam(plant, result)
  claim every id, is_bent in result { not is_bent or has_to_bend(plant, result, id) }

  bent = search(plant)
  var may_bend = List.filled(plant.exchangers.size, false)
  for at, exchanger in bent {
    invariant every id in 0..may_bend.size { may_bend[id] == bent[..at].has(id) }

    may_bend[exchanger] = true
  }

  // In a large plant, a later bend can make an earlier one needless.
  for at, exchanger in bent {
    invariant may_bend.size == plant.exchangers.size and not has_jam(plant, may_bend)
    invariant every id, is_bent in may_bend {
      not is_bent or bent[at..].has(id) or has_to_bend(plant, may_bend, id)
    }

    may_bend[exchanger] = false
    may_bend[exchanger] = is_jammed(plant, may_bend)
  }

  may_bend
}

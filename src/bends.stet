// Chooses which links to bend when the streams' orders conflict.
//
// A sweep passes exchangers from left to right. If it gets stuck, some streams are waiting for each
// other in a ring, and one of the exchangers that they're waiting at has to bend. Finding the
// fewest bends is hard in general, so the search tries each of them and keeps the sweeps that get
// furthest.
import ./plant { Plant }
import ./sweep { next_end }

const sweeps_kept = 64

data Sweep {
  passed: List<Size>,  // For each stream, how many of its exchangers are behind the sweep.
  straight_count: Size = 0,
  bent: List<Size> = [],
}

// Goes on from the `pending` streams until the sweep is stuck or done. An end passes alone if it
// may bend, or if its other end has already been bent past.
fn Sweep.advance(edit self, plant: Plant, may_bend: [Bool], take pending: List<Size>) {
  while pending.pop() is some(stream) {
    end = next_end(plant, stream, @passed[stream]) else continue
    if may_bend[end.exchanger] or @passed[end.other_stream] > end.other_rank {
      @passed[stream] += 1
      pending.push(stream)
    } else if @passed[end.other_stream] == end.other_rank {
      @passed[stream] += 1
      @passed[end.other_stream] += 1
      @straight_count += 1
      pending.extend([stream, end.other_stream])
    }
  }
}

fn Sweep.new(plant: Plant, may_bend: [Bool]) -> Sweep {
  var started = Sweep { passed: List.filled(plant.streams.size, 0) }
  started.advance(plant, may_bend, List.filled_by(plant.streams.size, stream => stream))
  started
}

fn Sweep.unfinished_stream(self, plant: Plant) -> Size? {
  for index, stream in plant.streams {
    if @passed[index] < stream.exchangers.size { return index }
  }

  none
}

// Follows what a stuck stream is waiting for, until that leads in a ring. Returns the ring's
// streams, each with the exchanger that it's waiting at.
fn Sweep.waiting_ring(self, plant: Plant, stuck: Size) -> List<(Size, Size)> {
  var waits = List<(Size, Size)>(), seen_at = Map<Size, Size>(), stream = stuck
  loop {
    if seen_at.get(stream) is some(start) { return waits.split_off(start) }
    end = next_end(plant, stream, @passed[stream]) else panic("a finished stream isn't waited for")
    seen_at[stream] = waits.size
    waits.push((stream, end.exchanger))
    stream = end.other_stream
  }
}

// Returns enough exchangers to resolve every conflict. Each round bends one more.
fn search(plant: Plant) -> List<Size> {
  none_bent = List.filled(plant.exchangers.size, false)
  var best: List<Sweep> = [Sweep(plant, none_bent)]
  loop {
    var longer = List<Sweep>(), seen = Set<List<Size>>()
    for current in best {
      stuck = current.unfinished_stream(plant) else return current.bent
      for (stream, exchanger) in current.waiting_ring(plant, stuck) {
        var next = current
        next.bent.push(exchanger)
        next.passed[stream] += 1
        next.advance(plant, none_bent, [stream])
        if seen.add(next.passed) { longer.push(next) }
      }
    }

    longer.sort_by_int(each => -each.straight_count)
    longer.truncate(sweeps_kept)
    best = longer
  }
}

// Says for each exchanger whether its link bends. None of those that do could be straightened.
pub fn choose(plant: Plant) -> List<Bool> {
  claim result.size == plant.exchangers.size

  bent = search(plant)
  var may_bend = List.filled(plant.exchangers.size, false)
  for exchanger in bent { may_bend[exchanger] = true }

  // In a large plant, a later bend can make an earlier one needless.
  for exchanger in bent {
    may_bend[exchanger] = false
    may_bend[exchanger] = Sweep(plant, may_bend).unfinished_stream(plant) is not none
  }

  may_bend
}

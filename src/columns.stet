// Packs exchangers into columns, which are numbered from the left.
part columns_proof

import ./bends
import ./jam { has_jam, is_cut, is_held, is_jam, is_stuck, move_is_progress, progress }
import ./plant { Exchanger, Plant, Side }
import ./sweep { next_end, rank }

// The columns of an exchanger's two ends.
pub data Link { hot: Size, cold: Size }

pub fn Link.column(self, side: Side) -> Size {
  if side is :hot { @hot } else { @cold }
}

pub fn Link.is_bent(self) -> Bool { @hot != @cold }

// A hot stream meets its exchangers from left to right, and a cold one from right to left.
pub spec fn keeps_order(plant: Plant, links: [Link]) -> Bool {
  links.size == plant.exchangers.size and every stream in plant.streams {
    every position in 1..stream.exchangers.size {
      earlier = links[stream.exchangers[position - 1]]
      later = links[stream.exchangers[position]]
      if stream.side is :hot { earlier.hot < later.hot } else { earlier.cold > later.cold }
    }
  }
}

// The orders are kept, and every link is straight unless it may bend.
spec fn fits(plant: Plant, may_bend: [Bool], links: [Link]) -> Bool {
  keeps_order(plant, links)
    and may_bend.size == links.size
    and every id, link in links { may_bend[id] or link.hot == link.cold }
}

spec fn bends_in(links: [Link]) -> [Bool] { links.map(link => link.hot != link.cold) }

spec fn is_never_right_of(links: [Link], other: [Link]) -> Bool {
  every id, link in links { link.hot <= other[id].hot and link.cold <= other[id].cold }
}

// `placed` has the columns of each stream's ends so far, from the left.
fn is_ready(plant: Plant, may_bend: [Bool], placed: [List<Size>], stream: Size) -> Bool {
  end = next_end(plant, stream, placed[stream].size) else return false
  may_bend[end.exchanger] or placed[end.other_stream].size == end.other_rank
}

fn add_column(edit placed: List<List<Size>>, ready: [Bool], column: Size) {
  require ready.size == placed.size
  claim placed.size == ready.size and every stream, row in placed {
    row == if ready[stream] { (old placed)[stream] + [column] } else { (old placed)[stream] }
  }

  for stream, edit row in placed {
    if ready[stream] { row.push(column) }
  }
}

spec fn rises_below(row: [Size], limit: Int) -> Bool {
  (every at in 0..row.size { row[at] < limit })
    and every at in 1..row.size { row[at - 1] < row[at] }
}

// Either both of the exchanger's ends are placed, in one column, or neither is.
spec fn is_level(plant: Plant, placed: [List<Size>], exchanger: Exchanger) -> Bool {
  placed[exchanger.hot.stream].get(rank(plant, exchanger.hot))
    == placed[exchanger.cold.stream].get(rank(plant, exchanger.cold))
}

spec fn cut_of(placed: [List<Size>]) -> [Size] { placed.map(row => row.size) }

// Puts each end as far to the left as its streams' orders allow. Returns none if they conflict, so
// that more links would have to bend.
fn pack(plant: Plant, may_bend: [Bool]) -> List<Link>? {
  require may_bend.size == plant.exchangers.size
  claim never panics
  claim terminates
  claim if result is some(links) { fits(plant, may_bend, links) }
  claim if result is none { has_jam(plant, may_bend) }
  claim if result is some(links) {
    every other: List<Link> {
      if fits(plant, may_bend, other) { is_never_right_of(links, other) }
    }
  }

  var placed = List.filled(plant.streams.size, List<Size>()), column: Size = 0
  loop {
    invariant placed.size == plant.streams.size
    invariant every index, row in placed {
      row.size <= plant.streams[index].exchangers.size and rises_below(row, column)
    }

    invariant every id, exchanger in plant.exchangers {
      may_bend[id] or is_level(plant, placed, exchanger)
    }

    invariant every other: List<Link> {
      if fits(plant, may_bend, other) { keeps_left_of(plant, placed, column, other) }
    }

    invariant column <= progress(plant, cut_of(placed))
    decreases 2 * plant.exchangers.size - column

    ready = List.filled_by(placed.size, stream => is_ready(plant, may_bend, placed, stream))
    if not ready.has(true) { break }
    spec before = cut_of(placed)
    proof all_wait_for_the_left(plant, may_bend, before)
    add_column(edit placed, ready, column)
    proof move_is_progress(plant, before, cut_of(placed), ready.find(true) else never)
    column += 1
  }

  for index, stream in plant.streams {
    if placed[index].size < stream.exchangers.size {
      prove is_jam(plant, may_bend, cut_of(placed))
      return none
    }
  }

  plant.exchangers.map(exchanger => Link {
    hot: placed[exchanger.hot.stream][rank(plant, exchanger.hot)],
    cold: placed[exchanger.cold.stream][rank(plant, exchanger.cold)],
  })
}

// The columns of each of the plant's exchangers.
pub fn arrange(plant: Plant) -> List<Link> {
  claim never panics
  claim terminates
  claim keeps_order(plant, result)

  // No bent link could be straightened, however the ends were moved, without bending another.
  claim every other: List<Link> {
    if fits(plant, bends_in(result), other) { bends_in(other) == bends_in(result) }
  }

  // With those bends, no end could be further left.
  claim every other: List<Link> {
    if fits(plant, bends_in(result), other) { is_never_right_of(result, other) }
  }

  // If the orders can be kept with no bend at all, no link is bent.
  claim every other: List<Link> {
    if keeps_order(plant, other) and other.all(link => link.hot == link.cold) {
      result.all(link => not link.is_bent())
    }
  }

  prove every other: List<Link> {
    if keeps_order(plant, other) { not has_jam(plant, bends_in(other)) }
  } by {
    fitting_has_no_jam(plant, bends_in(other), other)
  }

  pack(plant, bends.choose(plant)) else never
}

// What it means for the streams' orders to conflict. Only proofs use this module.
//
// A cut says how many exchangers are behind a sweep on each stream. A jam is a cut that no sweep
// can get past, since every unfinished stream waits at a straight link for another stream to catch
// up.
import ./plant { Exchanger, Plant }
import ./sweep { next_end, rank }

pub spec fn is_cut(plant: Plant, cut: [Size]) -> Bool {
  cut.size == plant.streams.size
    and every index, stream in plant.streams { cut[index] <= stream.exchangers.size }
}

pub spec fn is_behind(cut: [Size], other: [Size]) -> Bool {
  cut.size == other.size and every stream in 0..cut.size { cut[stream] <= other[stream] }
}

// The stream is finished, or is waiting for another.
pub spec fn is_held(plant: Plant, may_bend: [Bool], cut: [Size], stream: Size) -> Bool {
  end = next_end(plant, stream, cut[stream]) else return true
  not may_bend[end.exchanger] and cut[end.other_stream] < end.other_rank
}

pub spec fn is_stuck(plant: Plant, may_bend: [Bool], cut: [Size]) -> Bool {
  may_bend.size == plant.exchangers.size
    and is_cut(plant, cut)
    and every stream in 0..cut.size { is_held(plant, may_bend, cut, stream) }
}

pub spec fn is_jam(plant: Plant, may_bend: [Bool], cut: [Size]) -> Bool {
  is_stuck(plant, may_bend, cut)
    and any index, stream in plant.streams { cut[index] < stream.exchangers.size }
}

pub spec fn has_jam(plant: Plant, may_bend: [Bool]) -> Bool {
  any cut: List<Size> { is_jam(plant, may_bend, cut) }
}

// Whether the exchanger is the next one on either of its streams.
pub spec fn is_next(plant: Plant, cut: [Size], id: Int) -> Bool {
  exchanger = plant.exchangers[id]
  cut[exchanger.hot.stream] == rank(plant, exchanger.hot)
    or cut[exchanger.cold.stream] == rank(plant, exchanger.cold)
}

spec fn ends_passed(plant: Plant, cut: [Size], exchanger: Exchanger) -> Int {
  Int(cut[exchanger.hot.stream] > rank(plant, exchanger.hot))
    + Int(cut[exchanger.cold.stream] > rank(plant, exchanger.cold))
}

// How many ends are behind a cut. Every move adds to it, so it bounds each loop and each counter.
pub spec fn progress(plant: Plant, cut: [Size]) -> Int {
  opaque

  require cut.size == plant.streams.size
  claim 0 <= result <= 2 * plant.exchangers.size

  plant.exchangers.sum(exchanger => ends_passed(plant, cut, exchanger))
}

pub proof fn move_is_progress(plant: Plant, before: [Size], after: [Size], stream: Size) {
  require is_cut(plant, after), is_behind(before, after)
  require stream < after.size, before[stream] < after[stream]
  claim progress(plant, before) < progress(plant, after)

  end = next_end(plant, stream, before[stream]) else never
  moved = plant.exchangers[end.exchanger]
  prove ends_passed(plant, before, moved) < ends_passed(plant, after, moved)
  sum_without(plant.exchangers, end.exchanger, each => ends_passed(plant, before, each))
  sum_without(plant.exchangers, end.exchanger, each => ends_passed(plant, after, each))
  sum_le(
    plant.exchangers.without(end.exchanger),
    each => ends_passed(plant, before, each),
    each => ends_passed(plant, after, each),
  )
}

// The exchanger's link can't be straight, unless one bends that `may_bend` doesn't allow to.
pub spec fn has_to_bend(plant: Plant, may_bend: [Bool], id: Int) -> Bool {
  every fewer: List<Bool> {
    if is_within(fewer, may_bend) and not fewer[id] { has_jam(plant, fewer) }
  }
}

pub spec fn is_within(fewer: [Bool], may_bend: [Bool]) -> Bool {
  fewer.size == may_bend.size and every id in 0..fewer.size { may_bend[id] or not fewer[id] }
}

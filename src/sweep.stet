// The streams as a sweep across the diagram meets them, from left to right. That's a hot stream's
// own order, and the reverse of a cold stream's.
import ./plant { Plant, Stop }

// How many exchangers are to the left of this stop on its stream.
pub fn rank(plant: Plant, stop: Stop) -> Int {
  require stop.stream < plant.streams.size
  claim never panics

  stream = plant.streams[stop.stream]
  if stream.side is :hot { stop.position } else { stream.exchangers.size - 1 - stop.position }
}

// An exchanger on one stream, and where its other end is.
pub data End { exchanger: Size, other_stream: Size, other_rank: Int }

// The end that has `passed` others to its left, or none if the stream has no more.
pub fn next_end(plant: Plant, index: Size, passed: Size) -> End? {
  require index < plant.streams.size
  claim never panics

  stream = plant.streams[index]
  count = stream.exchangers.size
  if passed >= count { return none }

  exchanger = stream.exchangers[if stream.side is :hot { passed } else { count - 1 - passed }]
  other = plant.exchangers[exchanger].stop(stream.side.opposite)
  End { exchanger, other_stream: other.stream, other_rank: rank(plant, other) }
}

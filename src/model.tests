// A slow, plain model of the rule for columns, which shares no code with the real one.
import ./plant { Plant }

// Starts every end in column 0, and pushes ends to the right until all the orders hold and all the
// straight links are level. If that goes on for longer than any layout could need, there's none.
// The result has the hot and the cold column of each exchanger.
pub fn leftmost_columns(plant: Plant, may_bend: [Bool]) -> List<(Int, Int)>? {
  var hot = List.filled(may_bend.size, 0), cold = copy hot
  for _ in 0..=2 * may_bend.size {
    before = (hot, cold)
    for stream in plant.streams {
      for position in 1..stream.exchangers.size {
        earlier = stream.exchangers[position - 1]
        later = stream.exchangers[position]
        match stream.side {
          :hot => hot[later] = max(hot[later], hot[earlier] + 1)
          :cold => cold[earlier] = max(cold[earlier], cold[later] + 1)
        }
      }
    }

    for id, is_free in may_bend {
      if is_free { continue }
      hot[id] = max(hot[id], cold[id])
      cold[id] = hot[id]
    }

    if (hot, cold) == before { return List.filled_by(hot.size, id => (hot[id], cold[id])) }
  }

  none
}

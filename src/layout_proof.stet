// What stays true as a layout is filled in, as the proofs in layout.stet put it.
part of layout

spec fn has_lane(lanes: [List<Lane>], column: Size, id: Int) -> Bool {
  column < lanes.size and any lane in lanes[column] { lane.exchanger == id }
}

// Each end of the first `count` links has a lane in its column, and a lane has just its column's
// ends.
spec fn are_lanes_of(lanes: [List<Lane>], links: [Link], count: Int) -> Bool {
  (every id in 0..count {
    has_lane(lanes, links[id].hot, id) and has_lane(lanes, links[id].cold, id)
  })
    and every at, column in lanes {
      every lane in column {
        lane.exchanger < links.size
          and lane.has_hot_end == (links[lane.exchanger].hot == at)
          and lane.has_cold_end == (links[lane.exchanger].cold == at)
      }
    }
}

// `x` is the middle of the exchanger's own lane, in a column that starts at `left`.
spec fn is_in_lane(x: Int, id: Int, column: [Lane], left: Int) -> Bool {
  any index, lane in column {
    lane.exchanger == id and x == left + index * lane_width + lane_width / 2
  }
}

// Every end in the columns so far is in its lane.
spec fn are_placed(routes: [Route], links: [Link], lanes: [List<Lane>], columns: [Span]) -> Bool {
  routes.size == links.size and every id, route in routes {
    Link { hot, cold } = links[id]
    route.bend_y is none
      and (hot != cold or route.hot_x == route.cold_x)
      and (hot >= columns.size or is_in_lane(route.hot_x, id, lanes[hot], columns[hot].left))
      and (cold >= columns.size or is_in_lane(route.cold_x, id, lanes[cold], columns[cold].left))
  }
}

spec fn keep_their_ends(routes: [Route], before: [Route]) -> Bool {
  routes.size == before.size and every id, route in routes {
    route.hot_x == before[id].hot_x and route.cold_x == before[id].cold_x
  }
}

// Of the first `count` streams, those of one side have been stacked below what was there before.
spec fn only_moves_side(
  plant: Plant,
  side: Side,
  count: Int,
  before: Layout,
  after: Layout,
) -> Bool {
  ys = after.stream_ys
  ys.size == plant.streams.size
    and before.stream_ys.size == ys.size
    and before.bottom <= after.bottom
    and every index, stream in plant.streams {
      if stream.side == side and index < count {
        before.bottom + above_stream <= ys[index] <= after.bottom - below_hot
          and every earlier in 0..index {
            plant.streams[earlier].side != side
              or ys[earlier] + above_stream + below_hot <= ys[index]
          }
      } else {
        ys[index] == before.stream_ys[index]
      }
    }
}

// Each run is a bent link's, and each bent link of the first `count` has one.
spec fn are_runs_of(runs: [(Int, Int, Size)], routes: [Route], count: Int) -> Bool {
  (every (left, right, id) in runs {
    id < routes.size
      and left < right
      and left == min(routes[id].hot_x, routes[id].cold_x)
      and right == max(routes[id].hot_x, routes[id].cold_x)
  })
    and every id in 0..count {
      routes[id].hot_x == routes[id].cold_x or any run in runs { run.2 == id }
    }
}

// If the link has been given a track, it doesn't reach past that track's end.
spec fn is_on_track(route: Route, track_ends: [Int], top: Int) -> Bool {
  y = route.bend_y else return true
  track = (y - top) / track_spacing
  route.hot_x != route.cold_x
    and 0 <= track < track_ends.size
    and y == top + track * track_spacing + track_spacing / 2
    and max(route.hot_x, route.cold_x) <= track_ends[track]
}

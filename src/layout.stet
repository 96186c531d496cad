// Turns columns into positions in pixels.
//
// Hot streams lie above cold ones, and bent links run sideways in the space between. A column has a
// lane for each of its links, and the gutters between columns are left clear for temperatures.
part layout_proof

import ./columns { Link, keeps_order }
import ./plant { Plant, Side, Stream }

pub const margin = 28  // The room around the edges of the page.
pub const end_radius = 10
const lane_width = 34
const track_spacing = 14
pub const padding = 14

// The room above and below a stream's line. Exchangers are labeled below their cold ends.
const above_stream = 32
const below_hot = 26
const below_cold = 66

pub data Span { left: Int, right: Int }

pub fn Span.middle(self) -> Int { (@left + @right) / 2 }

// A bent link goes down at `hot_x`, sideways at `bend_y`, and down again at `cold_x`.
pub data Route { hot_x: Int = 0, cold_x: Int = 0, bend_y: Int? = none }

// Where the grid starts, and how wide its texts are. There's a label for each exchanger, which
// starts at the left edge of its cold end.
pub data Room { left: Int, top: Int, temperature_width: Size, label_widths: List<Int> }

// Gutter n is to the left of column n, and one more follows the last column.
pub data Layout {
  stream_ys: List<Int>,
  routes: List<Route>,
  columns: List<Span>,
  gutters: List<Span>,
  bottom: Int,
}

// Along each line, a hot stream's exchangers go from left to right, and a cold one's the other way.
pub spec fn draws_in_order(plant: Plant, routes: [Route]) -> Bool {
  routes.size == plant.exchangers.size and every stream in plant.streams {
    every position in 1..stream.exchangers.size {
      earlier = routes[stream.exchangers[position - 1]]
      later = routes[stream.exchangers[position]]
      if stream.side is :hot { earlier.hot_x < later.hot_x } else { earlier.cold_x > later.cold_x }
    }
  }
}

// Gutters and columns take turns from left to right, and each gutter has room for a temperature.
pub spec fn take_turns(gutters: [Span], columns: [Span], width: Int) -> Bool {
  gutters.size == columns.size + 1
    and (every gutter in gutters { gutter.left + width <= gutter.right })
    and every at, column in columns {
      (every before in 0..=at { gutters[before].right <= column.left })
        and (every after in at + 1..columns.size { column.right <= columns[after].left })
        and every after in at + 1..gutters.size { column.right <= gutters[after].left }
    }
}

// The whole circle of an end at `x` is inside this column.
pub spec fn is_inside(x: Int, columns: [Span], column: Size) -> Bool {
  column < columns.size
    and columns[column].left + end_radius < x < columns[column].right - end_radius
}

pub spec fn are_in_columns(layout: Layout, links: [Link]) -> Bool {
  layout.routes.size == links.size and every id, route in layout.routes {
    is_inside(route.hot_x, layout.columns, links[id].hot)
      and is_inside(route.cold_x, layout.columns, links[id].cold)
  }
}

// Two circles of radius 10 don't touch, nor does either touch the other's link.
spec fn are_apart(x: Int, other_x: Int) -> Bool { x - other_x > 24 or other_x - x > 24 }

spec fn stand_apart(a: Route, b: Route) -> Bool {
  are_apart(a.hot_x, b.hot_x)
    and are_apart(a.hot_x, b.cold_x)
    and are_apart(a.cold_x, b.hot_x)
    and are_apart(a.cold_x, b.cold_x)
}

// If both links run sideways, they do so at different heights or over different stretches.
spec fn bend_apart(a: Route, b: Route) -> Bool {
  (some(a_y), some(b_y)) = (a.bend_y, b.bend_y) else return true
  (a_y - b_y).abs() > 12
    or max(a.hot_x, a.cold_x) < min(b.hot_x, b.cold_x)
    or max(b.hot_x, b.cold_x) < min(a.hot_x, a.cold_x)
}

// Hot streams are above cold ones, and each group is in the order listed. No two lines are close.
spec fn are_stacked(plant: Plant, ys: [Int]) -> Bool {
  ys.size == plant.streams.size and every i, a in plant.streams {
    every j, b in plant.streams {
      is_above = if a.side == b.side { i < j } else { a.side is :hot }
      if is_above { ys[i] + 50 < ys[j] }
    }
  }
}

// A straight link, or one half of a bent one.
data Lane { exchanger: Size, has_hot_end: Bool, has_cold_end: Bool }

// In each column, the link that reaches furthest down comes first. That way no link passes through
// a label, since those extend to the right.
fn lanes_by_column(plant: Plant, links: [Link]) -> List<List<Lane>> {
  claim are_lanes_of(result, links, links.size)

  var lanes = List<List<Lane>>()
  for exchanger, link in links {
    invariant are_lanes_of(lanes, links, exchanger)

    lanes.grow_to(max(link.hot, link.cold) + 1, [])
    lanes[link.cold].push(Lane { exchanger, has_hot_end: not link.is_bent(), has_cold_end: true })
    if link.is_bent() {
      lanes[link.hot].push(Lane { exchanger, has_hot_end: true, has_cold_end: false })
    }
  }

  for edit column in lanes {
    invariant are_lanes_of(lanes, links, links.size)

    column.sort_by(lane => (not lane.has_cold_end, -plant.exchangers[lane.exchanger].cold.stream))
  }

  lanes
}

fn Layout.place_columns(edit self, plant: Plant, links: [Link], room: Room) {
  proved require @columns.is_empty() and @gutters.is_empty()
  proved require @routes.size == links.size and every route in @routes { route == Route {} }
  claim take_turns(@gutters, @columns, room.temperature_width) and are_in_columns(self, links)
  claim every id, route in @routes {
    route.bend_y is none and (route.hot_x != route.cold_x) == links[id].is_bent()
  }

  claim every id, route in @routes {
    every other in 0..id { stand_apart(route, @routes[other]) }
  }

  claim @stream_ys == old @stream_ys and @bottom == old @bottom

  lanes = lanes_by_column(plant, links)
  gutter_width = room.temperature_width + 2 * padding
  var left = room.left + gutter_width
  @gutters.push(Span { left: room.left, right: left })
  for done, column in lanes {
    invariant @columns.size == done and take_turns(@gutters, @columns, room.temperature_width)
    invariant (every gutter in @gutters { gutter.right <= left })
      and every each in @columns { each.right <= left }
    invariant every at, each in @columns { each.right == each.left + lanes[at].size * lane_width }
    invariant are_placed(@routes, links, lanes, @columns)

    right = left + column.size * lane_width
    var next_left = right + gutter_width
    for index, lane in column {
      invariant next_left >= right + gutter_width
      invariant are_placed(@routes, links, lanes, @columns)
      invariant every each in column[..index] {
        route = @routes[each.exchanger]
        (not each.has_hot_end or is_in_lane(route.hot_x, each.exchanger, column, left))
          and (not each.has_cold_end or is_in_lane(route.cold_x, each.exchanger, column, left))
      }

      x = left + index * lane_width + lane_width / 2
      if lane.has_hot_end { @routes[lane.exchanger].hot_x = x }
      if lane.has_cold_end {
        @routes[lane.exchanger].cold_x = x
        next_left = max(next_left, x - end_radius + room.label_widths[lane.exchanger] + padding)
      }
    }

    @columns.push(Span { left, right })
    @gutters.push(Span { left: right, right: next_left })
    left = next_left
  }
}

fn Layout.place_streams(edit self, plant: Plant, side: Side) {
  proved require @stream_ys.size == plant.streams.size
  claim only_moves_side(plant, side, plant.streams.size, old self, self)

  for index, stream in plant.streams {
    // Each stream of this side goes below the ones before it.
    invariant only_moves_side(plant, side, index, old self, self)

    if stream.side != side { continue }
    @stream_ys[index] = @bottom + above_stream
    @bottom += above_stream + if side is :hot { below_hot } else { below_cold }
  }
}

// Gives each bent link a level track. Links whose sideways runs don't overlap share one.
fn Layout.place_bends(edit self) {
  proved require every route in @routes { route.bend_y is none }
  claim keep_their_ends(@routes, old @routes) and @bottom > old @bottom
  claim every route in @routes {
    if route.bend_y is some(y) {
      route.hot_x != route.cold_x and old @bottom < y < @bottom
    } else {
      route.hot_x == route.cold_x
    }
  }

  claim every id, route in @routes {
    every other in 0..id { bend_apart(route, @routes[other]) }
  }

  var runs = List<(Int, Int, Size)>()
  for exchanger, route in @routes {
    invariant are_runs_of(runs, @routes, exchanger)

    if route.hot_x == route.cold_x { continue }
    runs.push((min(route.hot_x, route.cold_x), max(route.hot_x, route.cold_x), exchanger))
  }

  var track_ends = List<Int>()
  runs.sort()
  for done, (left, right, exchanger) in runs {
    invariant every run in runs[..done] { @routes[run.2].bend_y is not none }
    invariant every route in @routes { is_on_track(route, track_ends, @bottom) }

    // A run only joins a track that ends to its left, so it's clear of the runs already there.
    invariant every id, route in @routes {
      every other in 0..id { bend_apart(route, @routes[other]) }
    }

    track = track_ends.find_where(end => end < left) else track_ends.size
    track_ends.grow_to(track + 1, right)
    track_ends[track] = right
    @routes[exchanger].bend_y = @bottom + track * track_spacing + track_spacing / 2
  }

  @bottom += max(track_ends.size, 1) * track_spacing
}

pub fn Layout.new(plant: Plant, links: [Link], room: Room) -> Layout {
  proved require keeps_order(plant, links)
  claim draws_in_order(plant, result.routes)
  claim take_turns(result.gutters, result.columns, room.temperature_width)
    and are_in_columns(result, links)

  // A link is vertical just when its ends are in one column.
  claim every id, route in result.routes { (route.hot_x != route.cold_x) == links[id].is_bent() }

  // No link runs down along another, or through another's end.
  claim every id, route in result.routes {
    every other in 0..id { stand_apart(route, result.routes[other]) }
  }

  // A link runs sideways just when it has to, between the two groups of streams and along no other.
  claim are_stacked(plant, result.stream_ys)
  claim every id, route in result.routes {
    (route.bend_y is not none) == links[id].is_bent()
      and every other in 0..id { bend_apart(route, result.routes[other]) }
  }

  claim every y in result.routes.filter_map(route => route.bend_y) {
    every index, stream in plant.streams {
      if stream.side is :hot {
        result.stream_ys[index] + 20 < y
      } else {
        y + 20 < result.stream_ys[index]
      }
    }
  }

  var layout = Layout {
    stream_ys: List.filled(plant.streams.size, 0),
    routes: List.filled(links.size, Route {}),
    columns: [],
    gutters: [],
    bottom: room.top,
  }

  layout.place_columns(plant, links, room)
  layout.place_streams(plant, :hot)
  layout.place_bends()
  layout.place_streams(plant, :cold)
  layout
}

// Says that `x` is past the stream's first `count` exchangers, and short of the next one.
spec fn is_between(stream: Stream, routes: [Route], count: Int, x: Int) -> Bool {
  0 <= count <= stream.exchangers.size
    and (count == 0 or downstream(stream, routes, count - 1, x) > end_radius)
    and (count == stream.exchangers.size or downstream(stream, routes, count, x) < -end_radius)
}

// How far a stream flows from its exchanger at `position` to reach `x`.
spec fn downstream(stream: Stream, routes: [Route], position: Int, x: Int) -> Int {
  route = routes[stream.exchangers[position]]
  if stream.side is :hot { x - route.hot_x } else { route.cold_x - x }
}

// Gives the x of each temperature, with the number of exchangers before it. The first and last go
// at the ends of the line, and each other one goes in the gutter that's midway between its
// exchangers.
pub fn temperature_spots(
  plant: Plant,
  index: Size,
  links: [Link],
  grid: Layout,
) -> List<(Int, Int)> {
  proved require index < plant.streams.size and keeps_order(plant, links)
  proved require take_turns(grid.gutters, grid.columns, 0) and are_in_columns(grid, links)
  claim every (count, x) in result { is_between(plant.streams[index], grid.routes, count, x) }

  // No temperature is left out.
  claim every count in 0..=plant.streams[index].exchangers.size {
    count < result.size and result[count].0 == count
  }

  stream = plant.streams[index]
  last_gutter = grid.gutters.size - 1
  (inlet, outlet) = if stream.side is :hot { (0, last_gutter) } else { (last_gutter, 0) }
  var spots: List<(Int, Int)> = [(0, grid.gutters[inlet].middle())]
  for position in 1..stream.exchangers.size {
    before = links[stream.exchangers[position - 1]].column(stream.side)
    after = links[stream.exchangers[position]].column(stream.side)
    spots.push((position, grid.gutters[(before + after + 1) / 2].middle()))
  }

  if outlet != inlet {
    spots.push((stream.exchangers.size, grid.gutters[outlet].middle()))
  }

  spots
}

// A stream's heater or cooler is just beyond its last temperature's gutter.
pub fn utility_x(side: Side, grid: Layout) -> Int {
  proved require take_turns(grid.gutters, grid.columns, 0)

  // Its whole circle is downstream of every column, and so of every exchanger.
  claim every column in grid.columns {
    if side is :hot {
      column.right <= result - end_radius
    } else {
      result + end_radius <= column.left
    }
  }

  match side {
    :hot => grid.gutters[grid.gutters.size - 1].right + end_radius
    :cold => grid.gutters[0].left - end_radius
  }
}

// Turns columns into positions in pixels.
//
// Hot streams lie above cold ones, and bent links run sideways in the space between. A column has a
// lane for each of its links, and the gutters between columns are left clear for temperatures.
import ./columns { Link }
import ./plant { Plant, Side }

pub const end_radius = 10
const lane_width = 34
const track_spacing = 14
const padding = 14

// The room above and below a stream's line. Exchangers are labeled below their cold ends.
const above_stream = 32
const below_hot = 26
const below_cold = 66

pub data Span { left: Int, right: Int }

pub fn Span.middle(self) -> Int { (@left + @right) / 2 }

// A bent link goes down at `hot_x`, sideways at `bend_y`, and down again at `cold_x`.
pub data Route { hot_x: Int = 0, cold_x: Int = 0, bend_y: Int? = none }

// Where the grid starts, and how wide its texts are. There's a label for each exchanger, which
// starts at the left edge of its cold end.
pub data Room { left: Int, top: Int, temperature_width: Int, label_widths: List<Int> }

// Gutter n is to the left of column n, and one more follows the last column.
pub data Layout {
  stream_ys: List<Int>,
  routes: List<Route>,
  columns: List<Span>,
  gutters: List<Span>,
  bottom: Int,
}

// A straight link, or one half of a bent one.
data Lane { exchanger: Size, has_hot_end: Bool, has_cold_end: Bool }

// In each column, the link that reaches furthest down comes first. That way no link passes through
// a label, since those extend to the right.
fn lanes_by_column(plant: Plant, links: [Link]) -> List<List<Lane>> {
  var lanes = List<List<Lane>>()
  for exchanger, link in links {
    lanes.grow_to(max(link.hot, link.cold) + 1, [])
    lanes[link.cold].push(Lane { exchanger, has_hot_end: not link.is_bent(), has_cold_end: true })
    if link.is_bent() {
      lanes[link.hot].push(Lane { exchanger, has_hot_end: true, has_cold_end: false })
    }
  }

  for edit column in lanes {
    column.sort_by(lane => (not lane.has_cold_end, -plant.exchangers[lane.exchanger].cold.stream))
  }

  lanes
}

fn Layout.place_columns(edit self, lanes: [List<Lane>], room: Room) {
  gutter_width = room.temperature_width + 2 * padding
  var left = room.left + gutter_width
  @gutters.push(Span { left: room.left, right: left })
  for column in lanes {
    right = left + column.size * lane_width
    var next_left = right + gutter_width
    for index, lane in column {
      x = left + index * lane_width + lane_width / 2
      if lane.has_hot_end { @routes[lane.exchanger].hot_x = x }
      if lane.has_cold_end {
        @routes[lane.exchanger].cold_x = x
        next_left = max(next_left, x - end_radius + room.label_widths[lane.exchanger] + padding)
      }
    }

    @columns.push(Span { left, right })
    @gutters.push(Span { left: right, right: next_left })
    left = next_left
  }
}

fn Layout.place_streams(edit self, plant: Plant, side: Side) {
  for index, stream in plant.streams {
    if stream.side != side { continue }
    @stream_ys[index] = @bottom + above_stream
    @bottom += above_stream + if side is :hot { below_hot } else { below_cold }
  }
}

// Gives each bent link a level track. Links whose sideways runs don't overlap share one.
fn Layout.place_bends(edit self) {
  var runs = List<(Int, Int, Size)>()
  for exchanger, route in @routes {
    if route.hot_x == route.cold_x { continue }
    runs.push((min(route.hot_x, route.cold_x), max(route.hot_x, route.cold_x), exchanger))
  }

  var track_ends = List<Int>()
  for (left, right, exchanger) in runs.sorted() {
    track = track_ends.find_where(end => end < left) else track_ends.size
    track_ends.grow_to(track + 1, right)
    track_ends[track] = right
    @routes[exchanger].bend_y = @bottom + track * track_spacing + track_spacing / 2
  }

  @bottom += max(track_ends.size, 1) * track_spacing
}

pub fn Layout.new(plant: Plant, links: [Link], room: Room) -> Layout {
  var layout = Layout {
    stream_ys: List.filled(plant.streams.size, 0),
    routes: List.filled(links.size, Route {}),
    columns: [],
    gutters: [],
    bottom: room.top,
  }

  layout.place_columns(lanes_by_column(plant, links), room)
  layout.place_streams(plant, :hot)
  layout.place_bends()
  layout.place_streams(plant, :cold)
  layout
}

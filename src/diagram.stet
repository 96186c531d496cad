// Draws the grid diagram.
import markup
import ./columns { Link, keeps_order }
import ./fraction { Fraction }
import ./heading { Heading }
import ./layout {
  Layout, Room, Route, are_in_columns, draws_in_order, end_radius, margin, padding, take_turns,
}
import ./plant { Plant, Side, Stream, number_text }
import ./plant_file { PlantFile, Units }
import ./svg { Anchor, Label, Tone, widest }
import ./thermal { Balance, Gap }
import ./utility

const arrow_length = 14
const line_height = 15
const corner_radius = 6

table side_tone(side: Side) -> Tone {
  :hot  => :hot
  :cold => :cold
}

fn gap_tone(gap: Gap) -> Tone {
  if gap.is_flagged { :flagged } else { :plain }
}

// The texts that go with a stream. Its temperatures are in the order that it reaches them.
data StreamLabels { name: Label, per_degree: Label, temperatures: List<Label> }

fn stream_labels(file: PlantFile, balance: Balance, index: Size) -> StreamLabels {
  stream = file.plant.streams[index]
  Units { temperature: degrees, heat } = file.units
  tone = side_tone(stream.side)
  StreamLabels {
    name: Label { content: stream.name, font: :name, tone },
    per_degree: Label {
      content: "{number_text(stream.per_degree)} {heat}/{degrees}",
      font: :note,
      tone: :muted,
    },
    temperatures: balance.temperatures[index].map(temperature => {
      Label { content: "{temperature.text()} {degrees}", font: :temperature, tone }
    }),
  }
}

// The stream's line and its arrowhead.
fn stream_line(stream: Stream, left: Int, right: Int, y: Int) -> Html {
  (start, tip, back) = match stream.side {
    :hot => (left, right, right - arrow_length)
    :cold => (right, left, left + arrow_length)
  }

  """
    <line class="stream {stream.side.name}" x1="{start}" y1="{y}" x2="{back}" y2="{y}"/>
    <polygon class="arrow {stream.side.name}" points="{tip},{y} {back},{y - 6} {back},{y + 6}"/>

    """
}

// The lines of text below an exchanger's cold end.
fn exchanger_labels(file: PlantFile, balance: Balance, id: Size) -> List<Label> {
  exchanger = file.plant.exchangers[id]
  gap = balance.gaps[id]
  [
    Label { content: exchanger.name, font: :name, tone: gap_tone(gap) },
    Label { content: "{number_text(exchanger.heat)} {file.units.heat}", font: :note },
    Label {
      content: gap.description(file.units.temperature),
      font: :note,
      tone: if gap.is_flagged { :flagged } else { :muted },
    },
  ]
}

fn link_path(route: Route, hot_y: Int, cold_y: Int) -> Text {
  Route { hot_x, cold_x, bend_y } = route
  y = bend_y else return "M {hot_x} {hot_y} V {cold_y}"

  // Round corners tell a turn from a place where two links cross.
  turn = (cold_x - hot_x).sign() * corner_radius
  "M {hot_x} {hot_y} V {y - corner_radius} Q {hot_x} {y} {hot_x + turn} {y} "
    + "H {cold_x - turn} Q {cold_x} {y} {cold_x} {y + corner_radius} V {cold_y}"
}

// A flagged end holds an exclamation mark, so that the flag doesn't depend on color.
fn link_end(x: Int, y: Int, gap: Gap) -> Html {
  mark: Html = if gap.is_flagged {
    "<path class=\"mark\" d=\"M {x} {y - 5} v 6 m 0 4 v 0\"/>\n"
  } else {
    ""
  }

  """
    <circle class="end {gap_tone(gap).name}" cx="{x}" cy="{y}" r="{end_radius}"/>
    {mark}
    """
}

fn exchanger_group(file: PlantFile, grid: Layout, id: Size, gap: Gap, labels: [Label]) -> Html {
  proved require draws_in_order(file.plant, grid.routes)

  exchanger = file.plant.exchangers[id]
  route = grid.routes[id]
  hot_y = grid.stream_ys[exchanger.hot.stream]
  cold_y = grid.stream_ys[exchanger.cold.stream]
  texts = List.filled_by(labels.size, line => {
    labels[line].at(route.cold_x - end_radius, cold_y + end_radius + (line + 1) * line_height)
  })

  """
    <g class="exchanger">
    <title>{exchanger.name}</title>
    <path class="link {gap_tone(gap).name}" d="{link_path(route, hot_y, cold_y)}"/>
    {link_end(route.hot_x, hot_y, gap)}{link_end(route.cold_x, cold_y, gap)}{texts}</g>

    """
}

// The texts of a heater or a cooler. `tone` is the color of its circle.
data UtilityLabels { side: Side, tone: Tone, letter: Label, duty: Label, target: Label }

data UtilityTones { circle: Tone, letter: Tone, duty: Tone }

table utility_tones(kind: utility.Kind, is_past_target: Bool) -> UtilityTones {
  _       | true  => UtilityTones { circle: :flagged, letter: :plain, duty: :flagged }
  :heater | false => UtilityTones { circle: :hot, letter: :hot, duty: :plain }
  :cooler | false => UtilityTones { circle: :cold, letter: :cold, duty: :plain }
}

fn utility_labels(file: PlantFile, index: Size) -> UtilityLabels? {
  stream = file.plant.streams[index]
  needed = try utility.needed_by(file.plant, index)
  tones = utility_tones(needed.kind, needed.is_past_target)
  letter = if needed.kind is :heater { "H" } else { "C" }
  duty = "{needed.duty_text(file.units.heat)}{needed.remark()}"
  target = "{Fraction.of(try stream.target).text()} {file.units.temperature}"
  UtilityLabels {
    side: stream.side,
    tone: tones.circle,
    letter: Label { content: letter, font: :name, tone: tones.letter },
    duty: Label { content: duty, font: :note, tone: tones.duty },
    target: Label { content: target, font: :temperature, tone: side_tone(stream.side) },
  }
}

// The room that one side's heaters and coolers need, beyond the gutter that its streams leave by.
fn tail_width(utilities: [UtilityLabels?], side: Side) -> Int {
  widths = utilities.filter_map(each => each).filter(each => each.side == side).map(each => {
    max(2 * end_radius + padding + each.target.width(), each.duty.width()) + padding
  })

  widths.max() else 0
}

// The duty and the target both reach away from the exchangers.
fn utility_group(labels: UtilityLabels, x: Int, y: Int) -> Html {
  (away, anchor): (Int, Anchor) = if labels.side is :hot { (1, :start) } else { (-1, :end) }
  target_x = x + away * (end_radius + padding + labels.target.width() / 2)
  texts = [
    labels.letter.at(x, y + 5, :middle),
    labels.duty.at(x - away * end_radius, y + end_radius + line_height, anchor),
    labels.target.at(target_x, y - 10, :middle),
  ]

  """
    <g class="utility">
    <circle class="end {labels.tone.name}" cx="{x}" cy="{y}" r="{end_radius}"/>
    {texts}</g>

    """
}

fn column_bands(grid: Layout, top: Int) -> List<Html> {
  height = grid.bottom - top
  grid.columns.map(column => """
    <rect class="column" x="{column.left}" y="{top}" width="{column.right - column.left}" height="{height}" rx="8"/>

    """)
}

pub fn draw(file: PlantFile, balance: Balance) -> Text {
  streams = file.plant.streams
  labels = List.filled_by(streams.size, index => stream_labels(file, balance, index))

  links = columns.arrange(file.plant)
  heading = Heading(file, balance, links)
  link_labels = List.filled_by(links.size, id => exchanger_labels(file, balance, id))
  utilities = List.filled_by(streams.size, index => utility_labels(file, index))
  left = margin + widest(labels.flat_map(each => [each.name, each.per_degree])) + 12
  room = Room {
    left: left + tail_width(utilities, :cold),
    top: heading.bottom(),
    temperature_width: widest(labels.flat_map(each => each.temperatures)),
    label_widths: link_labels.map(lines => widest(lines)),
  }

  grid = Layout(file.plant, links, room)
  right = grid.gutters[grid.gutters.size - 1].right + tail_width(utilities, :hot)

  var elements = heading.elements()
  elements.append(column_bands(grid, room.top))
  for index, stream in streams {
    y = grid.stream_ys[index]
    elements.push(labels[index].name.at(left - 12, y - 2, :end))
    elements.push(labels[index].per_degree.at(left - 12, y + 14, :end))
    elements.push(stream_line(stream, left, right, y))
    for (count, x) in layout.temperature_spots(file.plant, index, links, grid) {
      elements.push(labels[index].temperatures[count].at(x, y - 10, :middle))
    }

    if utilities[index] is some(needed) {
      elements.push(utility_group(needed, layout.utility_x(stream.side, grid), y))
    }
  }

  for id, lines in link_labels {
    elements.push(exchanger_group(file, grid, id, balance.gaps[id], lines))
  }

  width = max(right, heading.right()) + margin
  svg.document(heading.title.content, width, grid.bottom + margin, elements)
}

// Draws the grid diagram in three steps: it words the labels, makes room for them, and paints.
import markup
import ./columns { Link, keeps_order }
import ./fraction { Fraction }
import ./heading { Heading }
import ./layout {
  Layout, Room, Route, Span, are_in_columns, draws_in_order, end_radius, margin, padding,
  take_turns,
}
import ./plant { Plant, Side, number_text }
import ./plant_file { PlantFile, Units }
import ./svg { Anchor, Label, Tone, widest }
import ./thermal { Balance }
import ./utility

const arrow_length = 14
const line_height = 15
const corner_radius = 6
const name_clearance = 12  // From a stream's name to its line.

table side_tone(side: Side) -> Tone {
  :hot  => :hot
  :cold => :cold
}

fn link_tone(is_flagged: Bool) -> Tone {
  if is_flagged { :flagged } else { :plain }
}

// The texts of a heater or a cooler. `tone` is the color of its circle.
data UtilityLabels { tone: Tone, letter: Label, duty: Label, target: Label }

data UtilityTones { circle: Tone, letter: Tone, duty: Tone }

table utility_tones(kind: utility.Kind, is_past_target: Bool) -> UtilityTones {
  _       | true  => UtilityTones { circle: :flagged, letter: :plain, duty: :flagged }
  :heater | false => UtilityTones { circle: :hot, letter: :hot, duty: :plain }
  :cooler | false => UtilityTones { circle: :cold, letter: :cold, duty: :plain }
}

fn utility_labels(file: PlantFile, index: Size) -> UtilityLabels? {
  stream = file.plant.streams[index]
  needed = try utility.needed_by(file.plant, index)
  tones = utility_tones(needed.kind, needed.is_past_target)
  letter = if needed.kind is :heater { "H" } else { "C" }
  duty = "{needed.duty_text(file.units.heat)}{needed.remark()}"
  target = "{Fraction.of(try stream.target).text()} {file.units.temperature}"
  UtilityLabels {
    tone: tones.circle,
    letter: Label { content: letter, font: :name, tone: tones.letter },
    duty: Label { content: duty, font: :note, tone: tones.duty },
    target: Label { content: target, font: :temperature, tone: side_tone(stream.side) },
  }
}

// The texts that go with a stream. Its temperatures are in the order that it reaches them.
data StreamLabels {
  side: Side,
  name: Label,
  per_degree: Label,
  temperatures: List<Label>,
  utility: UtilityLabels?,
}

fn stream_labels(file: PlantFile, balance: Balance, index: Size) -> StreamLabels {
  stream = file.plant.streams[index]
  Units { temperature: degrees, heat } = file.units
  tone = side_tone(stream.side)
  StreamLabels {
    side: stream.side,
    name: Label { content: stream.name, font: :name, tone },
    per_degree: Label {
      content: "{number_text(stream.per_degree)} {heat}/{degrees}",
      font: :note,
      tone: :muted,
    },
    temperatures: balance.temperatures[index].map(temperature => {
      Label { content: "{temperature.text()} {degrees}", font: :temperature, tone }
    }),
    utility: utility_labels(file, index),
  }
}

// `lines` go below the exchanger's cold end.
data ExchangerLabels { is_flagged: Bool, lines: List<Label> }

fn exchanger_labels(file: PlantFile, balance: Balance, id: Size) -> ExchangerLabels {
  exchanger = file.plant.exchangers[id]
  gap = balance.gaps[id]
  lines: List<Label> = [
    Label { content: exchanger.name, font: :name, tone: link_tone(gap.is_flagged) },
    Label { content: "{number_text(exchanger.heat)} {file.units.heat}", font: :note },
    Label {
      content: gap.description(file.units.temperature),
      font: :note,
      tone: if gap.is_flagged { :flagged } else { :muted },
    },
  ]

  ExchangerLabels { is_flagged: gap.is_flagged, lines }
}

// All that the diagram says.
data Labels { heading: Heading, streams: List<StreamLabels>, exchangers: List<ExchangerLabels> }

fn Labels.new(file: PlantFile, balance: Balance, links: [Link]) -> Labels {
  Labels {
    heading: Heading(file, balance, links),
    streams: List.filled_by(file.plant.streams.size, index => stream_labels(file, balance, index)),
    exchangers: List.filled_by(links.size, id => exchanger_labels(file, balance, id)),
  }
}

// The room that one side's heaters and coolers need, beyond the gutter that its streams leave by.
fn tail_width(streams: [StreamLabels], side: Side) -> Int {
  widths = streams.filter_map(stream => {
    if stream.side != side { return none }
    UtilityLabels { target, duty, .. } = try stream.utility
    max(2 * end_radius + padding + target.width(), duty.width()) + padding
  })

  widths.max() else 0
}

// Where everything goes. Every stream's line covers `line_span`.
data Page { grid: Layout, grid_top: Int, line_span: Span, width: Int, height: Int }

fn Page.new(plant: Plant, links: [Link], labels: Labels) -> Page {
  proved require keeps_order(plant, links)
  claim draws_in_order(plant, result.grid.routes) and are_in_columns(result.grid, links)
  claim take_turns(result.grid.gutters, result.grid.columns, 0)

  name_width = widest(labels.streams.flat_map(stream => [stream.name, stream.per_degree]))
  left = margin + name_width + name_clearance
  room = Room {
    left: left + tail_width(labels.streams, :cold),
    top: labels.heading.bottom(),
    temperature_width: widest(labels.streams.flat_map(stream => stream.temperatures)),
    label_widths: labels.exchangers.map(exchanger => widest(exchanger.lines)),
  }

  grid = Layout(plant, links, room)
  right = grid.gutters[grid.gutters.size - 1].right + tail_width(labels.streams, :hot)
  width = max(right, labels.heading.right()) + margin
  height = grid.bottom + margin
  Page { grid, grid_top: room.top, line_span: Span { left, right }, width, height }
}

fn column_bands(grid: Layout, top: Int) -> List<Html> {
  height = grid.bottom - top
  grid.columns.map(column => """
    <rect class="column" x="{column.left}" y="{top}" width="{column.right - column.left}" height="{height}" rx="8"/>

    """)
}

// The stream's line and its arrowhead.
fn stream_line(side: Side, span: Span, y: Int) -> Html {
  (start, tip, back) = match side {
    :hot => (span.left, span.right, span.right - arrow_length)
    :cold => (span.right, span.left, span.left + arrow_length)
  }

  """
    <line class="stream {side.name}" x1="{start}" y1="{y}" x2="{back}" y2="{y}"/>
    <polygon class="arrow {side.name}" points="{tip},{y} {back},{y - 6} {back},{y + 6}"/>

    """
}

fn above_line(temperature: Label, x: Int, line_y: Int) -> Html {
  temperature.at(x, line_y - 10, :middle)
}

// The duty and the target both reach away from the exchangers.
fn utility_group(labels: UtilityLabels, side: Side, x: Int, y: Int) -> Html {
  (away, anchor): (Int, Anchor) = if side is :hot { (1, :start) } else { (-1, :end) }
  target_x = x + away * (end_radius + padding + labels.target.width() / 2)
  texts = [
    labels.letter.at(x, y + 5, :middle),
    labels.duty.at(x - away * end_radius, y + end_radius + line_height, anchor),
    above_line(labels.target, target_x, y),
  ]

  """
    <g class="utility">
    <circle class="end {labels.tone.name}" cx="{x}" cy="{y}" r="{end_radius}"/>
    {texts}</g>

    """
}

fn stream_elements(
  plant: Plant,
  links: [Link],
  page: Page,
  index: Size,
  labels: StreamLabels,
) -> List<Html> {
  proved require index < plant.streams.size and keeps_order(plant, links)
  proved require take_turns(page.grid.gutters, page.grid.columns, 0)
    and are_in_columns(page.grid, links)

  y = page.grid.stream_ys[index]
  name_x = page.line_span.left - name_clearance
  var elements: List<Html> = [
    labels.name.at(name_x, y - 2, :end),
    labels.per_degree.at(name_x, y + 14, :end),
    stream_line(labels.side, page.line_span, y),
  ]

  for (count, x) in layout.temperature_spots(plant, index, links, page.grid) {
    elements.push(above_line(labels.temperatures[count], x, y))
  }

  if labels.utility is some(needed) {
    elements.push(utility_group(needed, labels.side, layout.utility_x(labels.side, page.grid), y))
  }

  elements
}

fn link_path(route: Route, hot_y: Int, cold_y: Int) -> Text {
  Route { hot_x, cold_x, bend_y } = route
  y = bend_y else return "M {hot_x} {hot_y} V {cold_y}"

  // Round corners tell a turn from a place where two links cross.
  turn = (cold_x - hot_x).sign() * corner_radius
  "M {hot_x} {hot_y} V {y - corner_radius} Q {hot_x} {y} {hot_x + turn} {y} "
    + "H {cold_x - turn} Q {cold_x} {y} {cold_x} {y + corner_radius} V {cold_y}"
}

// A flagged end holds an exclamation mark, so that the flag doesn't depend on color.
fn link_end(x: Int, y: Int, is_flagged: Bool) -> Html {
  mark: Html = if is_flagged {
    "<path class=\"mark\" d=\"M {x} {y - 5} v 6 m 0 4 v 0\"/>\n"
  } else {
    ""
  }

  """
    <circle class="end {link_tone(is_flagged).name}" cx="{x}" cy="{y}" r="{end_radius}"/>
    {mark}
    """
}

fn exchanger_group(plant: Plant, grid: Layout, id: Size, labels: ExchangerLabels) -> Html {
  proved require draws_in_order(plant, grid.routes)

  ExchangerLabels { is_flagged, lines } = labels
  exchanger = plant.exchangers[id]
  route = grid.routes[id]
  hot_y = grid.stream_ys[exchanger.hot.stream]
  cold_y = grid.stream_ys[exchanger.cold.stream]
  texts = List.filled_by(lines.size, line => {
    lines[line].at(route.cold_x - end_radius, cold_y + end_radius + (line + 1) * line_height)
  })

  """
    <g class="exchanger">
    <title>{exchanger.name}</title>
    <path class="link {link_tone(is_flagged).name}" d="{link_path(route, hot_y, cold_y)}"/>
    {link_end(route.hot_x, hot_y, is_flagged)}{link_end(route.cold_x, cold_y, is_flagged)}{texts}</g>

    """
}

pub fn draw(file: PlantFile, balance: Balance) -> Text {
  links = columns.arrange(file.plant)
  labels = Labels(file, balance, links)
  page = Page(file.plant, links, labels)

  var elements = labels.heading.elements() + column_bands(page.grid, page.grid_top)
  for index, stream in labels.streams {
    elements.append(stream_elements(file.plant, links, page, index, stream))
  }

  for id, exchanger in labels.exchangers {
    elements.push(exchanger_group(file.plant, page.grid, id, exchanger))
  }

  svg.document(labels.heading.title.content, page.width, page.height, elements)
}

// Draws the grid diagram.
import markup
import ./columns { Link }
import ./layout { Layout, Room }
import ./plant { Stream, number_text }
import ./plant_file { PlantFile, Units }
import ./svg { Label }
import ./thermal { Balance }

const margin = 28
const heading_height = 84
const arrow_length = 14

fn widest(labels: [Label]) -> Int { labels.map(label => label.width()).max() else 0 }

// The texts that go with a stream. Its temperatures are in the order that it reaches them.
data StreamLabels { name: Label, per_degree: Label, temperatures: List<Label> }

fn stream_labels(file: PlantFile, balance: Balance, index: Size) -> StreamLabels {
  stream = file.plant.streams[index]
  Units { temperature: degrees, heat } = file.units
  tone = stream.side.name
  StreamLabels {
    name: Label { content: stream.name, font: :name, tone },
    per_degree: Label {
      content: "{number_text(stream.per_degree)} {heat}/{degrees}",
      font: :note,
      tone: "muted",
    },
    temperatures: balance.temperatures[index].map(temperature => {
      Label { content: "{temperature.text()} {degrees}", font: :temperature, tone }
    }),
  }
}

// The stream's line and its arrowhead.
fn stream_line(stream: Stream, left: Int, right: Int, y: Int) -> Html {
  (start, tip, back) = match stream.side {
    :hot => (left, right, right - arrow_length)
    :cold => (right, left, left + arrow_length)
  }

  """
    <line class="stream {stream.side.name}" x1="{start}" y1="{y}" x2="{back}" y2="{y}"/>
    <polygon class="arrow {stream.side.name}" points="{tip},{y} {back},{y - 6} {back},{y + 6}"/>

    """
}

// The first and last temperatures go at the ends of the line, and each other one goes in the gutter
// that's midway between its two exchangers.
fn stream_temperatures(
  stream: Stream,
  labels: [Label],
  links: [Link],
  grid: Layout,
  y: Int,
) -> Html {
  last_gutter = grid.gutters.size - 1
  (inlet, outlet) = if stream.side is :hot { (0, last_gutter) } else { (last_gutter, 0) }
  var spots: List<(Int, Int)> = [(0, inlet)]
  for position in 1..stream.exchangers.size {
    before = links[stream.exchangers[position - 1]].column(stream.side)
    after = links[stream.exchangers[position]].column(stream.side)
    spots.push((position, (before + after + 1) / 2))
  }

  if outlet != inlet { spots.push((stream.exchangers.size, outlet)) }

  Html.join(spots.map(((position, gutter)) => {
    labels[position].at(grid.gutters[gutter].middle(), y - 10, :middle)
  }))
}

pub fn draw(file: PlantFile, balance: Balance) -> Text {
  streams = file.plant.streams
  title = Label { content: file.title else "Heat recovery grid", font: :title }
  labels = List.filled_by(streams.size, index => stream_labels(file, balance, index))

  links = columns.arrange(file.plant)
  room = Room {
    left: margin + widest(labels.flat_map(each => [each.name, each.per_degree])) + 12,
    top: heading_height,
    temperature_width: widest(labels.flat_map(each => each.temperatures)),
    label_widths: links.map(_ => 0),
  }

  grid = Layout(file.plant, links, room)
  right = grid.gutters[grid.gutters.size - 1].right

  var elements: List<Html> = [title.at(margin, 44)]
  for index, stream in streams {
    y = grid.stream_ys[index]
    elements.push(labels[index].name.at(room.left - 12, y - 2, :end))
    elements.push(labels[index].per_degree.at(room.left - 12, y + 14, :end))
    elements.push(stream_line(stream, room.left, right, y))
    elements.push(stream_temperatures(stream, labels[index].temperatures, links, grid, y))
  }

  width = max(right, margin + title.width()) + margin
  svg.document(title.content, width, grid.bottom + margin, elements)
}

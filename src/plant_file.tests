import ./plant { Stream }
import ./sketch { Editor, Ending, Sketch }

const sample = """
  # A comment
  title Juice  line #2
  units °F Btu/h
  minimum-gap 7.5

  hot Pasteurized juice
    start 203
    per-degree 1.5e3
    exchanger Regenerator #1 600
  cold Glycol
    exchanger Regenerator #1 600.0
    per-degree 0.25
    start -4
  """

test "every kind of line is read, whatever the line endings" {
  file = parse(each(sample, "\u{feff}" + sample.replace("\n", "\r\n")))
  expect file.title == "Juice line #2" and file.minimum_gap == 7.5
  expect file.units == Units { temperature: "°F", heat: "Btu/h" }
  expect file.plant.streams == [
    Stream { name: "Pasteurized juice", side: :hot, start: 203, per_degree: 1500, exchangers: [0] },
    Stream { name: "Glycol", side: :cold, start: -4, per_degree: 0.25, exchangers: [0] },
  ]
  expect file.plant.exchangers.map(each => (each.name, each.heat)) == [("Regenerator #1", 600)]
}

test "one stream is enough" {
  file = parse("cold Water\nstart 5\nper-degree 1")
  expect file.title is none and file.minimum_gap is none and file.units == Units {}
}

fn refusal(text: Str) -> Text {
  _ = parse(text) catch mistake { return "{mistake.line}: {mistake.message}" }
  "accepted"
}

test "a mistake is reported with its line" {
  expect refusal("# Nothing\n") == "1: no streams are listed"
  expect refusal("\nwarm A").starts_with("2: expected title, units,")
  expect refusal("hot") == "1: expected a name after hot"
  expect refusal("start 5") == "1: start has to follow a hot or cold line"
  expect refusal("units K") == "1: expected a unit of temperature and a unit of heat"
  expect refusal("title A\ntitle B") == "2: title is given twice"
  expect refusal("hot A\nstart 5\nstart 5") == "3: start is given twice"
  expect refusal("hot A\nstart 5 C") == "2: expected one number after start"
  expect refusal("hot A\nper-degree 1") == "1: A has no start line"
  expect refusal("hot A\nstart 1") == "1: A has no per-degree line"
  expect refusal("hot A\nexchanger 5") == "2: expected an exchanger's name, and then its heat"
  expect refusal("hot A\nstart 1\nper-degree 1\nexchanger E 5") == "4: E isn't on any cold stream"
}

test "a target can be anywhere among its stream's lines, and can equal the start" {
  var lines: List<Text> = ["start 20", "per-degree 3"]
  lines.insert(each(0..=2), "target 20")
  expect parse("{each(Side.all).name} A\n{lines.join("\n")}").plant.streams[0].target == 20
}

test "a second target, or one on the wrong side of the start, is a mistake at its own line" {
  expect refusal("cold Juice\ntarget 90\nstart 20\nper-degree 3\ntarget 95")
    == "5: target is given twice"
  expect refusal("hot Juice\nstart 80\ntarget 80.000001\nper-degree 3")
    == "3: a hot stream's target can't be above its start"
  expect refusal("cold Juice\ntarget -0.000001\nper-degree 3\nstart 0")
    == "2: a cold stream's target can't be below its start"
  expect refusal("target 5") == "1: target has to follow a hot or cold line"
  expect refusal("hot A\ntarget 5 C") == "2: expected one number after target"
}

test "case matters in an exchanger's name, and a run of spaces doesn't" {
  streams = "hot A\nstart 1\nper-degree 1\nexchanger Pump #2 0\ncold A\nstart 1\nper-degree 1\n"
  expect refusal(streams + "exchanger Pump \t #2 0") == "accepted"
  expect refusal(streams + "exchanger pump #2 0") == "4: Pump #2 isn't on any cold stream"
}

// The lines of a plant whose exchangers' names end in numbers.
const two_exchangers: List<Text> = [
  "hot A",
  "start 80",
  "per-degree 2",
  "exchanger E 1 20",
  "exchanger E 2 100",
  "cold B",
  "start 10",
  "per-degree 4",
  "exchanger E 2 100",
  "exchanger E 1 20",
]

test "a gap-for line can be anywhere, and doesn't end a stream's lines" {
  gap: NonNegative = each(0, 20.125)
  var lines = two_exchangers
  lines.insert(each(0..=two_exchangers.size), "gap-for E \t 2 {gap}")
  file = parse(lines.join("\n"))
  expect file.plant.exchangers.map(each => (each.name, each.own_minimum))
    == [("E 1", none), ("E 2", gap)]
  expect file.plant.streams == parse(two_exchangers.join("\n")).plant.streams
  expect file.minimum_gap is none
}

fn gap_refusal(lines: Str) -> Text { refusal("\n{lines}\n{two_exchangers.join("\n")}") }

test "a gap-for line has to name an exchanger that no earlier one names" {
  name = each("e 1", "E", "A")
  expect gap_refusal("gap-for {name} 3") == "2: no exchanger is named {name}"
  expect gap_refusal("gap-for E 2") == "2: E 2 is an exchanger's name, so the number is missing"
  expect gap_refusal("gap-for e 2") == "2: no exchanger is named e"
  expect gap_refusal("gap-for E 1 30\ngap-for E 2 30") == "accepted"
  expect gap_refusal("gap-for E 1 30\ngap-for E  1 {each(30, 5)}")
    == "3: E 1 already has a minimum gap, at line 2"
}

test "a gap-for line's number is read like an exchanger's heat" {
  expect gap_refusal(each("gap-for", "gap-for E", "gap-for 30"))
    == "2: expected an exchanger's name, and then its minimum gap"
  expect gap_refusal("gap-for Boiler economizer").starts_with("2: economizer isn't a number")
  expect gap_refusal("gap-for E 1 -0.000001") == "2: an exchanger's minimum gap can't be negative"
  expect gap_refusal("gap-for E 1\u{202f}300")
    == "2: write the minimum gap with no space between its digits, and a plain space before it"
}

// Few enough words that one name is often another with a number after it.
table Word | content: Str {
  letter   | "E"
  whole    | "2"
  decimal  | "2.0"
  negative | "-1"
}

test "a number that's left off any gap-for line is missed at that line, whatever the names" (
  first: Word,
  additions: List<(u8, Word)>,
  places: [u8; 6],
) {
  var names: List<Text> = [first.content]
  for (pick, word) in additions.first_items(places.size - 1) {
    names.push_unique("{names[Int(pick) % names.size]} {word.content}")
  }

  var lines = List<Text>()
  for side in Side.all {
    lines.extend(["{side.name} A", "start 1", "per-degree 1"])
    lines.append(names.map(name => "exchanger {name} 2"))
  }

  for index, name in names {
    lines.insert(Int(places[index]) % (lines.size + 1), "gap-for {name} 2.00")
  }

  expect parse(lines.join("\n")).plant.exchangers.all(exchanger => exchanger.own_minimum == 2)
  for name in names {
    above = lines.find("gap-for {name} 2.00") else panic("it was inserted")
    var slipped = copy lines
    slipped[above] = "gap-for {name.replace(" ", " \t")}"
    expect refusal(slipped.join("\n"))
      == "{above + 1}: {name} is an exchanger's name, so the number is missing"
  }
}

test "a faulty exchanger line isn't blamed on a gap-for line above it" {
  expect refusal("gap-for E 5\nhot A\nexchanger E 5 kW").starts_with("3: kW isn't a number")
}

test "of a faulty gap-for line and another faulty line, the higher is reported" {
  expect gap_refusal("gap-for E 2\nhot")
    == "2: E 2 is an exchanger's name, so the number is missing"
  expect gap_refusal("hot\ngap-for E 2") == "2: expected a name after hot"
}

test "a number that's out of range is refused" {
  expect refusal("minimum-gap -1") == "1: the gap can't be negative"
  expect refusal("hot A\nper-degree 0") == "2: the heat per degree has to be above 0"
  expect refusal("hot A\nexchanger E -1") == "2: an exchanger's heat can't be negative"
  word = each("1,5", "NaN", "1e13", "0.0000001")
  expect refusal("hot A\nstart {word}")
    == "2: {word} isn't a number of up to 12 digits before the point and 6 after it"
}

test "a heat that's pasted with a space between its thousands is refused" {
  lines = "start 50\nper-degree 20\nexchanger E1 1\u{202f}300\n"
  expect refusal("hot A\n{lines}cold B\n{lines}")
    == "4: write the heat with no space between its digits, and a plain space before it"
}

test "any other space parts a name from its heat" {
  name = each("E1\u{a0}", "Heater 1 ", "Heater 1\t", "Heater\u{a0}1 ", "熱交換器\u{3000}1\u{3000}")
  lines = "start 50\nper-degree 20\nexchanger {name}300\n"
  expect parse("hot A\n{lines}cold B\n{lines}").plant.exchangers[0].heat == 300
}

// The marks that spreadsheets and typesetters put between groups of digits.
const group_marks: List<Text> = [",", "'", "’", "_", "\u{a0}", "\u{2007}", "\u{2009}", "\u{202f}"]

test "a number with grouped digits is refused, wherever it is" (whole: u32, decimals: u8) {
  mark = group_marks[each(0..group_marks.size)]
  thousands = (Int(whole) + 1000).with_commas().replace(",", mark)
  grouped = each(thousands, "{thousands}.{decimals}", "{whole}.125{mark}{decimals}")
  template = """
    minimum-gap <gap>
    hot A
    start <start>
    per-degree <per-degree>
    exchanger Heater 2 <heat>
    cold B
    start 1
    per-degree 1
    exchanger Heater 2 <heat>
    """
  slots = [("<gap>", 1), ("<start>", 3), ("<per-degree>", 4), ("<heat>", 5)]
  (chosen, line) = slots[each(0..slots.size)]
  var text = template.replace(chosen, grouped)
  for (slot, _) in slots { text = text.replace(slot, "1") }

  expect refusal(text).starts_with("{line}: ")
  expect refusal(text.replace(mark, "")) == "accepted"
}

test "every name, number and order is read as it was written" (drawn: Sketch) {
  written = drawn.description()
  file = parse(written.text())
  expect file.title == written.title and file.units == written.units
  expect file.minimum_gap == written.minimum_gap
  for exchanger in file.plant.exchangers {
    expect exchanger.own_minimum == written.own_minimums.get(exchanger.name)
  }

  expect file.plant.streams.size == written.listings.size
  for index, listing in written.listings {
    stream = file.plant.streams[index]
    expect (stream.name, stream.side) == (listing.name, listing.side)
    expect (stream.start, stream.per_degree) == (listing.start, listing.per_degree)
    expect stream.target == listing.target
    met = stream.exchangers.map(id => file.plant.exchangers[id])
    expect met.map(each => (each.name, each.heat))
      == listing.entries.map(each => (each.name, each.heat))
  }
}

// Lines that say nothing.
table Filler | content: Str {
  empty      | ""
  blank      | " \t"
  comment    | "# gas"
}

test "a plant, and the line of a mistake in it, are the same with any mix of line endings" (
  drawn: Sketch,
  fillers: List<(u8, Filler)>,
  editor: Editor,
  slip: u8,
) {
  var lines = drawn.description().text().lines().map(line => "{line}")
  for (place, filler) in fillers { lines.insert(Int(place) % (lines.size + 1), filler.content) }
  expect parse(editor.saved(lines.join("\n"))) == parse(drawn.description().text())

  above = Int(slip) % (lines.size + 1)
  lines.insert(above, "hot")
  expect refusal(editor.saved(lines.join("\n"))) == "{above + 1}: expected a name after hot"
}

test "two endings in a row end two lines, unless they make a CRLF" {
  endings = each(Ending.all).content + each(Ending.all).content
  line = if endings == "\r\n" { 2 } else { 3 }
  expect refusal("{each("", "# gas")}{endings}hot") == "{line}: expected a name after hot"
}

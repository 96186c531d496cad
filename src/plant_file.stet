// Reads the engineer's description of a plant. README.md shows the format.
import unicode
import ./plant {
  Entry, Listing, Mistake, NonNegative, Number, OwnMinimum, Plant, Positive, Side, can_aim_for,
}

// These only label the numbers. Nothing is converted.
pub data Units { temperature: Text = "°C", heat: Text = "kW" }

pub data PlantFile { title: Text?, units: Units, minimum_gap: NonNegative?, plant: Plant }

// The line is kept because the start that a target is checked against may come after it.
data Target { temperature: Number, line: Int }

// A stream whose lines are still being read.
data OpenStream {
  line: Int,
  name: Text,
  side: Side,
  start: Number? = none,
  target: Target? = none,
  per_degree: Positive? = none,
  entries: List<Entry> = [],
}

data Reader {
  title: Text? = none,
  units: Units? = none,
  minimum_gap: NonNegative? = none,
  gap_for_lines: List<Line> = [],  // These are read last, since one may be above its exchanger.
  streams: List<OpenStream> = [],
}

// A line that isn't blank or a comment. `values` are the words after the first.
data Line { number: Int, text: Str, keyword: Str, values: List<Str> }

fn Line.read(number: Int, text: Str) -> Line? {
  words = unicode.words(text)
  if words.is_empty() or words[0].starts_with("#") { return none }
  Line { number, text, keyword: words[0], values: words[1..] }
}

fn Line.mistake(self, message: Str) -> Mistake { Mistake { line: @number, message } }

fn Line.name(self) -> Text {
  if @values.is_empty() { fail @mistake("expected a name after {@keyword}") }
  @values.join(" ")
}

fn Line.read_number(self, word: Str) -> Number {
  Number.read(word)
    else fail @mistake("{word} isn't a number of up to 12 digits before the point and 6 after it")
}

fn Line.only_number(self) -> Number {
  [word] = @values else fail @mistake("expected one number after {@keyword}")
  @read_number(word)
}

// The no-break and thin spaces that go between groups of digits.
const digit_spaces: List<Text> = ["\u{a0}", "\u{2007}", "\u{2009}", "\u{202f}"]

// Whether the last two words are really one number, such as a spreadsheet's 1 300.
fn Line.ends_in_grouped_digits(self) -> Bool {
  [.., before, last] = @values else return false
  Number.read(before) is not none
    and digit_spaces.any(space => unicode.trim(@text).ends_with("{before}{space}{last}"))
}

// Reads the last word as an exchanger's `quantity`, and the rest as its name.
fn Line.name_and(self, quantity: Str) -> (Text, NonNegative) {
  if @values.size < 2 {
    fail @mistake("expected an exchanger's name, and then its {quantity}")
  }

  if @ends_in_grouped_digits() {
    fail @mistake(
      "write the {quantity} with no space between its digits, and a plain space before it"
    )
  }

  last = @values.size - 1
  amount = NonNegative.of(@read_number(@values[last]))
    else fail @mistake("an exchanger's {quantity} can't be negative")
  (@values[..last].join(" "), amount)
}

fn Line.entry(self) -> Entry {
  (name, heat) = @name_and("heat")
  Entry { name, heat, line: @number }
}

// This is none for any other kind of line, and for a faulty one.
fn Line.exchanger_name(self) -> Text? {
  if @keyword != "exchanger" { return none }
  entry = @entry() catch _ { return none }
  entry.name
}

fn set_once<T>(edit setting: T?, take value: T, line: Line) {
  if setting is not none { fail line.mistake("{line.keyword} is given twice") }
  setting = value
}

fn Reader.stream_of(self, line: Line) -> edit OpenStream fails Mistake {
  if @streams.is_empty() {
    fail line.mistake("{line.keyword} has to follow a hot or cold line")
  }

  @streams[@streams.size - 1]
}

fn Reader.read_line(edit self, take line: Line) {
  from line

  if Side.from_name(line.keyword) is some(side) {
    return @streams.push(OpenStream { line: line.number, name: line.name(), side })
  }

  match line.keyword {
    "title" => set_once(edit @title, line.name(), line)
    "units" => {
      [temperature, heat] =
        line.values else fail line.mistake("expected a unit of temperature and a unit of heat")
      set_once(edit @units, Units { temperature, heat }, line)
    }
    "minimum-gap" => {
      gap = NonNegative.of(line.only_number()) else fail line.mistake("the gap can't be negative")
      set_once(edit @minimum_gap, gap, line)
    }
    "gap-for" => @gap_for_lines.push(line)
    "start" => set_once(edit @stream_of(line).start, line.only_number(), line)
    "target" => {
      target = Target { temperature: line.only_number(), line: line.number }
      set_once(edit @stream_of(line).target, target, line)
    }
    "per-degree" => {
      per_degree = Positive.of(line.only_number())
        else fail line.mistake("the heat per degree has to be above 0")
      set_once(edit @stream_of(line).per_degree, per_degree, line)
    }
    "exchanger" => @stream_of(line).entries.push(line.entry())
    else => fail line.mistake(
      "expected title, units, minimum-gap, gap-for, hot, cold, start, target, per-degree or "
        + "exchanger, but found {line.keyword}"
    )
  }
}

// A name that's no exchanger's is left for `Plant.join` to refuse.
fn read_own_minimums(gap_for_lines: [Line], exchanger_names: Set<Text>) -> Map<Text, OwnMinimum> {
  var own_minimums = Map<Text, OwnMinimum>()
  for line in gap_for_lines {
    all_words = line.values.join(" ")
    if exchanger_names.has(all_words) {
      fail line.mistake("{all_words} is an exchanger's name, so the number is missing")
    }

    (name, gap) = line.name_and("minimum gap")
    if own_minimums.get(name) is some(earlier) {
      fail line.mistake("{name} already has a minimum gap, at line {earlier.line}")
    }

    own_minimums[name] = OwnMinimum { gap, line: line.number }
  }

  own_minimums
}

fn OpenStream.lacks(self, keyword: Str) -> Mistake {
  Mistake { line: @line, message: "{@name} has no {keyword} line" }
}

fn OpenStream.finish(self) -> Listing {
  start = @start else fail @lacks("start")
  per_degree = @per_degree else fail @lacks("per-degree")
  if @target is some(Target { temperature, line }) and not can_aim_for(@side, start, temperature) {
    direction = if @side is :hot { "above" } else { "below" }
    fail Mistake { line, message: "a {@side.name} stream's target can't be {direction} its start" }
  }

  target = @target?.temperature
  Listing { name: @name, side: @side, start, target, per_degree, entries: @entries }
}

// Splits at each of Unicode's line endings, of which `Str.lines` only knows LF and CRLF.
fn split_lines(text: Str) -> List<Str> {
  text.lines().flat_map(line => unicode.split_where(line, char => {
    char is '\r' | '\u{b}' | '\u{c}' | '\u{85}' | '\u{2028}' | '\u{2029}'
  }))
}

// Every stream needs a per-degree line, and no diagram or report has one.
pub fn looks_like_a_plant(text: Str) -> Bool {
  split_lines(text).any(line => unicode.words(line).first() == "per-degree")
}

pub fn parse(text: Str) -> PlantFile {
  claim if succeeds { looks_like_a_plant(text) }

  var reader = Reader {}, exchanger_names = Set<Text>(), first_mistake: Mistake? = none
  for index, line_text in split_lines(text) {
    invariant looks_like_a_plant(text)
      or every stream in reader.streams { stream.per_degree is none }

    line = Line.read(index + 1, line_text) else continue
    if line.exchanger_name() is some(name) { exchanger_names.add(name) }
    if first_mistake is none {
      reader.read_line(line) catch mistake { first_mistake = mistake }
    }
  }

  // A faulty gap-for line above that mistake is reported in its place. Telling whether one is
  // faulty takes every exchanger's name, which is why the loop goes on to the end.
  own_minimums = read_own_minimums(reader.gap_for_lines, exchanger_names)
  if first_mistake is some(mistake) { fail mistake }
  if reader.streams.is_empty() { fail Mistake { line: 1, message: "no streams are listed" } }

  var listings = List<Listing>()
  for index, stream in reader.streams {
    invariant every done in 0..index { reader.streams[done].per_degree is not none }

    listings.push(stream.finish())
  }

  PlantFile {
    title: reader.title,
    units: reader.units else Units {},
    minimum_gap: reader.minimum_gap,
    plant: Plant.join(listings, own_minimums),
  }
}

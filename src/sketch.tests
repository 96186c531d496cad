// Generated plants in which every name and number varies, from very short to very long.
import ./plant { Entry, Listing, NonNegative, Number, Positive, Side }
import ./plant_file { Units }
import ./samples { Pick }

table Piece | content: Str {
  letter    | "E"
  words     | "Peel dryer exhaust #2"
  wide      | "WWWWMMMM@@@@"
  markup    | "<g>&amp;\""
  accented  | "Re\u{301}générateur"
  japanese  | "熱交換器"
  control   | "\u{1}\u{2}\u{3}\u{4}\u{5}\u{6}\u{7}\u{8}"
}

data Name { first: Piece, more: List<Piece> }

fn Name.text(self) -> Text {
  ([@first] + @more.first_items(3)).map(piece => piece.content).join(" ")
}

// Whole numbers often tie, and the last case has every digit that a number can.
type Amount = whole(u8) | hundredths(u16) | millionths(Int)

fn Amount.size(self) -> NonNegative {
  Number.units(match self {
    :whole(count) => Int(count) * 1_000_000
    :hundredths(count) => Int(count) * 10_000
    :millionths(count) => count & Int.max_value()
  })
}

data StreamSketch {
  name: Name,
  start: Amount,
  is_below_zero: Bool,
  target: Amount?,
  per_degree: Amount,
}

fn StreamSketch.listing(self, side: Side) -> Listing {
  first: Number = if @is_below_zero { -@start.size() } else { @start.size() }
  second: Number = @target?.size() else first
  (low, high) = (min(first, second), max(first, second))
  (start, end) = if side is :hot { (high, low) } else { (low, high) }
  Listing {
    name: @name.text(),
    side,
    start,
    target: @target.map(_ => end),
    per_degree: Positive.of(@per_degree.size()) else 0.000001,
  }
}

data ExchangerSketch { name: Name, heat: Amount, pick: Pick }

// There's always a stream of each side, so that every exchanger has somewhere to go.
pub data Sketch {
  title: Name,
  units: (Piece, Piece)?,
  minimum_gap: Amount,
  hot: StreamSketch,
  cold: StreamSketch,
  more_streams: List<(Side, StreamSketch)>,
  exchangers: List<ExchangerSketch>,
  own_minimums: List<(u8, Amount)>,
}

// What the engineer means to say, with no help from the code that reads it.
pub data Description {
  title: Text,
  units: Units,
  minimum_gap: NonNegative,
  own_minimums: Map<Text, NonNegative>,
  listings: List<Listing>,
}

fn picked(listings: [Listing], side: Side, pick: u8) -> Size {
  choices = List.filled_by(listings.size, index => index).filter(at => listings[at].side == side)
  choices[Int(pick) % choices.size]
}

pub fn Sketch.description(self) -> Description {
  var listings = @more_streams.first_items(5).map(((side, stream)) => stream.listing(side))
  listings.extend([@hot.listing(:hot), @cold.listing(:cold)])
  for id, ExchangerSketch { name, heat, pick } in @exchangers.first_items(24) {
    entry = Entry { name: "{name.text()} {id}", heat: heat.size(), line: 1 }
    hot = picked(listings, :hot, pick.hot)
    listings[hot].entries.push(entry)
    cold = picked(listings, :cold, pick.cold)
    edit order = listings[cold].entries
    order.insert(Int(pick.place) % (order.size + 1), entry)
  }

  names = listings.flat_map(listing => listing.entries.map(entry => entry.name))
  var own_minimums = Map<Text, NonNegative>()
  for (pick, gap) in @own_minimums {
    if not names.is_empty() { own_minimums[names[Int(pick) % names.size]] = gap.size() }
  }

  units = @units.map(((temperature, heat)) => Units {
    temperature: temperature.content.replace(" ", "-"),
    heat: heat.content.replace(" ", "-"),
  })

  Description {
    title: @title.text(),
    units: units else Units {},
    minimum_gap: @minimum_gap.size(),
    own_minimums,
    listings,
  }
}

// A plant with only a few small numbers, so that temperatures tie and streams land on their
// targets.
pub data Huddle {
  minimum_gap: u8,
  streams: [(u8, u8?, u8); 5],
  exchangers: List<(u8, Pick)>,
  own_minimums: List<(u8, u8)>,
}

pub fn Huddle.description(self) -> Description {
  name = Name { first: :letter, more: [] }
  streams = @streams.map(((start, target, per_degree)) => StreamSketch {
    name,
    start: :whole(start % 12),
    is_below_zero: false,
    target: target.map(it => Amount.whole(it % 12)),
    per_degree: :whole(per_degree % 3 + 1),
  })

  sketched = Sketch {
    title: name,
    units: none,
    minimum_gap: :whole(@minimum_gap % 3),
    hot: streams[0],
    cold: streams[1],
    more_streams: [(:cold, streams[2]), (:hot, streams[3]), (:cold, streams[4])],
    exchangers: @exchangers.first_items(4)
      .map(((heat, pick)) => ExchangerSketch { name, heat: :whole(heat % 5), pick }),
    own_minimums: @own_minimums.map(((pick, gap)) => (pick, Amount.whole(gap % 5))),
  }

  sketched.description()
}

// Gives every exchanger a minimum of its own, below the plant's.
pub fn Huddle.with_lower_minimums(self, allowed: u8) -> Description {
  var written = Description { ..@description(), minimum_gap: 6 }
  for entry in written.listings.flat_map(listing => listing.entries) {
    written.own_minimums[entry.name] = NonNegative(allowed % 3)
  }

  written
}

// The minimum that applies to an exchanger.
pub fn Description.minimum_of(self, name: Str) -> NonNegative {
  @own_minimums.get(name) else @minimum_gap
}

// The plant's file.
pub fn Description.text(self) -> Text {
  var text = "title {@title}\nunits {@units.temperature} {@units.heat}\n"
  text.add("minimum-gap {@minimum_gap}\n")
  for name, gap in @own_minimums { text.add("gap-for {name} {gap}\n") }
  for Listing { name, side, start, target, per_degree, entries } in @listings {
    text.add("{side.name} {name}\nstart {start}\nper-degree {per_degree}\n")
    if target is some(end) { text.add("target {end}\n") }
    for entry in entries { text.add("exchanger {entry.name} {entry.heat}\n") }
  }

  text
}

pub table Ending      | content: Str {
  lf                  | "\n"
  crlf                | "\r\n"
  cr                  | "\r"
  vertical_tab        | "\u{b}"
  form_feed           | "\u{c}"
  next_line           | "\u{85}"
  line_separator      | "\u{2028}"
  paragraph_separator | "\u{2029}"
}

// How an editor saves a file. The lines take turns among the endings.
pub data Editor { has_byte_order_mark: Bool, ending: Ending, more_endings: List<Ending> }

// Replaces each LF in `text`.
pub fn Editor.saved(self, text: Str) -> Text {
  endings = [@ending] + @more_endings
  var saved: Text = if @has_byte_order_mark { "\u{feff}" } else { "" }
  for index, line in text.split('\n').list() {
    if index > 0 {
      ending = endings[(index - 1) % endings.size]

      // An LF just after a CR would only make that ending a CRLF.
      saved.add(if ending is :lf and saved.ends_with("\r") { "\r\n" } else { ending.content })
    }

    saved.add(line)
  }

  saved
}

fn shown(name: Str) -> Text { name.replace(Piece.control.content, "\u{fffd}".repeat(8)) }

// XML can't hold a control character, so a picture has U+FFFD in its place.
pub fn Description.as_shown(self) -> Description {
  Description {
    title: shown(@title),
    units: Units { temperature: shown(@units.temperature), heat: shown(@units.heat) },
    minimum_gap: @minimum_gap,
    own_minimums: Map.of_pairs(@own_minimums.map((name, gap) => (shown(name), gap))),
    listings: @listings.map(listing => Listing {
      ..listing,
      name: shown(listing.name),
      entries: listing.entries.map(entry => Entry { ..entry, name: shown(entry.name) }),
    }),
  }
}

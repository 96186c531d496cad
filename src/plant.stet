// A plant's streams, and the exchangers that join them.

pub type Number = Decimal(6)
pub type NonNegative = Number where it >= 0
pub type Positive = Number where it > 0

pub table Side | opposite: Side {
  hot          | :cold
  cold         | :hot
}

// `exchangers` holds indexes into the plant's exchangers, in the order that the stream meets them.
pub data Stream {
  name: Text,
  side: Side,
  start: Number,
  per_degree: Positive,
  exchangers: List<Size> = [],
}

// A place on a stream. The first exchanger that the stream meets is at position 0.
pub data Stop { stream: Size, position: Size }

pub data Exchanger { name: Text, heat: NonNegative, hot: Stop, cold: Stop }

pub fn Exchanger.stop(self, side: Side) -> Stop {
  match side {
    :hot => @hot
    :cold => @cold
  }
}

pub type Plant { pub readonly streams: List<Stream>, pub readonly exchangers: List<Exchanger> }
  where has_both_ends(streams, exchangers), has_no_stray_end(streams, exchangers)

// Each exchanger is listed where it says that it is, on a hot stream and on a cold one.
fn has_both_ends(streams: [Stream], exchangers: [Exchanger]) -> Bool {
  every id in 0..exchangers.size {
    is_listed_at(streams, exchangers[id].hot, :hot, id)
      and is_listed_at(streams, exchangers[id].cold, :cold, id)
  }
}

// No exchanger is listed anywhere else.
fn has_no_stray_end(streams: [Stream], exchangers: [Exchanger]) -> Bool {
  every index, stream in streams {
    every position, id in stream.exchangers {
      id < exchangers.size and exchangers[id].stop(stream.side) == Stop { stream: index, position }
    }
  }
}

fn is_listed_at(streams: [Stream], stop: Stop, side: Side, id: Int) -> Bool {
  stop.stream < streams.size
    and streams[stop.stream].side == side
    and stop.position < streams[stop.stream].exchangers.size
    and streams[stop.stream].exchangers[stop.position] == id
}

// A stream as the engineer lists it, before its exchangers are matched up by name.
pub data Listing {
  name: Text,
  side: Side,
  start: Number,
  per_degree: Positive,
  entries: List<Entry> = [],
}

pub data Entry { name: Text, heat: NonNegative, line: Int }

// A fault in what the engineer wrote.
pub data Mistake { line: Int, message: Text }

// Where each exchanger's name is listed on one side, in the order of the listings.
fn find_stops(listings: [Listing], side: Side) -> Map<Text, Stop> {
  var stops = Map<Text, Stop>()
  for stream, listing in listings {
    if listing.side != side { continue }
    for position, entry in listing.entries {
      if stops.get(entry.name) is some(earlier) {
        line = entry_at(listings, earlier).line
        fail Mistake {
          line: entry.line,
          message: "{entry.name} is already on a {side.name} stream, at line {line}",
        }
      }

      stops[entry.name] = Stop { stream, position }
    }
  }

  stops
}

fn entry_at(listings: [Listing], stop: Stop) -> read Entry {
  listings[stop.stream].entries[stop.position]
}

fn unmatched(entry: Entry, missing_side: Side) -> Mistake {
  Mistake { line: entry.line, message: "{entry.name} isn't on any {missing_side.name} stream" }
}

pub fn number_text(number: Number) -> Text { number.text().without_trailing_zeros() }

// Pairs each exchanger on a hot stream with the one of the same name on a cold stream.
pub fn Plant.join(listings: [Listing]) -> Plant {
  hot_stops = find_stops(listings, :hot)
  cold_stops = find_stops(listings, :cold)

  var exchangers = List<Exchanger>(), ids = Map<Text, Size>()
  for name, hot in hot_stops {
    on_hot = entry_at(listings, hot)
    cold = cold_stops.get(name) else fail unmatched(on_hot, :cold)
    on_cold = entry_at(listings, cold)
    if on_cold.heat != on_hot.heat {
      fail Mistake {
        line: on_cold.line,
        message: "{name} transfers {number_text(on_cold.heat)} here, "
          + "but {number_text(on_hot.heat)} at line {on_hot.line}",
      }
    }

    ids[name] = exchangers.size
    exchangers.push(Exchanger { name, heat: on_hot.heat, hot, cold })
  }

  var streams = List<Stream>()
  for listing in listings {
    Listing { name, side, start, per_degree, entries } = listing
    var stream = Stream { name, side, start, per_degree }
    for entry in entries {
      stream.exchangers.push(ids.get(entry.name) else fail unmatched(entry, :hot))
    }

    streams.push(stream)
  }

  Plant { streams, exchangers }
}

// A plant's streams, and the exchangers that join them.

pub type Number = Decimal(6)
pub type NonNegative = Number where it >= 0
pub type Positive = Number where it > 0

pub table Side | opposite: Side {
  hot          | :cold
  cold         | :hot
}

// A hot stream can't aim above its start, nor a cold one below.
pub fn can_aim_for(side: Side, start: Number, target: Number?) -> Bool {
  end = target else return true
  if side is :hot { end <= start } else { end >= start }
}

// `exchangers` holds indexes into the plant's exchangers, in the order that the stream meets them.
pub data Stream {
  name: Text,
  side: Side,
  start: Number,
  target: Number? = none,
  per_degree: Positive,
  exchangers: List<Size> = [],
} where can_aim_for(side, start, target)

// A place on a stream. The first exchanger that the stream meets is at position 0.
pub data Stop { stream: Size, position: Size }

pub data Exchanger {
  name: Text,
  heat: NonNegative,
  hot: Stop,
  cold: Stop,
  own_minimum: NonNegative? = none,
}

pub fn Exchanger.stop(self, side: Side) -> Stop {
  match side {
    :hot => @hot
    :cold => @cold
  }
}

pub type Plant { pub readonly streams: List<Stream>, pub readonly exchangers: List<Exchanger> }
  where has_both_ends(streams, exchangers), has_no_stray_end(streams, exchangers)

// The streams' indexes in the diagram's order, which has the hot ones first.
pub fn Plant.top_to_bottom(self) -> List<Size> {
  indexes = List.filled_by(@streams.size, index => Size(index))
  indexes.sorted_by(index => @streams[index].side is :cold)
}

// Whether any exchanger has a minimum gap of its own.
pub fn Plant.has_own_minimums(self) -> Bool {
  @exchangers.any(exchanger => exchanger.own_minimum is not none)
}

// Each exchanger is listed where it says that it is, on a hot stream and on a cold one.
fn has_both_ends(streams: [Stream], exchangers: [Exchanger]) -> Bool {
  every id in 0..exchangers.size {
    is_listed_at(streams, exchangers[id].hot, :hot, id)
      and is_listed_at(streams, exchangers[id].cold, :cold, id)
  }
}

// No exchanger is listed anywhere else.
fn has_no_stray_end(streams: [Stream], exchangers: [Exchanger]) -> Bool {
  every index, stream in streams {
    every position, id in stream.exchangers {
      id < exchangers.size and exchangers[id].stop(stream.side) == Stop { stream: index, position }
    }
  }
}

fn is_listed_at(streams: [Stream], stop: Stop, side: Side, id: Int) -> Bool {
  stop.stream < streams.size
    and streams[stop.stream].side == side
    and stop.position < streams[stop.stream].exchangers.size
    and streams[stop.stream].exchangers[stop.position] == id
}

// A stream as the engineer lists it, before its exchangers are matched up by name.
pub data Listing {
  name: Text,
  side: Side,
  start: Number,
  target: Number? = none,
  per_degree: Positive,
  entries: List<Entry> = [],
} where can_aim_for(side, start, target)

pub data Entry { name: Text, heat: NonNegative, line: Int }

// One exchanger's minimum gap, in place of the plant's.
pub data OwnMinimum { gap: NonNegative, line: Int }

// A fault in what the engineer wrote.
pub data Mistake { line: Int, message: Text }

// The plant has the listed streams, in order, and each has its listed exchangers, in order.
spec fn is_as_listed(plant: Plant, listings: [Listing]) -> Bool {
  plant.streams.size == listings.size and every index, listing in listings {
    matches(plant.streams[index], plant.exchangers, listing)
  }
}

spec fn matches(stream: Stream, exchangers: [Exchanger], listing: Listing) -> Bool {
  stream.name == listing.name
    and stream.side == listing.side
    and stream.start == listing.start
    and stream.target == listing.target
    and stream.per_degree == listing.per_degree
    and stream.exchangers.size == listing.entries.size
    and every position, entry in listing.entries {
      id = stream.exchangers[position]
      id < exchangers.size
        and exchangers[id].name == entry.name
        and exchangers[id].heat == entry.heat
    }
}

// No name is listed twice on this side.
spec fn has_no_repeat(listings: [Listing], side: Side) -> Bool {
  every i, a in listings {
    every j, b in listings {
      every p in 0..a.entries.size {
        every q in 0..b.entries.size {
          if a.side == side and b.side == side and a.entries[p].name == b.entries[q].name {
            i == j and p == q
          }
        }
      }
    }
  }
}

spec fn has_partner(listings: [Listing], side: Side, entry: Entry) -> Bool {
  any listing in listings {
    listing.side == side.opposite
      and any other in listing.entries { other.name == entry.name and other.heat == entry.heat }
  }
}

// Each name is on exactly one hot stream and one cold stream, with the same heat.
spec fn are_paired(listings: [Listing]) -> Bool {
  has_no_repeat(listings, :hot) and has_no_repeat(listings, :cold) and every listing in listings {
    every entry in listing.entries { has_partner(listings, listing.side, entry) }
  }
}

spec fn is_listed(listings: [Listing], name: Str) -> Bool {
  any listing in listings {
    any entry in listing.entries { entry.name == name }
  }
}

spec fn is_named_at(listings: [Listing], stop: Stop, side: Side, name: Str) -> Bool {
  stop.stream < listings.size
    and listings[stop.stream].side == side
    and stop.position < listings[stop.stream].entries.size
    and listings[stop.stream].entries[stop.position].name == name
}

// The first `count` entries of a listing are in `stops`.
spec fn has_stops(stops: Map<Text, Stop>, listings: [Listing], stream: Int, count: Int) -> Bool {
  every position in 0..count {
    stops.get(listings[stream].entries[position].name) is some(stop)
      and stop.stream == stream
      and stop.position == position
  }
}

// Where each exchanger's name is listed on one side, in the order of the listings.
fn find_stops(listings: [Listing], side: Side) -> Map<Text, Stop> {
  claim succeeds == has_no_repeat(listings, side)
  claim if succeeds {
    every name, stop in result { is_named_at(listings, stop, side, name) }
  }

  claim if succeeds {
    every stream, listing in listings {
      listing.side != side or has_stops(result, listings, stream, listing.entries.size)
    }
  }

  var stops = Map<Text, Stop>()
  for stream, listing in listings {
    if listing.side != side { continue }
    for position, entry in listing.entries {
      invariant every name, stop in stops {
        is_named_at(listings, stop, side, name)
          and (stop.stream < stream or (stop.stream == stream and stop.position < position))
      }

      invariant every done in 0..stream {
        listings[done].side != side or has_stops(stops, listings, done, listings[done].entries.size)
      }

      invariant has_stops(stops, listings, stream, position)

      if stops.get(entry.name) is some(earlier) {
        line = entry_at(listings, earlier).line
        fail Mistake {
          line: entry.line,
          message: "{entry.name} is already on a {side.name} stream, at line {line}",
        }
      }

      stops[entry.name] = Stop { stream, position }
    }
  }

  stops
}

fn entry_at(listings: [Listing], stop: Stop) -> read Entry {
  listings[stop.stream].entries[stop.position]
}

fn unmatched(entry: Entry, missing_side: Side) -> Mistake {
  Mistake { line: entry.line, message: "{entry.name} isn't on any {missing_side.name} stream" }
}

pub fn number_text(number: Number) -> Text { number.text().without_trailing_zeros() }

// Pairs each exchanger on a hot stream with the one of the same name on a cold stream.
// `own_minimums` are by the exchangers' names.
pub fn Plant.join(listings: [Listing], own_minimums: Map<Text, OwnMinimum> = Map()) -> Plant {
  claim never panics
  claim succeeds
    == (are_paired(listings) and every name, _ in own_minimums { is_listed(listings, name) })
  claim if succeeds { is_as_listed(result, listings) }
  claim if succeeds {
    every exchanger in result.exchangers {
      exchanger.own_minimum == own_minimums.get(exchanger.name)?.gap
    }
  }

  hot_stops = find_stops(listings, :hot)
  cold_stops = find_stops(listings, :cold)

  var exchangers = List<Exchanger>(), ids = Map<Text, Size>()
  for name, hot in hot_stops {
    invariant every known, id in ids { id < exchangers.size and exchangers[id].name == known }
    invariant every known, _ in hot_stops { ids.has(known) == not _rest.has(known) }
    invariant every id, exchanger in exchangers {
      ids.get(exchanger.name) == id
        and hot_stops.get(exchanger.name) == exchanger.hot
        and cold_stops.get(exchanger.name) == exchanger.cold
        and entry_at(listings, exchanger.hot).heat == exchanger.heat
        and entry_at(listings, exchanger.cold).heat == exchanger.heat
        and own_minimums.get(exchanger.name)?.gap == exchanger.own_minimum
    }

    on_hot = entry_at(listings, hot)
    cold = cold_stops.get(name) else fail unmatched(on_hot, :cold)
    on_cold = entry_at(listings, cold)
    if on_cold.heat != on_hot.heat {
      fail Mistake {
        line: on_cold.line,
        message: "{name} transfers {number_text(on_cold.heat)} here, "
          + "but {number_text(on_hot.heat)} at line {on_hot.line}",
      }
    }

    ids[name] = exchangers.size
    own_minimum = own_minimums.get(name)?.gap
    exchangers.push(Exchanger { name, heat: on_hot.heat, hot, cold, own_minimum })
  }

  var streams = List<Stream>()
  for index, listing in listings {
    invariant streams.size == index
    invariant every done, stream in streams { matches(stream, exchangers, listings[done]) }

    Listing { name, side, start, target, per_degree, entries } = listing
    var stream = Stream { name, side, start, target, per_degree }
    for position, entry in entries {
      invariant stream.exchangers.size == position
      invariant every done, id in stream.exchangers { ids.get(entries[done].name) == id }

      stream.exchangers.push(ids.get(entry.name) else fail unmatched(entry, :hot))
    }

    streams.push(stream)
  }

  for name, own in own_minimums {
    if not ids.has(name) {
      fail Mistake { line: own.line, message: "no exchanger is named {name}" }
    }
  }

  Plant { streams, exchangers }
}

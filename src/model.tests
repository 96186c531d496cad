// Slow, plain models of the columns and the temperatures, which share no code with the real ones.
import big { Integer }
import ./plant { Listing, Number, Plant, Side }
import ./plant_file { Units }
import ./sketch { Description }

// Starts every end in column 0, and pushes ends to the right until all the orders hold and all the
// straight links are level. If that goes on for longer than any layout could need, there's none.
// The result has the hot and the cold column of each exchanger.
pub fn leftmost_columns(plant: Plant, may_bend: [Bool]) -> List<(Int, Int)>? {
  var hot = List.filled(may_bend.size, 0), cold = copy hot
  for _ in 0..=2 * may_bend.size {
    before = (hot, cold)
    for stream in plant.streams {
      for position in 1..stream.exchangers.size {
        earlier = stream.exchangers[position - 1]
        later = stream.exchangers[position]
        match stream.side {
          :hot => hot[later] = max(hot[later], hot[earlier] + 1)
          :cold => cold[earlier] = max(cold[earlier], cold[later] + 1)
        }
      }
    }

    for id, is_free in may_bend {
      if is_free { continue }
      hot[id] = max(hot[id], cold[id])
      cold[id] = hot[id]
    }

    if (hot, cold) == before { return List.filled_by(hot.size, id => (hot[id], cold[id])) }
  }

  none
}

// An exact number, whose bottom is above 0.
pub data Ratio { top: Integer, bottom: Integer }

pub fn exact(number: Number) -> Ratio {
  Ratio { top: Integer.from_int(number.units), bottom: Integer.from_int(1_000_000) }
}

fn Ratio.less(self, other: Ratio) -> Ratio {
  Ratio {
    top: @top.mul(other.bottom).sub(other.top.mul(@bottom)),
    bottom: @bottom.mul(other.bottom),
  }
}

fn Ratio.plus(self, other: Ratio) -> Ratio { @less(exact(0).less(other)) }

fn Ratio.times(self, factor: Number) -> Ratio {
  Ratio { top: @top.mul_int(factor.units), bottom: @bottom.mul_int(1_000_000) }
}

pub fn Ratio.is_under(self, other: Ratio) -> Bool { @less(other).top.negative }

// Rounds by long division, a digit at a time.
pub fn Ratio.text(self, places: Size = 2) -> Text {
  var rest = @top.abs(), digits = Integer.from_int(0)
  for _ in 0..=places {
    step = rest.div_rem_floor(@bottom) else panic("the bottom is above 0")
    digits = digits.mul_int(10).add(step.quotient)
    rest = step.remainder.mul_int(10)
  }

  if rest.compare(@bottom.mul_int(5)) >= 0 { digits = digits.add_int(1) }
  padded = digits.decimal().pad_start(places + 1, '0')
  point = padded.size - places
  sign = if @top.negative and not digits.is_zero() { "-" } else { "" }
  "{sign}{padded[..point]}.{padded[point..]}".without_trailing_zeros()
}

// The shortest rounding, to two places or more, that reads as under the same limits.
pub fn Ratio.text_beside(self, limits: [Number]) -> Text {
  var places: Size = 2
  loop {
    (whole, decimals) = @text(places).cut('.')
    read_back = Ratio {
      top: Integer.parse_decimal(whole + (decimals else "")) else panic("it's a number"),
      bottom: Integer.from_int(10).pow((decimals else "").size),
    }

    if limits.all(limit => read_back.is_under(exact(limit)) == @is_under(exact(limit))) {
      return @text(places)
    }

    places += 1
  }
}

// The shortest rounding, to two places or more, that isn't a false 0.
pub fn Ratio.heat_text(self) -> Text {
  var places: Size = 2
  while @text(places) == "0" and not @top.is_zero() { places += 1 }
  @text(places)
}

// A stream's temperature after its first `count` exchangers.
pub fn temperature(listing: Listing, count: Size) -> Ratio {
  var reached = exact(listing.start)
  for entry in listing.entries[..count] {
    lost = if listing.side is :hot { entry.heat.units } else { -entry.heat.units }
    reached = reached.less(Ratio {
      top: Integer.from_int(lost),
      bottom: Integer.from_int(listing.per_degree.units),
    })
  }

  reached
}

fn inlet_and_outlet(listings: [Listing], side: Side, name: Str) -> (Ratio, Ratio) {
  for listing in listings {
    at = listing.entries.find_where(entry => entry.name == name) else continue
    if listing.side == side {
      return (temperature(listing, at), temperature(listing, at + 1))
    }
  }

  panic("the exchanger is listed on each side")
}

pub fn gap(listings: [Listing], name: Str) -> Ratio {
  (hot_in, hot_out) = inlet_and_outlet(listings, :hot, name)
  (cold_in, cold_out) = inlet_and_outlet(listings, :cold, name)
  (first, second) = (hot_in.less(cold_out), hot_out.less(cold_in))
  if second.is_under(first) { second } else { first }
}

pub fn is_flagged(written: Description, name: Str) -> Bool {
  gap(written.listings, name).is_under(exact(written.minimum_of(name)))
}

pub fn gap_label(written: Description, name: Str) -> Text {
  (smallest, degrees) = (gap(written.listings, name), written.units.temperature)
  var label = "gap {smallest.text_beside([written.minimum_of(name), 0])} {degrees}"
  if written.own_minimums.get(name) is some(own) {
    label.add(", minimum {exact(own).text(places: 6)} {degrees}")
  }

  if smallest.is_under(exact(0)) {
    label.add(", crossed")
  } else if is_flagged(written, name) {
    label.add(", too low")
  }

  label
}

fn end_temperature(listing: Listing) -> Ratio {
  listing.target.map(target => exact(target)) else temperature(listing, listing.entries.size)
}

// `label` is the duty as it's shown, and any remark.
pub data Utility { kind: Text, duty: Ratio, label: Text }

pub fn utility(listing: Listing, unit: Str) -> Utility? {
  (reached, end) = (temperature(listing, listing.entries.size), end_temperature(listing))
  (kind, difference, wrong_side) = if reached.is_under(end) {
    ("heater", end.less(reached), Side.hot)
  } else if end.is_under(reached) {
    ("cooler", reached.less(end), Side.cold)
  } else {
    return none
  }

  duty = difference.times(listing.per_degree)
  remark = if listing.side == wrong_side { ", past target" } else { "" }
  Utility { kind, duty, label: "{duty.heat_text()} {unit}{remark}" }
}

// The heat that one side's streams give or take above a temperature, or in all.
fn heat_above(listings: [Listing], side: Side, floor: Ratio?) -> Ratio {
  var total = exact(0)
  for listing in listings.filter(each => each.side == side) {
    (start, end) = (exact(listing.start), end_temperature(listing))
    (low, high) = if start.is_under(end) { (start, end) } else { (end, start) }
    from = if floor is some(level) and low.is_under(level) { level } else { low }
    if from.is_under(high) {
      total = total.plus(high.less(from).times(listing.per_degree))
    }
  }

  total
}

pub data Least { heating: Ratio, cooling: Ratio, pinch: (Ratio, Ratio)? }

// Adds up the whole shortfall afresh at each stream's start and end, and a gap above each.
pub fn least(listings: [Listing], minimum_gap: Number) -> Least {
  apart = exact(minimum_gap)
  ends = listings.flat_map(listing => [exact(listing.start), end_temperature(listing)])
  var heating = exact(0), highest = exact(0)
  for level in ends + ends.map(end => end.plus(apart)) {
    shortfall =
      heat_above(listings, :cold, level.less(apart)).less(heat_above(listings, :hot, level))
    if heating.is_under(shortfall)
        or (not shortfall.is_under(heating) and highest.is_under(level)) {
      heating = shortfall
      highest = level
    }
  }

  cooling = heating.plus(heat_above(listings, :hot, none)).less(heat_above(listings, :cold, none))
  if heating.top.is_zero() or cooling.top.is_zero() {
    return Least { heating, cooling, pinch: none }
  }

  Least { heating, cooling, pinch: (highest, highest.less(apart)) }
}

// The report's lines from what's recovered on.
pub fn totals(written: Description) -> List<Text> {
  Description { listings, minimum_gap, own_minimums, units, .. } = written
  var recovered = exact(0), heating = exact(0), cooling = exact(0)
  for listing in listings {
    for entry in listing.entries {
      if listing.side is :cold { recovered = recovered.plus(exact(entry.heat)) }
    }

    Utility { kind, duty, .. } = utility(listing, units.heat) else continue
    if kind == "heater" { heating = heating.plus(duty) } else { cooling = cooling.plus(duty) }
  }

  lowest = min(minimum_gap, own_minimums.values().min() else minimum_gap)
  best = least(listings, lowest)
  Units { temperature: degrees, heat } = units
  var lines: List<Text> = [
    "recovered: {recovered.heat_text()} {heat}",
    "heating: {heating.heat_text()} {heat}, least {best.heating.heat_text()} {heat}",
    "cooling: {cooling.heat_text()} {heat}, least {best.cooling.heat_text()} {heat}",
    match best.pinch {
      some((hot, cold)) => "pinch: hot {hot.text()} {degrees}, cold {cold.text()} {degrees}"
      none => "pinch: none"
    },
  ]

  if not own_minimums.is_empty() {
    assumed = exact(lowest).text(places: 6)
    lines.push("the least assumes a minimum gap of {assumed} {degrees} everywhere")
  }

  match listings.filter(listing => listing.target is none).size {
    0 => {}
    1 => lines.push("the least counts only heat already exchanged on 1 stream with no target")
    count =>
      lines.push("the least counts only heat already exchanged on {count} streams with no target")
  }

  lines
}

pub fn report(written: Description) -> List<Text> {
  Description { listings, units, .. } = written
  Units { temperature: degrees, heat } = units
  hot = listings.filter(listing => listing.side is :hot)
  var lines = (hot + listings.filter(listing => listing.side is :cold)).map(listing => {
    span = "{exact(listing.start).text()} to {end_temperature(listing).text()} {degrees}"
    bought = utility(listing, heat).map(it => ", {it.kind} {it.label}") else ""
    "{listing.side.name} {listing.name}: {span}{bought}"
  })

  for entry in hot.flat_map(listing => listing.entries) {
    var line = "exchanger {entry.name}: {exact(entry.heat).text(places: 6)} {heat}"
    for side in Side.all {
      (inlet, outlet) = inlet_and_outlet(listings, side, entry.name)
      line.add(", {side.name} {inlet.text()} to {outlet.text()} {degrees}")
    }

    lines.push("{line}, {gap_label(written, entry.name)}")
  }

  lines + totals(written)
}

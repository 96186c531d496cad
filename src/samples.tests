// Plants that several modules' tests use.
import ./plant { Entry, Listing, NonNegative, Number, Plant, Positive, Side }
import ./plant_file

pub const orange_juice_text: Str = embed "../examples/orange-juice.txt"
pub const pasteurizer_text: Str = embed "../examples/pasteurizer.txt"
pub const targets_text: Str = embed "../examples/targets.txt"

pub fn orange_juice() -> Plant { plant_file.parse(orange_juice_text).plant }

// The plant in README.md, with this heat in its regenerator.
pub fn pasteurizer(heat: NonNegative = 950) -> Text {
  """
    minimum-gap 10
    hot Pasteurized juice
      start 95
      target 4
      per-degree 19
      exchanger Regenerator {heat}
    cold Fresh juice
      start 12
      target 95
      per-degree 19
      exchanger Regenerator {heat}

    """
}

// "Regenerator" has a gap of 5 °C, where the plant's minimum is 10.
pub fn two_regenerators() -> Text {
  pasteurizer(1482)
    + "hot Rinse\nstart 30\nper-degree 1\nexchanger Regenerator 2 1\n"
    + "cold Brine\nstart 0\nper-degree 1\nexchanger Regenerator 2 1\n"
}

// At its minimum gap of 10 °C, this plant buys just the least.
pub const four_streams = """
  minimum-gap 10
  cold Wash water
    start 20
    target 135
    per-degree 2
    exchanger D 30
    exchanger C 90
    exchanger B 90
  hot Dryer exhaust
    start 170
    target 60
    per-degree 3
    exchanger A 240
    exchanger C 90
  cold Boiler feed
    start 80
    target 140
    per-degree 4
    exchanger A 240
  hot Peel oil
    start 150
    target 30
    per-degree 1.5
    exchanger B 90
    exchanger D 30
  """

// Its orders conflict, E2 is flagged, and it needs a heater and a cooler.
pub const peel_and_pulp = """
  minimum-gap 25
  hot Peel & pulp
    start 90
    target 30
    per-degree 2
    exchanger E1 60
    exchanger E2 40
  cold Wash water
    start 10
    target 60
    per-degree 4
    exchanger E1 60
    exchanger E2 40

  """

// The regenerator's gap is 8 °C, and the economizer's is 28 °C.
const dryer = """
  minimum-gap 5
  hot Juice
    start 95
    target 4
    per-degree 19
    exchanger Regenerator 1425
  hot Dryer exhaust
    start 110
    per-degree 14
    exchanger Boiler economizer 210
  cold Feed
    start 12
    target 95
    per-degree 19
    exchanger Regenerator 1425
  cold Boiler feed
    start 40
    target 105
    per-degree 5
    exchanger Boiler economizer 210
  """

// That plant, with one more line at this line number.
pub fn dryer_with(number: Int, line: Str) -> Text {
  var lines = dryer.lines().map(each => "{each}")
  lines.insert(number - 1, line)
  lines.join("\n")
}

// Two streams and one exchanger. Each stream is given as its start and its heat per degree.
pub fn pair(hot: (Number, Positive), cold: (Number, Positive), heat: NonNegative) -> Plant {
  entries: List<Entry> = [Entry { name: "E", heat, line: 1 }]
  Plant.join([
    Listing { name: "Hot", side: :hot, start: hot.0, per_degree: hot.1, entries },
    Listing { name: "Cold", side: :cold, start: cold.0, per_degree: cold.1, entries },
  ])
}

fn listing(side: Side, names: [Str]) -> Listing {
  Listing {
    name: side.name,
    side,
    start: if side is :hot { 150 } else { 10 },
    per_degree: 3,
    entries: names.map(name => Entry { name, heat: 70, line: 1 }),
  }
}

// Each stream is given as the names of its exchangers, in the order that it meets them.
pub fn with_orders(hot: [Str], cold: [Str]) -> Plant {
  Plant.join(
    hot.map(order => listing(:hot, order.words().list()))
      + cold.map(order => listing(:cold, order.words().list()))
  )
}

// An exchanger of a generated plant. It picks two streams, and a place in the cold one's order.
pub data Pick { hot: u8, cold: u8, place: u8 }

pub fn generated(picks: [Pick], streams_per_side: Size = 3) -> Plant {
  var hot = List.filled(streams_per_side, List<Text>()), cold = copy hot
  for id, pick in picks {
    hot[Int(pick.hot) % streams_per_side].push("E{id}")
    edit order = cold[Int(pick.cold) % streams_per_side]
    order.insert(Int(pick.place) % (order.size + 1), "E{id}")
  }

  hot_orders = hot.map(names => names.join(" "))
  cold_orders = cold.map(names => names.join(" "))
  with_orders(hot_orders.map(order => order[..]), cold_orders.map(order => order[..]))
}

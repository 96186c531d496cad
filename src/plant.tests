fn listing(side: Side, entries: [(Str, NonNegative, Int)]) -> Listing {
  Listing {
    name: "Juice",
    side,
    start: 20,
    per_degree: 1,
    entries: entries.map(((name, heat, line)) => Entry { name, heat, line }),
  }
}

test "exchangers are paired by name, and keep each stream's order" {
  plant = Plant.join([
    listing(:cold, [("B", 7, 1), ("A", 5, 2)]),
    listing(:hot, [("A", 5, 3), ("B", 7, 4)]),
  ])
  expect plant.streams.map(stream => stream.exchangers) == [[1, 0], [0, 1]]
  expect plant.exchangers[0] == Exchanger {
    name: "A",
    heat: 5,
    hot: Stop { stream: 1, position: 0 },
    cold: Stop { stream: 0, position: 1 },
  }
}

test "an exchanger on one side only is refused" {
  side = each(Side.all)
  expect Plant.join([listing(side, [("A", 5, 3)])]) fails Mistake {
    line: 3,
    message: "A isn't on any {side.opposite.name} stream",
  }
}

test "an exchanger that's twice on one side is refused" {
  expect Plant.join([
    listing(:hot, [("A", 5, 1), ("A", 5, 2)]),
    listing(:cold, [("A", 5, 3)]),
  ]) fails Mistake { line: 2, message: "A is already on a hot stream, at line 1" }
  expect Plant.join([listing(:cold, [("A", 5, 1)]), listing(:cold, [("A", 5, 2)])]) fails Mistake {
    line: 2,
    message: "A is already on a cold stream, at line 1",
  }
}

test "an exchanger has to take in the heat that it gives out" {
  expect Plant.join([
    listing(:hot, [("A", 5, 1)]),
    listing(:cold, [("A", 5.000001, 2)]),
  ]) fails Mistake { line: 2, message: "A transfers 5.000001 here, but 5 at line 1" }
}

type Name = a | b

test "listings are accepted just when each name is once on each side" (
  drawn: List<(Side, List<Name>)>,
) {
  listings = drawn.map(((side, names)) => listing(side, names.map(name => (name.name, 1, 1))))
  is_paired = Name.all.all(name => {
    times = Side.all.map(side => {
      drawn.sum(stream => if stream.0 == side { stream.1.count(each => each == name) } else { 0 })
    })

    times == [0, 0] or times == [1, 1]
  })

  plant = Plant.join(listings) catch _ {
    expect not is_paired
    return
  }

  expect is_paired
  for index, stream in plant.streams {
    expect stream.exchangers.map(id => plant.exchangers[id].name)
      == listings[index].entries.map(entry => entry.name)
  }
}

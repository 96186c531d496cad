// Why no columns at all fit a plant that has a jam, and none are further left than `pack`'s.
part of columns

// The column of the end that has `passed` others to its left on a stream.
spec fn column_at(plant: Plant, links: [Link], stream: Size, passed: Size) -> Int {
  end = next_end(plant, stream, passed) else return 0
  links[end.exchanger].column(plant.streams[stream].side)
}

// A waiting stream's next end is to the right of the next end on the stream that it's waiting for.
// In a jam that's waiting too, and so on, but columns can't go on falling for ever.
proof fn waiting_never_fits(
  plant: Plant,
  may_bend: [Bool],
  cut: [Size],
  links: [Link],
  stream: Size,
) {
  require fits(plant, may_bend, links), is_stuck(plant, may_bend, cut), stream < cut.size
  claim cut[stream] == plant.streams[stream].exchangers.size
  decreases column_at(plant, links, stream, cut[stream])

  if next_end(plant, stream, cut[stream]) is some(end) {
    waiting_never_fits(plant, may_bend, cut, links, end.other_stream)
  }
}

proof fn fitting_has_no_jam(plant: Plant, may_bend: [Bool], links: [Link]) {
  require fits(plant, may_bend, links)
  claim not has_jam(plant, may_bend)

  prove every cut: List<Size> {
    if is_stuck(plant, may_bend, cut) {
      every index, stream in plant.streams { cut[index] == stream.exchangers.size }
    }
  } by {
    prove every index, stream in plant.streams { cut[index] == stream.exchangers.size } by {
      waiting_never_fits(plant, may_bend, cut, links, index)
    }
  }
}

// No end that's placed is to the right of where `other` has it, and `other` has none of the rest to
// the left of `column`.
spec fn keeps_left_of(plant: Plant, placed: [List<Size>], column: Int, other: [Link]) -> Bool {
  every stream, row in placed {
    (every at in 0..row.size { row[at] <= column_at(plant, other, stream, at) })
      and (row.size == plant.streams[stream].exchangers.size
        or column <= column_at(plant, other, stream, row.size))
  }
}

// The next end of each waiting stream is to the right of that of the stream that it's waiting for.
spec fn waits_for_the_left(
  plant: Plant,
  may_bend: [Bool],
  cut: [Size],
  links: [Link],
  stream: Size,
) -> Bool {
  end = next_end(plant, stream, cut[stream]) else return true
  not is_held(plant, may_bend, cut, stream)
    or column_at(plant, links, end.other_stream, cut[end.other_stream])
      < column_at(plant, links, stream, cut[stream])
}

proof fn all_wait_for_the_left(plant: Plant, may_bend: [Bool], cut: [Size]) {
  require is_cut(plant, cut)
  claim every links: List<Link> {
    every stream in 0..cut.size {
      if fits(plant, may_bend, links) { waits_for_the_left(plant, may_bend, cut, links, stream) }
    }
  }
}

import ./samples { Pick }

fn laid_out(plant: Plant, label_width: Int = 40) -> Layout {
  label_widths = plant.exchangers.map(_ => label_width)
  Layout(plant, columns.arrange(plant), Room {
    left: 0,
    top: 0,
    temperature_width: 50,
    label_widths,
  })
}

test "links in one column stand side by side, with the longest first" {
  layout = laid_out(samples.with_orders(["A", "B"], ["A", "B"]))
  expect layout.columns.size == 1
  expect layout.routes[0].cold_x == layout.routes[1].cold_x + lane_width
}

test "a long label pushes the next column away" {
  layout = laid_out(samples.with_orders(["A B"], ["B A"]), label_width: 300)
  expect layout.columns[1].left > layout.routes[0].cold_x - end_radius + 300
}

test "separate conflicts share a track, between the hot and the cold streams" {
  layout = laid_out(samples.with_orders(["A B M C D"], ["C D M A B"]))
  [first, second] = layout.routes.filter_map(route => route.bend_y) else panic("two links bend")
  expect first == second and layout.stream_ys[0] < first < layout.stream_ys[1]
}

test "no two links run along each other" (picks: List<Pick>) {
  routes = laid_out(samples.generated(picks)).routes
  for index, a in routes {
    expect (a.bend_y is none) == (a.hot_x == a.cold_x)
    for b in routes[..index] {
      expect [a.hot_x, a.cold_x].all(x => min((x - b.hot_x).abs(), (x - b.cold_x).abs()) > 20)
      if a.bend_y is not none and a.bend_y == b.bend_y {
        expect max(a.hot_x, a.cold_x) < min(b.hot_x, b.cold_x)
          or max(b.hot_x, b.cold_x) < min(a.hot_x, a.cold_x)
      }
    }
  }
}

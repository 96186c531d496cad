// Plants that several modules' tests use.
import ./plant { Entry, Listing, NonNegative, Number, Plant, Positive }
import ./plant_file

pub const orange_juice_text: Str = embed "../examples/orange-juice.txt"

pub fn orange_juice() -> Plant { plant_file.parse(orange_juice_text).plant }

// Two streams and one exchanger. Each stream is given as its start and its heat per degree.
pub fn pair(hot: (Number, Positive), cold: (Number, Positive), heat: NonNegative) -> Plant {
  entries: List<Entry> = [Entry { name: "E", heat, line: 1 }]
  Plant.join([
    Listing { name: "Hot", side: :hot, start: hot.0, per_degree: hot.1, entries },
    Listing { name: "Cold", side: :cold, start: cold.0, per_degree: cold.1, entries },
  ])
}

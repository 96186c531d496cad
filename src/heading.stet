// The title and the notes at the top of the diagram.
import markup
import ./columns { Link }
import ./layout { margin }
import ./plant { number_text }
import ./plant_file { PlantFile }
import ./svg { Label, widest }
import ./thermal { Balance }
import ./totals { Totals }

const title_y = 44
const first_note_y = title_y + 22
const note_spacing = 18

pub data Heading { title: Label, notes: List<Label> }

fn summary(file: PlantFile, balance: Balance, links: [Link]) -> Label {
  minimum = "{number_text(balance.minimum_gap)} {file.units.temperature}"
  flagged = balance.gaps.count(gap => gap.is_flagged)
  bent = links.count(link => link.is_bent())
  var parts: List<Text> = [links.size.with_noun("exchanger", "exchangers")]
  if bent > 0 {
    parts.push("{bent.with_noun("link", "links")} bent where the orders conflict")
  }

  // The unit comes last, since one that runs from right to left would pull in a number after it.
  count = if flagged == 0 { "none" } else { flagged.with_commas() }
  lead_in = if file.plant.has_own_minimums() { ", by default" } else { " of" }
  parts.push("{count} below the minimum gap{lead_in} {minimum}")
  Label { content: parts.join(" · "), font: :note, tone: :muted }
}

// The totals that end the report, if any stream has a target.
fn total_labels(file: PlantFile, balance: Balance) -> List<Label> {
  if file.plant.streams.all(stream => stream.target is none) { return [] }

  lines = Totals(file.plant, balance.minimum_gap).lines(file.units)
  lines.map(content => Label { content, font: :note })
}

pub fn Heading.new(file: PlantFile, balance: Balance, links: [Link]) -> Heading {
  Heading {
    title: Label { content: file.title else "Heat recovery grid", font: :title },
    notes: [summary(file, balance, links)] + total_labels(file, balance),
  }
}

fn note_y(line: Int) -> Int { first_note_y + line * note_spacing }

// The heading ends where one more note would go.
pub fn Heading.bottom(self) -> Int { note_y(@notes.size) }

pub fn Heading.right(self) -> Int { margin + max(@title.width(), widest(@notes)) }

pub fn Heading.elements(self) -> List<Html> {
  var elements: List<Html> = [@title.at(margin, title_y)]
  for line, note in @notes { elements.push(note.at(margin, note_y(line))) }
  elements
}

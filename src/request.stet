// What the user asked to have drawn, and the choice of tiles for it.
import ./artwork { Artwork, Form }
import ./candidate { Candidate }
import ./drawing { Drawing, ReportLine }
import ./lengths { Length }
import ./palette { Inks }
import ./sheet
import ./sketch { BadSketch, Sketch }

pub type Count = Int where it >= 1

// A sheet of the first tiles of the ranking, or artwork of the one at some rank.
pub type Request = sheet(top: Count) | artwork(pick: Count, size: Length, form: Form)

const all_crossed = "every tile that was tried crosses itself"

// `tried` has all the tiles that the search put forward. The report starts with those that are
// drawn.
pub fn Request.draw(self, sketch: Sketch, tried: [Candidate], inks: Inks) -> Drawing {
  match self {
    :sheet(top) => {
      best = candidate.rank(tried, top)
      if best.is_empty() { fail BadSketch { message: all_crossed } }
      report = List.filled_by(best.size, index => ReportLine.ranked(index + 1, best[index]))
      Drawing { svg: sheet.draw(sketch, best, inks), report }
    }
    :artwork(pick, size, form) => {
      found = picked(tried, pick)
      var made = Artwork(sketch, found, size, inks).draw(form)
      made.report.insert(0, :ranked(pick, found))
      made
    }
  }
}

fn picked(tried: [Candidate], pick: Count) -> Candidate {
  best = candidate.rank(tried, pick)
  best.get(pick - 1) else {
    reason = if best.is_empty() { ", since {all_crossed}" } else { "" }
    fail BadSketch {
      message: "the ranking has only {best.size.with_noun("tile", "tiles")}{reason}",
    }
  }
}

// Prints editions for the tests, and hands them to the reader in reader/. The tests of each rule
// are beside the module that keeps it, and call `solve` or `compare` on editions that once broke
// it.
import ./contents { Contents }
import ./edition { Edition }
import ./page
import ./reader/front_page { Ledger }
import ./reader/next_page
import ./reader/reader { Nudge, Sheet }
import ./solution

// One of an edition's pages, with the chart as it's read from the front page.
pub data Specimen { svg: Text, sheet: Sheet, ledger: Ledger }

fn ledger_of(issue: Edition) -> Ledger {
  nudges = issue.puzzle.trials.map(trial => {
    trial.luck.map(luck => {
      Nudge {
        wave: luck.wave.map(heading => F64(heading.degrees)),
        is_sheltered: luck.is_sheltered,
      }
    })
  })

  places = Map.of(issue.gazetteer.places, place => {
    (place.name.upper_ascii(), place.cells.map(cell => cell.reference()).sorted())
  })

  Ledger { nudges, places }
}

pub fn front(number: u64) -> Specimen {
  contents = Contents(number)
  svg = page.make_up(contents)
  Specimen { sheet: reader.read_map(svg), svg, ledger: ledger_of(contents.issue) }
}

pub fn next(number: u64) -> Specimen { Specimen { ..front(number), svg: solution.print(number) } }

// Puts the front page through every one of the reader's checks.
pub fn solve(number: u64) {
  Specimen { svg, sheet, ledger } = front(number)
  front_page.solve(svg, sheet, ledger)
}

// The same for the solution, which it returns.
pub fn compare(number: u64) -> Text {
  svg = solution.print(number)
  next_page.compare(page.print(number), svg)
  svg
}

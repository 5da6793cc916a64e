import ./chart
import ./drift { Wind }
import ./hex { Cell, Grid }
import ./pressroom { solve }
import ./reader/audit
import ./reader/printed

// A nut that meets this fate, in a sea that flows east.
fn trial_for(fate: Fate) -> Trial {
  var sea = Grid.filled(chart.Mark.current(:east))
  sea.at(Cell { column: 31, row: 2 }) = match fate {
    :sprouted => :sand
    :eaten => :crabs
    :wrecked => :reef
    :lost => :current(:east)
    :adrift => :eye
  }

  calm = Wind { toward: :east, force: :calm }
  Trial { luck: [], voyage: drift.sail(sea, Cell { column: 30, row: 2 }, [calm]) }
}

test "a bar keeps clear of its row's words, for any odds and any size of type" (
  fate: Fate,
  other: Fate,
  others: u16,
  smaller_by: u8,
) {
  minority = Int(others) % 5001
  trials = List.filled(5000 - minority, trial_for(fate)) + List.filled(minority, trial_for(other))
  var column = Column(213.0)
  add_odds(edit column, trials, 15.6 - F64(smaller_by) / 34.0)
  odds = column.placed(point(0.0, 0.0)).text()
  audit.check_room_for_bars(printed.between(odds, "FARED</text>", "</svg>"))
}

test "a long bar in the odds stops short of its figure" {
  set_time_limit(120s)
  solve(550)
}

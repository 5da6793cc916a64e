// The solution agrees with its front page.
import ./pressroom { compare }
import ./reader/daybook
import ./reader/printed { prose }

test "the solution is what a reader gets from the front page" {
  set_time_limit(120s)
  _ = compare(u64(each(0..12)))
}

table phrases(number: Int) -> List<Text> {
  7    => [
    "The Doldrum Post",
    "WEDNESDAY, APRIL 19, 1905",
    "The nut took the plume east of Upper Gumption.",
    "On Tuesday, April 18 it struck Dudgeon Ledge (P27), and was wrecked.",
    "1,007 paper nuts were wrecked",
  ]
  33   => ["SUNDAY, FEBRUARY 17, 1907", "Feb 13, Feb 15"]
  19   => ["TUESDAY, DECEMBER 3, 1912"]
  78   => ["TUESDAY, FEBRUARY 18, 1936", "3,595 paper nuts ran out of time", "Feb 12, Feb 15, Feb 17", "Feb 14, Feb 16"]
  117  => ["TUESDAY, FEBRUARY 28, 1911", "574 paper nuts were eaten", "Feb 21. Current: S14, S15. Wind: cliff. Night: S15."]
  216  => ["THURSDAY, JANUARY 6, 1921"]
  else => panic("no phrases")
}

data Log { days: Int, start: List<Text> = [], end: List<Text> }

table known_log(number: Int) -> Log {
  7    => Log {
    days: 6,
    end: [
      "Apr 13. Current: K18, K17. Wind: K18, K19. Night: K19.",
      "Apr 14. Current: K20, L20. Wind: calm. Night: L20.",
      "Apr 15. Current: M20, N20. Wind: N21. Night: N21.",
      "Apr 16. Current: O22, O23. Wind: N23. Night: N23.",
      "Apr 17. Current: N24, O25. Wind: P25. Night: P25.",
      "Apr 18. Current: P26, P27 wrecked.",
      "Hops by current: 12. By wind: 5. Wasted on cliffs: 0.",
    ],
  }
  33   => Log {
    days: 5,
    end: [
      "Feb 15. Current: eye, eye. Wind: O7, O8. Night: O8.",
      "Feb 16. Current: N7, M7. Wind: L7 sprouted.",
      "Hops by current: 8. By wind: 6. Wasted on cliffs: 0.",
    ],
  }
  19   => Log {
    days: 8,
    start: ["Nov 25. Current: H20, I21. Wind: cliff, cliff. Night: I21."],
    end: ["Dec 2. Current: R32, lost.", "Hops by current: 16. By wind: 7. Wasted on cliffs: 2."],
  }
  78   => Log {
    days: 8,
    end: [
      "Feb 17. Current: N14, M14. Wind: N14. Night: N14. Out of time.",
      "Hops by current: 16. By wind: 8. Wasted on cliffs: 0.",
    ],
  }
  117  => Log {
    days: 8,
    end: ["Feb 27. Current: H15 eaten.", "Hops by current: 15. By wind: 7. Wasted on cliffs: 1."],
  }
  216  => Log {
    days: 9,
    end: [
      "Jan 5. Current: D10, C11. Wind: B10, A10. Night: A10. Out of time.",
      "Hops by current: 16. By wind: 10. Wasted on cliffs: 0.",
    ],
  }
  else => panic("no log")
}

// These have all five fates between them.
test "six solutions have the dates, words and figures that were worked out for them" {
  set_time_limit(120s)
  number = each(7, 33, 19, 78, 117, 216)
  next = compare(u64(number))
  for phrase in phrases(number) { expect prose(next).contains(phrase) }
  (log, known) = (daybook.log_in(next), known_log(number))
  expect daybook.panels(next).size == known.days
  expect log.starts_with(known.start.join(" ")) and log.ends_with(known.end.join(" "))
}

import ./page
import ./pressroom { solve }
import ./reader/printed { between, prose }

table sentence_in_stop_press(number: Int) -> Str {
  506  => "north of St. Tarry. On Wednesday, May 4 its time ran out, still afloat in open sea (A30)."
  8    => "On Sunday, February 21 its time ran out, still afloat in open sea (H1)."
  119  => "On Tuesday, March 23 its time ran out, still afloat off St. Tantrum (T21)."
  16   => "On Friday, August 31 its time ran out, still afloat off the Waltzer (S9)."
  7    => "On Tuesday, April 18 it struck Dudgeon Ledge (P27), and was wrecked."
  else => panic("no sentence")
}

// These nuts end eight, four, three, one and no hops from the nearest place.
test "the stop press names a place only if the nut ends within three hops of it" {
  set_time_limit(120s)
  number = each(506, 8, 119, 16, 7)
  answer = prose(between(page.print(u64(number)), "<g id='stop-press'", "</svg>"))
  expect answer.contains(sentence_in_stop_press(number))
}

test "the reader finds the place that a nut is said to be off, or none near one in open sea" {
  set_time_limit(120s)
  solve(each(119, 506))
}

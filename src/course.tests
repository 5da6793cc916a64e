import ./pressroom { compare }

// In 61 and 567 the drawn coast cuts off a creek, and in 537 it comes right up to the nut's ring.
test "a hop that's wasted on a cliff stops at the coast as it's drawn" {
  set_time_limit(120s)
  _ = compare(each(61, 537, 567))
}

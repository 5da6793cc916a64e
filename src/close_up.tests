// The tests of its names are in lettering.tests.
import ./pressroom { compare }

test "a close-up's line stops short of a palm" {
  set_time_limit(120s)
  _ = compare(1488)
}

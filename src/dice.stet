// Random choices that can't come up empty.
import random { Rng }

pub fn pick<T: Copy>(edit rng: Rng, items: [T]) -> T {
  require items.size > 0

  items[rng.below(items.size)]
}

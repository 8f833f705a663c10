// Stet promises that `below` and `float` will give the same numbers in later releases, but doesn't
// say so of `choice` or `chance`. Links and saved sheets depend on that, so these stand in for
// them.
import random { Rng }

pub fn one_of<T: Copy>(items: [T], edit rng: Rng) -> T? {
  if items.is_empty() { return none }
  items[rng.below(items.size)]
}

pub fn happens(probability: F64, edit rng: Rng) -> Bool { rng.float() < probability }

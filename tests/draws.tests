// Draws the steps of the long random runs.

import random

// Steps to choose from, each with its weight. To mix two kinds of step, join their lists.
pub type Weighted<Step: Owned> = List<(Int, Step)>

// Draws a step, with a chance in proportion to its weight.
pub fn draw<Step: Owned + Copy>(edit rng: random.Rng, steps: [(Int, Step)]) -> Step {
  index = rng.weighted(steps.map(((weight, _)) => F64(weight))) else panic("no step has any weight")
  steps[index].1
}

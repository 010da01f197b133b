// This file is only here for its proofs. Generic code is proved for the sizes that it's used with,
// so this uses the package in each number of dimensions.

// A call whose arguments are accepted mustn't stop inside the package, so every guard is proved.
// Don't move this line to noise.stet, where it makes `stet add` run out of memory.
must only panic explicitly

import ./core/plan { Plan }
import ./noise { Band, Recipe, Side }

// Calling each step has its claims proved at this size.
fn every_step<n>(recipe: Recipe<n>) -> Recipe<n> {
  require 1 <= n <= 4

  sum = recipe.plus(noise.gradient<n>()).minus(noise.cellular<n>()).times(recipe)
  limited = sum.min(recipe).max(noise.constant<n>(0.0)).scaled(2.0).raised(1.0).clamped(0.0, 9.0)
  folded = limited.abs().ridged().zigzag().reseeded(1).octaves(2)
  moved = folded.stretched(2.0).stretched_axes([2.0; n]).shifted([1.0; n])
  turned = if n > 1 { moved.turned(30.0) } else { moved }
  warped = turned.warped(recipe, 1.0).warped_axes([recipe; n])
  curved = warped.curved([(0.0, 0.0), (1.0, 1.0)])
  blended =
    curved.blended([Band { low: 0.0, high: 0.0, recipe }, Band { low: 1.0, high: 1.0, recipe }])
  blended.repeating(8).repeating_axes([none; n]).plus(noise.coordinate<n>(0))
}

fn ask<n>(recipe: Recipe<n>, seed: Int, low: [F64; n], high: [F64; n]) -> Side {
  require noise.is_box(low, high)

  field = every_step(recipe).field(seed)

  // Citing a law has it proved at this size.
  proof noise.repeats_exactly(field, low, low)

  // The same for the law about `repeating`. Without a comment, pruning would remove it.
  proof noise.repeating_is_exact(recipe, 1, seed, low, low)

  // The same for the law about `repeating_axes`.
  proof noise.repeating_axes_is_exact(recipe, [none; n], seed, low, low)

  // The same for the law about blends.
  proof plan.blend_never_overshoots(Plan<n>.constant(0.0), low, 0)
  field.side(low, high, field.sample(low).value + field.value(low))
}

pub fn ask_1d(recipe: Recipe<1>, seed: Int, low: [F64; 1], high: [F64; 1]) -> Side {
  require noise.is_box(low, high)

  ask(recipe, seed, low, high)
}

pub fn ask_2d(recipe: Recipe<2>, seed: Int, low: [F64; 2], high: [F64; 2]) -> Side {
  require noise.is_box(low, high)

  ask(recipe, seed, low, high)
}

pub fn ask_3d(recipe: Recipe<3>, seed: Int, low: [F64; 3], high: [F64; 3]) -> Side {
  require noise.is_box(low, high)

  ask(recipe, seed, low, high)
}

pub fn ask_4d(recipe: Recipe<4>, seed: Int, low: [F64; 4], high: [F64; 4]) -> Side {
  require noise.is_box(low, high)

  ask(recipe, seed, low, high)
}

// This file is only here for its proofs. Generic code is proved for the sizes that it's used with.
import ./core/interval { Interval, encloses }
import ./core/plan { Plan }

pub proof fn bounds_hold_1d(recipe: Plan<1>, box: [Interval; 1], at: [F64; 1]) {
  require encloses(box, at)
  claim if recipe.bounds(box) returns bounds and recipe.value(at) returns value {
    bounds.has(value)
  }

  plan.bounds_hold(recipe, box, at)
}

pub proof fn bounds_hold_2d(recipe: Plan<2>, box: [Interval; 2], at: [F64; 2]) {
  require encloses(box, at)
  claim if recipe.bounds(box) returns bounds and recipe.value(at) returns value {
    bounds.has(value)
  }

  plan.bounds_hold(recipe, box, at)
}

pub proof fn bounds_hold_3d(recipe: Plan<3>, box: [Interval; 3], at: [F64; 3]) {
  require encloses(box, at)
  claim if recipe.bounds(box) returns bounds and recipe.value(at) returns value {
    bounds.has(value)
  }

  plan.bounds_hold(recipe, box, at)
}

pub proof fn bounds_hold_4d(recipe: Plan<4>, box: [Interval; 4], at: [F64; 4]) {
  require encloses(box, at)
  claim if recipe.bounds(box) returns bounds and recipe.value(at) returns value {
    bounds.has(value)
  }

  plan.bounds_hold(recipe, box, at)
}

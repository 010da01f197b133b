// A value with its slope along each axis.
pub data Sample<n> { value: F64, slope: [F64; n] }

// Creases in several parts of a recipe can meet, and then their slopes only add up if every part
// takes the same side. So each takes the side that's reached by a tiny step up the field's first
// axis, then a far tinier one up the second, and so on. Of two equal values, the lower one on that
// side has the slope that sorts first.
pub inline fn Sample.is_below<n>(self, other: Sample<n>) -> Bool {
  @value < other.value or (@value == other.value and @slope < other.slope)
}

// Says whether the value falls toward that side.
pub inline fn Sample.is_falling<n>(self) -> Bool { @slope < [0.0; n] }

// The slope of each of a part's coordinates, along the field's own axes. A warp or a turn changes
// them.
pub type Rates<n> = [[F64; n]; n]

pub inline fn unwarped<n>() -> Rates<n> {
  var rates = [[0.0; n]; n]
  for axis in 0..n { rates[axis][axis] = 1.0 }
  rates
}

// Turns a slope along a part's coordinates into one along the field's axes, by the chain rule.
pub inline fn chained<n>(slope: [F64; n], rates: Rates<n>) -> [F64; n] {
  var total = [0.0; n]
  for axis in 0..n { total = weighted_sum(1.0, total, slope[axis], rates[axis]) }
  total
}

// Returns `a * x + b * y`.
pub inline fn weighted_sum<n>(a: F64, x: [F64; n], b: F64, y: [F64; n]) -> [F64; n] {
  var sum = x
  for axis in 0..n { sum[axis] = a * x[axis] + b * y[axis] }
  sum
}

pub inline fn multiple<n>(factor: F64, x: [F64; n]) -> [F64; n] {
  var product = x
  for axis in 0..n { product[axis] *= factor }
  product
}

// A value with its slope along each axis.
pub data Sample<n> { value: F64, slope: [F64; n] }

// Returns `a * x + b * y`.
pub inline fn weighted_sum<n>(a: F64, x: [F64; n], b: F64, y: [F64; n]) -> [F64; n] {
  var sum = x
  for axis in 0..n { sum[axis] = a * x[axis] + b * y[axis] }
  sum
}

pub inline fn multiple<n>(factor: F64, x: [F64; n]) -> [F64; n] {
  var product = x
  for axis in 0..n { product[axis] *= factor }
  product
}

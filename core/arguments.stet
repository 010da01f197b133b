// Tests of the arguments that users pass.

pub const least_positive = 5e-324

// This has no loop, since a `require` that runs one gives each caller a warning about its speed.
pub fn are_between<n>(xs: [F64; n], low: [F64; n], high: [F64; n]) -> Bool {
  first_are_between<n, n>(xs, low, high)
}

fn first_are_between<n, count>(xs: [F64; n], low: [F64; n], high: [F64; n]) -> Bool {
  if count == 0 {
    true
  } else {
    first_are_between<n, count - 1>(xs, low, high)
      and low[count - 1] <= xs[count - 1] <= high[count - 1]
  }
}

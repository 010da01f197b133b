// What a recipe can do to the values of its parts.

pub type Join = add | multiply | min | max
pub type Fold = abs | zigzag

pub inline fn Join.value(self, a: F64, b: F64) -> F64 {
  match self {
    :add => a + b
    :multiply => a * b
    :min => min(a, b)
    :max => max(a, b)
  }
}

pub inline fn Fold.value(self, x: F64) -> F64 {
  match self {
    :abs => x.abs()
    :zigzag => {
      turns = zigzag_turns(x)
      zigzag_at(turns - turns.floor())
    }
  }
}

// A zigzag goes from 1 down to -1 and back in each turn. One turn starts at an `x` of 1.
inline fn zigzag_turns(x: F64) -> F64 { x * 0.25 - 0.25 }
inline fn zigzag_at(fraction: F64) -> F64 { (fraction * 4.0 - 2.0).abs() - 1.0 }

// Why a recipe can be refused.

// No number in a field's arithmetic is larger than this. It leaves room to multiply several such
// numbers without reaching infinity, and from there NaN.
pub const max_magnitude = 1e50

pub type Bounded = F64 where -max_magnitude <= it <= max_magnitude

// The least distance between two of a curve's inputs or a blend's bands, which is divided by.
pub const min_gap = 1e-50

pub type Problem = out_of_range | cannot_repeat(Int)

pub Problem is Shown {
  fn text(self) -> Text {
    match self {
      :out_of_range =>
        "the recipe is too extreme: a number could pass 1e50, a repeat has over 2^53 cells, "
          + "or two points or bands are less than 1e-50 apart. For a power of a coordinate, "
          + "clamp the coordinate first, before multiplying"
      :cannot_repeat(axis) =>
        "the recipe can't repeat along axis {axis}, as it uses that coordinate, "
          + "or is turned there by an angle that isn't a multiple of 90"
    }
  }
}

pub fn bounded(x: F64) -> Bounded { Bounded.of(x) else fail Problem.out_of_range }

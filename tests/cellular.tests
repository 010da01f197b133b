import noise
import ./helpers { moved }

test "a distance changes no faster than the position does" (seed: Int) {
  field = noise.cellular<3>(each(:nearest, :second)).field(seed)
  axis = each(0..3)
  for step in -100..100 {
    at = moved([0.3; 3], axis, F64(step) / 50.0)
    expect (field.value(moved(at, axis, 0.02)) - field.value(at)).abs() <= 0.02 + 1e-12
  }
}

// Writes gallery.pgm, a grayscale picture of six textures.
import io
import noise { Recipe }

const side = 256

fn textures() -> List<Recipe<2>> {
  hills = noise.gradient<2>()
  clouds = hills.octaves(6).scaled(1.8).stretched(80.0)
  mountains = hills.ridged().octaves(5).raised(-0.72).scaled(3.5).stretched(90.0)
  smoke = clouds.warped(hills.octaves(3).stretched(70.0), 90.0)
  knots = hills.octaves(3, gain: 0.35).stretched_axes([50.0, 220.0]).scaled(12.0)
  fibers = hills.stretched_axes([1.5, 30.0]).scaled(0.5)
  wood = noise.coordinate<2>(0).scaled(0.25).plus(knots).zigzag().scaled(0.5).plus(fibers)
  cracks = noise.cellular<2>(:border).warped(hills.octaves(3), 0.2).stretched(36.0)
  paving = cracks.scaled(9.0).raised(-1.0).clamped(-1.0, 0.6)

  // This one shows four copies of its tile.
  tile = noise.cellular<2>().octaves(3).scaled(3.5).raised(-1.5).stretched(21.0).repeating(side / 2)
  [clouds, mountains, smoke, wood, paving, tile]
}

fn main() {
  fields = textures().map(recipe => recipe.field(1))
  var picture = concat(["P5 {3 * side} {2 * side} 255\n"])
  for y in 0..2 * side {
    for x in 0..3 * side {
      value = fields[y / side * 3 + x / side].value([F64(x % side), F64(y % side)])
      picture.push(u8((128.0 + 128.0 * value).to_int_clamped(0, 255)))
    }
  }

  io.save("gallery.pgm", picture)
}

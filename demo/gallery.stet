// Writes gallery.pgm, a grayscale picture of six textures, above a map of a world.
import io
import noise { Band, Recipe }

const side = 256

fn textures() -> List<Recipe<2>> {
  hills = noise.gradient<2>()
  clouds = hills.octaves(6).scaled(1.8).stretched(80.0)
  mountains = hills.ridged().octaves(5).raised(-0.72).scaled(3.5).stretched(90.0)
  smoke = clouds.warped(hills.octaves(3).stretched(70.0), 90.0)
  knots = hills.octaves(3, gain: 0.35).stretched_axes([50.0, 220.0]).scaled(12.0)
  fibers = hills.stretched_axes([1.5, 30.0]).scaled(0.5)
  grain = noise.coordinate<2>(0).scaled(0.25).plus(knots).zigzag().scaled(0.5).plus(fibers)
  wood = grain.turned(30.0)
  cracks = noise.cellular<2>(:border).warped(hills.octaves(3), 0.2).stretched(36.0)
  paving = cracks.scaled(9.0).raised(-1.0).clamped(-1.0, 0.6)

  // This one shows four copies of its tile.
  tile = noise.cellular<2>().octaves(3).scaled(3.5).raised(-1.5).stretched(21.0).repeating(side / 2)
  [clouds, mountains, smoke, wood, paving, tile]
}

// Sea, plains and mountains. The sea floor has a shelf, and then a cliff up to the plains.
fn world() -> Recipe<2> {
  hills = noise.gradient<2>()
  continents = hills.octaves(5).stretched(190.0)
  sea = continents.curved([(-0.3, -1.0), (-0.16, -0.6), (-0.06, -0.6), (-0.04, -0.2)], :smooth)
  plains = hills.reseeded(1).stretched(14.0).scaled(0.06).raised(-0.1)
  mountains = hills.reseeded(2).ridged().octaves(4).stretched(36.0).scaled(2.0).raised(-1.0)
  continents.blended([
    Band { low: -1.0, high: -0.04, recipe: sea },
    Band { low: -0.02, high: 0.1, recipe: plains },
    Band { low: 0.22, high: 1.0, recipe: mountains },
  ])
}

fn gray(value: F64) -> u8 { u8((128.0 + 128.0 * value).to_int_clamped(0, 255)) }

fn main() {
  fields = textures().map(recipe => recipe.field(1))
  var picture = concat(["P5 {3 * side} {3 * side} 255\n"])
  for y in 0..2 * side {
    for x in 0..3 * side {
      value = fields[y / side * 3 + x / side].value([F64(x % side), F64(y % side)])
      picture.push(gray(value))
    }
  }

  map = world().field(1)
  for y in 0..side {
    for x in 0..3 * side { picture.push(gray(map.value([F64(x), F64(y)]))) }
  }

  io.save("gallery.pgm", picture)
}

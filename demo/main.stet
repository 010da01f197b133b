// Draws a map of some islands, without looking at the parts of it that are certainly sea.
import noise { Field, Recipe }

const columns = 96
const rows = 32
const sea_level = 0.0

// A character is about twice as tall as it's wide, so each row is 2 units.
fn position(column: Int, row: Int) -> [F64; 2] { [F64(column), 2.0 * F64(row)] }

fn islands() -> Recipe<2> {
  coasts = noise.gradient<2>().octaves(3, gain: 0.4).warped(noise.gradient<2>(), 0.3)
  coasts.raised(-0.12).stretched(30.0)
}

fn symbol(land: Field<2>, at: [F64; 2]) -> u8 {
  sample = land.sample(at)
  if sample.value < sea_level { return '~' }
  if sample.value < 0.05 { return '.' }
  if sample.slope[0].hypot(sample.slope[1]) > 0.035 { '^' } else { '#' }
}

// Draws a square of the map. Wherever it might have land, it's cut into four smaller squares.
fn draw(land: Field<2>, edit map: List<u8>, left: Int, top: Int, size: Int) {
  require size >= 1
  decreases size

  if size == 1 {
    map[top * columns + left] = symbol(land, position(left, top))
    return
  }

  far_corner = position(left + size - 1, top + size - 1)
  if land.side(position(left, top), far_corner, sea_level) == :below { return }
  half = size / 2
  for (across, down) in [(0, 0), (half, 0), (0, half), (half, half)] {
    draw(land, edit map, left + across, top + down, half)
  }
}

fn main() {
  land = islands().field(7)
  var map = List.filled(columns * rows, u8(' '))
  for left in 0..columns by rows { draw(land, edit map, left, 0, rows) }
  for row in map.chunks(columns) { Console.print(row.utf8_lossy()) }
  skipped = map.count(cell => cell == ' ')
  Console.print("The {skipped} blank places of {map.size} are sea, and were never sampled.")
}

import random
import ./helpers { any_recipe, somewhere }

test "the order of asking makes no difference" (seed: Int) {
  var rng = random.new(seed)
  recipe = any_recipe<3>(edit rng, 3)
  var positions = List<[F64; 3]>()
  for _ in 0..10 { positions.push(somewhere<3>(edit rng, 5.0)) }
  field = recipe.field(seed)
  values = positions.map(at => field.value(at).bits())
  again = recipe.field(seed)
  for i, at in reverse positions {
    expect again.sample(at).value.bits() == values[i]
    expect field.value(at).bits() == values[i]
  }
}

import noise
import random
import ./helpers { any_recipe, somewhere }

test "the order of asking makes no difference" (seed: Int) {
  var rng = random.new(seed)
  recipe = any_recipe<3>(edit rng, 3)
  var positions = List<[F64; 3]>()
  for _ in 0..10 { positions.push(somewhere<3>(edit rng, 5.0)) }
  field = recipe.field(seed)
  values = positions.map(at => field.value(at).bits())
  again = recipe.field(seed)
  for i, at in reverse positions {
    expect again.sample(at).value.bits() == values[i]
    expect field.value(at).bits() == values[i]
  }
}

fn everything<n>() -> F64 {
  hills = noise.gradient<n>()
  mixed = hills.octaves(3).plus(noise.cellular<n>(:border).reseeded(2)).warped(hills, 0.4)
  mixed.stretched(7.0).repeating(64).field(2027).value([-12.5; n])
}

// Users keep only a seed, so a change to these values would change the worlds that they've made.
test "values are the same in every run and every version" {
  expect [everything<1>(), everything<2>(), everything<3>(), everything<4>()]
    == [0.5164950000673313, 0.20668594636033, 0.7037416590477299, -0.06575737681221283]
}

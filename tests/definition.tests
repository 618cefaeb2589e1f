import holes { Barcode, MaxDimension }
import ./support/calls { find_in_table, up_to }
import ./support/model { Model }
import ./support/model_checks { check_with_model }
import ./support/textbook { lives_of, simplices_of }

// With so few lengths, most edges tie with others.
type Length = Int where 0 <= it <= 5
type ItemCount = Int where 0 <= it <= 8

fn find_and_check(model: Model, max_scale: Int, max_dimension: MaxDimension) -> Barcode {
  limits = up_to(F64(max_scale), max_dimension)
  barcode = find_in_table(model.distances, limits)
  expect barcode.limits == limits
  check_with_model(model, barcode, max_scale)
  barcode
}

test "any small data agrees with the definition" (
  count: ItemCount,
  lengths: [Length; 64],
  max_scale: Length,
  max_dimension: MaxDimension,
) {
  _ = find_and_check(Model.new(count, (a, b) => F64(lengths[a * 8 + b])), max_scale, max_dimension)
}

// Generated data is too small to have many voids.
test "tangled data agrees with the definition" {
  set_time_limit(120s)
  var ended_voids = 0
  for seed in 0..30 {
    barcode = find_and_check(Model.at_random(seed, 12, 9), 9, 3)
    ended_voids += barcode.features.count(f => f.kind == :void and f.death is :at(_))
  }

  expect ended_voids > 30
}

test "the textbook algorithm agrees with the definition" {
  model = Model.at_random(each(0..5), 11, 6)
  lives = lives_of(simplices_of(model.distances, 5.0))
  for dimension in 0..3 {
    for to in 0..6 {
      for from in 0..=to {
        expect model.surviving(dimension, F64(from), F64(to)) == lives.count(life => {
          life.dimension == dimension and life.birth <= F64(from) and F64(to) < life.death
        })
      }
    }
  }
}

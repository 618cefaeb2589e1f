import holes { Kind, Scale }
import math { tau }
import random
import ./support/calls { find_in_table, up_to }
import ./support/model { Model }
import ./support/shapes { Point, distance, numbers, rectangle }

fn lasting_kinds(points: [Point], max_scale: Scale, threshold: Scale) -> List<Kind> {
  barcode = holes.find(points, distance, up_to(max_scale))
  lasting = barcode.outlasting(threshold)
  expect barcode.positions_outlasting(threshold).map(at => barcode.features[at]) == lasting
  lasting.map(f => f.kind)
}

// The rectangle's clusters die at 3, 3 and 4, and its loop lives from 4 to 5.
test "a feature has to live for longer than the threshold" {
  expect lasting_kinds(rectangle, 9.0, 0.9).has(:loop)
  expect not lasting_kinds(rectangle, 9.0, 1.0).has(:loop)
  expect lasting_kinds(rectangle, 9.0, 3.0) == [:cluster, :cluster]
}

test "an open-ended feature is judged by how long it was seen to live" {
  expect lasting_kinds(rectangle, 4.0, 0.0).has(:loop)
  expect lasting_kinds(rectangle, 4.5, 0.5).has(:loop)
  expect not lasting_kinds(rectangle, 4.5, 0.75).has(:loop)
  expect lasting_kinds(rectangle, F64.infinity(), F64.infinity()) == [:cluster]
}

test "a larger scale limit never shows that a lasting feature was noise" {
  model = Model.at_random(each(0..5), 10, 6)
  threshold = each(0.0, 1.0, 2.0)
  counts = numbers(9).map(limit => {
    find_in_table(model.distances, up_to(F64(limit))).outlasting(threshold).size
  })

  expect counts.is_sorted()
}

test "only the ring is left of a noisy ring" {
  var rng = random.new(1)
  points = List.filled_by(150, _ => {
    (angle, radius) = (tau * rng.float(), 1.0 + 0.1 * rng.normal())
    Point { x: radius * angle.cos(), y: radius * angle.sin() }
  })

  expect lasting_kinds(points, 1.0, 0.0).count(kind => kind == :loop) > 1
  expect lasting_kinds(points, 1.0, 0.5) == [:cluster, :loop]
}

// The proofs say nothing about a call that panics, so these try the ends of each range.

import holes { BadDistance, Limits, TooLarge }
import ./support/calls { find_in_table }
import ./support/shapes { numbers, table_of }
import ./support/textbook_checks { check_with_textbook }

type Pick = Int where 0 <= it <= 7

const extremes: List<F64> = [
  -0.0,
  0.0,
  F64.from_bits(1),
  1.0,
  1.0 + F64.epsilon(),
  1e300,
  F64.max_value(),
  F64.infinity(),
]

fn table_from(picks: [Pick; 81]) -> List<List<F64>> {
  table_of(9, (a, b) => extremes[picks[a * 9 + b]])
}

test "extreme distances and scales have the textbook's features" (picks: [Pick; 81], limit: Pick) {
  _ = check_with_textbook(table_from(picks), extremes[limit])
}

test "a threshold of 0 drops nothing" (picks: [Pick; 81], limit: Pick) {
  limits = Limits { max_scale: extremes[limit], max_simplices: Size.largest() }
  barcode = find_in_table(table_from(picks), limits)
  expect barcode.outlasting(0.0) == barcode.features
}

test "stopping early among extreme distances is like being refused and asking again" (
  picks: [Pick; 81],
  limit: Pick,
  max_simplices: u8,
) {
  distances = table_from(picks)
  limits = Limits { max_scale: extremes[limit], max_simplices }
  early = Limits { ..limits, stop_early: true }
  expected = find_in_table(distances, limits) catch TooLarge(refusal) {
    max_scale = refusal.fitting_scale() else {
      expect find_in_table(distances, early) fails TooLarge(e) and e == refusal
      return
    }

    find_in_table(distances, Limits { ..limits, max_scale })
  }

  barcode = find_in_table(distances, early)
  expect barcode.features == expected.features
  expect (barcode.limits == early) == (expected.limits == limits)
}

test "a bad distance is refused after the edges have filled the size limit" {
  bad = each(-F64.from_bits(1), F64.nan())
  limits = Limits { max_scale: 5.0, max_simplices: 10 }
  expect holes.find(
    numbers(10),
    (a, _) => if a == 8 { bad } else { 1.0 },
    limits,
  ) fails BadDistance { first: 8, second: 9, .. }
}

test "no items fit a size limit of 0" {
  limits = Limits { max_scale: 0.0, max_simplices: 0, stop_early: each(false, true) }
  expect holes.find(numbers(0), (_, _) => 0.0, limits).features.is_empty()
}

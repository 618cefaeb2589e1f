fn item(number: Size) -> Simplex { Simplex { dimension: 0, number } }

test "a feature is dropped, ended or open-ended, and every simplex is counted" {
  var ledger = Ledger.new(1)
  for number in 0..3 { ledger.start_feature(item(number)) }
  ledger.advance(0.0)
  ledger.end_feature(item(1))
  ledger.advance(2.0)
  ledger.end_feature(item(2))
  ledger.advance(2.0)
  ledger.add_leftovers(1)

  history = ledger.finish()
  expect history.bars == [
    Bar { origin: item(2), birth: 0.0, death: :at(2.0) },
    Bar { origin: item(0), birth: 0.0, death: :open_ended },
  ]

  expect history.steps == [
    Step { scale: 0.0, simplices: [3, 1, 0, 0] },
    Step { scale: 2.0, simplices: [0, 2, 0, 0], leftovers: 1 },
  ]
}

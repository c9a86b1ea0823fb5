import ./samples { riverside }

test "a price range includes both its ends" {
  query = Query { lowest: 300, highest: 500 }
  expect [299, 300, 500, 501].map(price => query.matches(riverside(price)))
    == [false, true, true, false]
}

test "a search by price and neighborhood needs both" {
  query = Query { highest: 500, neighborhood: "Riverside" }
  expect query.matches(riverside(400))
  expect not query.matches(riverside(600))
  expect not query.matches(Listing { price: 400, neighborhood: "Hilltop" })
}

test "a withdrawn home matches no search" (query: Query) { expect not query.matches(none) }

test "a change matters if the old or the new listing matches" {
  query = Query { lowest: 300, highest: 500 }
  expect query.is_affected_by(riverside(400), none)
  expect query.is_affected_by(none, riverside(400))
  expect query.is_affected_by(riverside(400), riverside(600))
  expect not query.is_affected_by(riverside(200), riverside(600))
}

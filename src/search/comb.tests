const infinity = F64.infinity()

fn places_read(cuts: [F64]) -> List<F64> {
  var places = List<F64>()
  found = comb(at => {
    places.push(at)
    -infinity
  }, cuts)

  expect found is none
  places
}

test "at ordinary sizes, each place is within a thousandth of the next" {
  places = places_read([0.0, infinity]).filter(at => 1e-9 < at < 1e9).sorted_by(at => at)
  expect places[0] < 1.001e-9 and places[places.size - 1] > 0.999e9
  for i in 1..places.size { expect places[i] / places[i - 1] < 1.001 }
}

test "nothing is read outside the range, or at an end, a break or 0" {
  (low, high) = each((-infinity, infinity), (-1e-310, 1.0), (1e15, 1e15 + 1000.0))
  cut = places_read([low, high])[0]
  expect places_read([low, cut, high]).all(at => low < at < high and at != cut and at != 0.0)
}

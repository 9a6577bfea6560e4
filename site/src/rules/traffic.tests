// The counts are ten seconds apart, from 100 seconds on.
fn counts_of(values: [Requests]) -> List<Count> {
  List.filled_by(values.size, i => Count { at: 100_000 + i * 10_000, requests: values[i] })
}

fn totals_of(values: [Requests], kind: CountKind) -> List<F64> {
  running_totals(counts_of(values), kind).map(total => total.requests)
}

test "each kind of count adds up in its own way" {
  expect totals_of([7.0, 5.0, 3.0], :per_row) == [0.0, 5.0, 8.0]
  expect totals_of([7.0, 5.0, 0.5], :per_second) == [0.0, 50.0, 55.0]
  expect totals_of([70.0, 75.0, 75.0, 90.0], :running_total) == [0.0, 5.0, 5.0, 20.0]
}

test "a counter that is reset goes on adding" {
  expect totals_of([70.0, 80.0, 4.0, 9.0], :running_total) == [0.0, 10.0, 14.0, 19.0]
}

test "the kind is guessed from the shape of the counts" {
  expect guess_kind(counts_of([1.0, 5.0, 9.0, 12.0])) == :running_total
  expect guess_kind(counts_of([9.0, 5.0, 7.0, 6.0])) == :per_row
  expect guess_kind(counts_of([5.0, 5.0, 5.0, 5.0])) == :per_row
  expect guess_kind(counts_of([9.5, 5.0, 7.0, 6.0])) == :per_second
}

test "the total is interpolated, and is unknown more than an interval outside the counts" {
  totals = running_totals(counts_of([0.0, 100.0, 300.0]), :per_row)
  expect total_at(totals, 105_000) == 50.0
  expect total_at(totals, 115_000) == 250.0
  expect total_at(totals, 130_000) == 700.0
  expect total_at(totals, 130_001) is none
  expect total_at(totals, 89_999) is none
  expect total_at([], 0) is none
}

test "a total never falls" (values: List<Requests>, kind: CountKind) {
  totals = totals_of(values, kind)
  expect totals == totals.sorted()
}

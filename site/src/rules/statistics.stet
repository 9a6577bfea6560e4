// Averages. Each is 0 for an empty list.

// Only a proof's list can be longer than `max_items`.
pub spec fn average(values: [F64]) -> F64 { values.sum() / F64(min(values.size, Size.max_items())) }

pub fn mean(values: [F64]) -> F64 {
  claim if not values.is_empty() { identical(result, average(values)) }

  if values.is_empty() { 0.0 } else { values.sum() / F64(values.size) }
}

pub fn median(values: [F64]) -> F64 {
  claim if values.all(value => value == 0.0) { result == 0.0 }

  if values.is_empty() { return 0.0 }
  sorted = values.sorted()
  (sorted[(sorted.size - 1) / 2] + sorted[sorted.size / 2]) / 2.0
}

expect mean([1.0, 2.0, 9.0]) == 4.0
expect median([9.0, 1.0, 2.0]) == 2.0
expect median([9.0, 1.0, 2.0, 4.0]) == 3.0

// Helpers for lists that several modules share.
import sorted

pub fn indexes_where<T>(items: [T], is_wanted: fn(T) -> Bool) -> List<Size> {
  var indexes = List<Size>()
  for index, item in items {
    if is_wanted(item) { indexes.push(index) }
  }

  indexes
}

pub fn median(values: [F64]) -> F64 {
  (sorted.quantiles(values, [0.5]) else panic("there are values, and each is a number"))[0]
}

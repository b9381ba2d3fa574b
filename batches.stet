// Keeps the two batches' values side by side, so that whatever is done to one is done to the other.

pub data Batches<T> { reference: List<T> = [], current: List<T> = [] }

pub fn Batches.is_empty(self) -> Bool { @reference.is_empty() and @current.is_empty() }

pub fn Batches.map<T, U>(self, convert: fn(T) -> U) -> Batches<U> {
  Batches { reference: @reference.map(convert), current: @current.map(convert) }
}

pub fn Batches.filter_map<T, U>(self, convert: fn(T) -> U?) -> Batches<U> {
  Batches { reference: @reference.filter_map(convert), current: @current.filter_map(convert) }
}

pub fn Batches.retain(edit self, keep: fn(T) -> Bool) {
  @reference.retain(keep)
  @current.retain(keep)
}

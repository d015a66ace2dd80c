// Picks indexes, which are how pins and parts refer to each other.

pub fn indexes_below(count: Size, is_wanted: fn(Size) -> Bool) -> List<Size> {
  claim every at in 0..count {
    if is_wanted(at) { result.has(at) }
  }

  claim every at in result { at < count and is_wanted(at) }

  var indexes = List<Size>()
  for at in 0..count {
    if is_wanted(at) { indexes.push(at) }
  }

  indexes
}

pub fn indexes_where<T>(items: [T], is_wanted: fn(T) -> Bool) -> List<Size> {
  claim every at, item in items {
    if is_wanted(item) { result.has(at) }
  }

  claim every at in result { at < items.size and is_wanted(items[at]) }

  indexes_below(items.size, at => is_wanted(items[at]))
}

expect indexes_where([5, 0, 7], number => number > 0) == [0, 2]

// Numbers the pairs of fields, so that a List can hold something for each.

// Lists each (a, b) with a < b, at the position that `index` gives.
pub fn list(field_count: Size) -> List<(Size, Size)> {
  var pairs = List<(Size, Size)>()
  for b in 0..field_count {
    for a in 0..b { pairs.push((a, b)) }
  }

  pairs
}

pub fn index(a: Size, b: Size) -> Int {
  require a < b

  b * (b - 1) / 2 + a
}

expect list(4).map(((a, b)) => index(a, b)) == [0, 1, 2, 3, 4, 5]

// Sorts items into numbered buckets, which share one list.

pub type Buckets<T> { pub readonly items: List<T>, starts: List<Int> }

// Takes the items of all the parts. Those in a bucket keep their order.
pub inline fn Buckets.of<T: Plain>(
  parts: [[T]],
  count: Size,
  bucket_of: fn(T) -> Int,
) -> Buckets<T> {
  // A bucket's start is two places on at first, and one place on while it's being filled.
  var starts = List.filled(count + 2, 0), items = List<T>()
  for part in parts {
    for item in part { starts[bucket_of(item) + 2] += 1 }
  }

  for at in 2..starts.size { starts[at] += starts[at - 1] }
  for part in parts {
    if part.first() is some(item) { items.grow_to(starts[count + 1], item) }
    for item in part {
      edit next = starts[bucket_of(item) + 1]
      items[next] = item
      next += 1
    }
  }

  Buckets { items, starts }
}

pub inline fn Buckets.get<T: Plain>(self, bucket: Size) -> [T] {
  @items[@starts[bucket]..@starts[bucket + 1]]
}

test "each bucket has its items, in order" (parts: List<List<u8>>) {
  buckets = Buckets.of(parts.map(part => part[..]), 3, item => item % 3)
  for bucket in 0..3 {
    expect buckets.get(bucket) == parts.flatten().filter(item => item % 3 == bucket)
  }
}

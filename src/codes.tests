import random

fn Codes.list(self) -> List<Code> { List.filled_by(@size(), record => @at(record)) }

test "codes take as few bytes as their limit allows" {
  limits: List<u32> = [1, 256, 257, 65_536, 65_537, 1 << 24, (1 << 24) + 1]
  expect limits.map(limit => Codes.of([], limit).planes.size) == [1, 1, 2, 2, 3, 3, 4]
  for limit in limits {
    expect Codes.of([limit - 1, 0], limit).list() == [limit - 1, 0]
  }
}

test "every way of reading gives what a plain list does" {
  limit: u32 = each(3, 257, 70_000)
  var rng = random.new(1)
  list = List.filled_by(each(0, 7, 512, 600), _ => {
    [blank, 256 % limit, u32(rng.below(limit))][rng.below(3)]
  })

  codes = Codes.of(list, limit)
  var loaded = List.filled(list.size, blank)
  codes.load(0, edit loaded)
  expect loaded == list

  backward = List.filled_by(list.size, record => u32(record)).reversed()
  codes.gather(backward, edit loaded)
  expect loaded == list.reversed() and codes.select(backward).list() == loaded

  answered = codes.answered()
  counts = codes.counts()
  expect counts.sum(count => Int(count)) == list.size
  for record, code in list {
    expect marks.has(answered[record / block_size], record % block_size) == (code != blank)
    expect counts[code] == list.count(other => other == code)
  }
}

test "codes can be blanked and renumbered" {
  var codes = Codes.of([300, 1, 299], 301)
  codes.blank_out(2)
  expect codes.list() == [300, 1, 0]

  var narrow = Codes.all_blank(4, 4)
  narrow.store_renumbered(1, codes, List.filled_by(301, code => u32(min(2 * code, 3))))
  expect narrow.list() == [0, 3, 2, 0]
}

test "a code matches just its own records, in every plane and in the last word" {
  size: Size = each(0, 1, 63, 64, 65, 200)
  lookalikes: List<Code> = [1, 0, 0x101, 0x1_0001, 0x100]
  list = List.filled_by(size, record => lookalikes[record % lookalikes.size])
  for code in lookalikes {
    var found = List<Int>()
    for at, word in Codes.of(list, 0x2_0000).matching(code) {
      marks.each_bit(word, bit => found.push(64 * at + bit))
    }

    expect found == List.filled_by(size, record => record).filter(record => list[record] == code)
  }
}

import random

test "records share a code just when they share a pair, by key or by number" (seed: u64) {
  var rng = random.new(seed)
  (size, step) = (rng.below(2 * block_size + 50), [1, 100, 20_000][rng.below(3)])
  fields = List.filled_by(2, _ => {
    Codes.of(List.filled_by(size, _ => Code(step * rng.below(4))), u32(3 * step + 1))
  })

  joint = Joint.of(fields[0], fields[1], each(0, 100_000), 9) else panic("there are only 9 pairs")
  var code_of = Map<(Code, Code), Code>()
  for record in 0..size {
    pair = (fields[0].at(record), fields[1].at(record))
    code = joint.codes.at(record)
    expect code < joint.used and (code == blank) == (pair.0 == blank or pair.1 == blank)
    if code != blank { expect code_of.get_or_insert(pair, code) == code }
  }

  expect Set.of(code_of.values()).size == code_of.size
}

test "numbering gives up when there are too many pairs" {
  size: u32 = each(3, 2000)
  field = Codes.of(List.filled_by(size, record => Code(record + 1)), size + 1)
  expect Joint.of(field, field, 0, size)?.used == size + 1
  expect Joint.of(field, field, 0, size - 1) is none and Joint.of(field, field, 0, 0) is none
}

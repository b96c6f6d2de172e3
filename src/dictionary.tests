// Answers of every size up to 20, which differ in one byte or only in how many zeros they have.
fn lookalikes() -> List<List<u8>> {
  List
    .filled_by(21, size => {
      List.filled_by(size + 1, odd => List.filled_by(size, at => u8(at == odd)))
    })
    .flatten()
}

test "answers are numbered as a Map numbers them" (others: List<List<u8>>) {
  answers = others + lookalikes() + others.reversed()
  var plain = Map.of_pairs([(List<u8>(), blank)])
  expected = answers.map(answer => plain.get_or_insert(answer, Code(plain.size)))

  var one_by_one = Dictionary.new()
  expect answers.map(answer => one_by_one.code_of(answer)) == expected

  var together = Dictionary.new(), text = List<u8>(), starts = List<u32>()
  for answer in answers {
    starts.push(u32(text.size))
    text.extend(answer + [u8(',')])
  }

  starts.push(u32(text.size))
  text.grow_by(read_size, 255)
  var found = answers.map(_ => blank), scratch = List<Packed>()
  together.encode(Cells { text, starts, stride: 1, separator_size: 1 }, edit found, edit scratch)
  expect found == expected and together.code_limit() == plain.size
}

test "a dictionary has just the answers that it was given" {
  answers = lookalikes().filter(answer => not answer.is_empty())
  var known = Dictionary.new()
  for answer in answers {
    expect not known.any(text => text == answer)
    _ = known.code_of(answer)
  }

  expect answers.all(answer => known.any(text => text == answer))
}

test "merged dictionaries agree on their answers" {
  long = "an answer that can't be packed"
  var first = Dictionary.new(), second = Dictionary.new()
  expect ["a", long].map(answer => first.code_of(answer)) == [1, 2]
  expect [long, "b", "a", "{long}!"].map(answer => second.code_of(answer)) == [1, 2, 3, 4]
  expect first.merge(second) == [0, 2, 3, 1, 4]
}

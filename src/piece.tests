import random

fn padded(text: [u8]) -> List<u8> { concat([text, [u8(0); padding]]) }

fn two_fields(line_ending: csv.LineEnding) -> Format {
  Format { width: 2, positions: [1], line_ending }
}

fn is_plain(text: Str, line_ending: csv.LineEnding) -> Bool {
  plain_cell_starts(padded(text), two_fields(line_ending)) is not none
}

test is_plain {
  "a,b\n,\n", :lf       => true
  "â,b\r\n,\r\n", :crlf => true
  "a,b\r\n", :lf        => false
  "a,b\n", :crlf        => false
  "a\r,b\n", :crlf      => false
  "a,b", :lf            => false
  "a,b\n\n", :lf        => false
  "a\nb,c,d\n", :lf     => false
  "a,b,c\n", :lf        => false
  "\"a\",b\n", :lf      => false
  "a,\u{feff}b\n", :lf  => false
}

test "a piece that isn't whole rows of text is refused" {
  text: List<u8> = each(
    concat(["a\n"]),
    concat(["a,b,c\n"]),
    concat(["a,\"b\n"]),
    concat(["a,b\r"]),
    [0xe9, ',', '\n'],
  )
  var dictionaries: List<Dictionary> = [Dictionary.new()]
  expect encode(padded(text), two_fields(:lf), edit dictionaries) fails Malformed {}
}

test "a byte-order mark at the start of a piece is part of its first cell" {
  expect with_blanks(padded("\u{feff}a,b\n"), two_fields(:lf), false, 1, [2])
    == "\"\u{feff}a\",\n".bytes
}

test as_cell {
  ""                    => ""
  " n/A "               => " n/A "
  "-9"                  => "-9"
  `none, or "withheld"` => `"none, or ""withheld"""`
  "a,\n"                => "\"a,\n\""
}

// Empty cells put up to 64 separators in a word, and long ones make runs of several vectors.
test "a plain piece is read and copied as the csv library would" (seed: u64, is_crlf: Bool) {
  var rng = random.new(seed)
  placeholder: Text = each("", "NA", "\"a\",\r\n", "\u{feff}", `\.`, "x".repeat(64), "é".repeat(75))
  (width, record_count) = (2 + rng.below(9), 1 + rng.below(40))
  answers = ["", "a", "é", "seventeen letters", "x".repeat(150)][..1 + rng.below(5)].list()
  rows =
    List.filled_by(record_count, _ => List.filled_by(width, _ => answers[rng.below(answers.size)]))
  text = padded(rows.map(row => row.join(",") + if is_crlf { "\r\n" } else { "\n" }).join(""))

  format = Format {
    width,
    positions: [width - 1, 0],
    line_ending: if is_crlf { :crlf } else { :lf },
    placeholder,
  }

  var dictionaries = List.filled(2, Dictionary.new())
  encoded = encode(text, format, edit dictionaries)
  expect encoded.is_plain
  for field, position in format.positions {
    for record, row in rows {
      expect encoded.fields[field].codes.at(record) == dictionaries[field].code_of(row[position])
    }
  }

  var blanks = List.filled(7, u64(0))
  for _ in 0..rng.below(20) {
    cell = rng.below(width * record_count)
    blanks[cell / 64] |= u64(1) << (cell % 64)
  }

  expect with_blanks(text, format, true, record_count, blanks)
    == with_blanks(text, format, false, record_count, blanks)
}

import ./model

fn are_equal(a: Str, b: Str) -> Bool { parse(a) is some(number) and parse(b) == number }

test are_equal {
  "99", "099"                     => true
  "99", "+99"                     => true
  "99", "99."                     => true
  "99", " 99.00 "                 => true
  "0", "-0"                       => true
  "-.5", "-0.50"                  => true
  "99", "990"                     => false
  "99", "-99"                     => false
  "99", "9.9e1"                   => false
  "99", "99,0"                    => false
  "99", "\t99"                    => false
  "99", "99.00000000000000000001" => false
  "0", "."                        => false
  "0", ""                         => false
}

test "every short text is compared as the model compares it" {
  number = each("0", "9", "-9", "90", ".9", "-.09")
  var texts: List<Text> = [""]
  for _ in 0..4 {
    texts = texts.flat_map(text => ["0", "9", ".", "+", "-", " "].map(last => text + last))
    for text in texts {
      expect are_equal(number, text) == model.read_alike(number, text)
    }
  }
}

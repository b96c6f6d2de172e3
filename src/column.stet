// One field's answers, with a small number in place of each answer's text.
import bitset { BitSet }

// With this many records, a pair's slot still fits in 32 bits, and a triple's key in 63.
pub const max_records = 500_000_000

// Equal answers have equal codes.
pub type Code = u32
pub const blank: Code = 0

// Has a code for each record, and all of them are below `code_limit`.
pub data Column { codes: List<Code>, code_limit: u32 }

// Returns the records whose answer isn't blank.
pub fn Column.answered(self) -> BitSet { @records_where(code => code != blank) }

pub inline fn Column.records_where(self, is_wanted: fn(Code) -> Bool) -> BitSet {
  BitSet.of_words(@codes.chunks(64).map(codes => {
    var word: u64 = 0
    for bit, code in codes { word |= u64(is_wanted(code)) << bit }
    word
  }))
}

// Two columns, read as one packed key for each record. Loops over records hold this and not the
// Columns, so that its parts stay in registers.
pub type PairKeys { first: [Code], second: [Code], second_limit: u32, pub readonly limit: Int }

pub inline fn PairKeys.new(first: Column, second: Column) -> PairKeys {
  PairKeys {
    first: first.codes,
    second: second.codes[..first.codes.size],
    second_limit: second.code_limit,
    limit: Int(first.code_limit) * second.code_limit,
  }
}

pub inline fn PairKeys.of(self, record: Int) -> u64 {
  pack(@first[record], @second[record], @second_limit)
}

pub inline fn pack(first: Code, second: Code, second_limit: u32) -> u64 {
  u64(first) * second_limit + second
}

// Two combinations are never counted as one.
pub proof fn keys_differ(a: (Code, Code), b: (Code, Code), second_limit: u32) {
  require a != b, a.1 < second_limit, b.1 < second_limit
  claim pack(a.0, a.1, second_limit) != pack(b.0, b.1, second_limit)
}

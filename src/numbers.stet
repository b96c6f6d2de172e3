// A number for each record of a block. They're held sideways, as one Marks for each binary digit,
// and are added and compared with logic.
import ./marks { Marks, block_size, both, either, is_marked, nobody, only_one, without }
import ./ranking { Rare }

// The lowest digit comes first.
pub const max_digits = 33
pub type Numbers = [Marks; max_digits]

// What the digits from `first` up to `end` are worth, for the record at this offset.
pub spec fn worth(numbers: Numbers, first: Int, end: Int, at: Int) -> Int {
  require 0 <= first <= end <= max_digits
  decreases end
  claim 0 <= result <= (1 << end) - (1 << first)

  if end == first { return 0 }
  worth(numbers, first, end - 1, at)
    + if is_marked(numbers[end - 1], at) { 1 << (end - 1) } else { 0 }
}

spec fn bit(records: Marks, at: Int) -> Int { Int(is_marked(records, at)) }

proof fn same_digits(a: Numbers, b: Numbers, first: Int, end: Int) {
  require 0 <= first <= end <= max_digits
  require every digit in first..end {
    every at in 0..block_size { is_marked(a[digit], at) == is_marked(b[digit], at) }
  }

  decreases end
  claim every at in 0..block_size { worth(a, first, end, at) == worth(b, first, end, at) }

  if end > first { same_digits(a, b, first, end - 1) }
}

pub proof fn leading_zeros(numbers: Numbers, first: Int, used: Int, end: Int) {
  require 0 <= first <= used <= end <= max_digits
  require every digit in used..end { numbers[digit] == nobody }
  decreases end
  claim every at in 0..block_size {
    worth(numbers, first, end, at) == worth(numbers, first, used, at)
  }

  if end > used { leading_zeros(numbers, first, used, end - 1) }
}

proof fn lowest_three(numbers: Numbers, end: Int) {
  require 3 <= end <= max_digits
  decreases end
  claim every at in 0..block_size {
    worth(numbers, 0, end, at)
      == bit(numbers[0], at)
        + 2 * bit(numbers[1], at)
        + 4 * bit(numbers[2], at)
        + worth(numbers, 3, end, at)
  }

  if end > 3 { lowest_three(numbers, end - 1) }
}

// Marks the records whose number is lower in `a` than in `b`.
pub inline fn lower_in(a: Numbers, b: Numbers, digits: Int) -> Marks {
  proved require 0 <= digits <= max_digits
  claim every at in 0..block_size {
    is_marked(result, at) == (worth(a, 0, digits, at) < worth(b, 0, digits, at))
  }

  var lower = nobody
  for digit in 0..digits {
    differs = only_one(a[digit], b[digit])
    lower = either(both(differs, b[digit]), without(lower, differs))
  }

  lower
}

// Gives each record its number in `other`, unless it's one of the `kept`.
pub inline fn replace_except(edit numbers: Numbers, other: Numbers, kept: Marks, digits: Int) {
  proved require 0 <= digits <= max_digits
  claim every at in 0..block_size {
    worth(numbers, 0, digits, at)
      == if is_marked(kept, at) {
        worth(old numbers, 0, digits, at)
      } else {
        worth(other, 0, digits, at)
      }
  }

  claim every digit in digits..max_digits { numbers[digit] == (old numbers)[digit] }

  for digit in 0..digits {
    invariant every at in 0..block_size {
      worth(numbers, 0, digit, at)
        == if is_marked(kept, at) {
          worth(old numbers, 0, digit, at)
        } else {
          worth(other, 0, digit, at)
        }
    }

    numbers[digit] = either(both(numbers[digit], kept), without(other[digit], kept))
  }
}

// How many of the listed combinations the record shows.
pub spec fn shown_count(rare: [Rare], listed: [u32], at: Int) -> Int {
  listed.count(position => position < rare.size and is_marked(rare[position].records, at))
}

// Counts how many of the listed combinations each record shows. It adds eight at a time, so that
// only one carry in eight has to go through the higher digits.
pub inline fn count_marks(rare: [Rare], listed: [u32], digits: Int, edit total: Numbers) {
  proved require 3 <= digits <= max_digits and listed.size < 1 << digits
  claim every at in 0..block_size { worth(total, 0, digits, at) == shown_count(rare, listed, at) }

  var ones = nobody, twos = nobody, fours = nobody, done = 0
  for digit in 3..digits { total[digit] = nobody }
  proof leading_zeros(total, 3, 3, digits)
  while done + 8 <= listed.size {
    invariant 0 <= done <= listed.size
    invariant every at in 0..block_size {
      low_sum(ones, twos, fours, at) + worth(total, 3, digits, at)
        == shown_count(rare, listed[..done], at)
    }

    first = add_four(edit ones, edit twos, rare, listed[done..done + 4])
    second = add_four(edit ones, edit twos, rare, listed[done + 4..done + 8])
    eights = add_two(edit fours, first, second)
    carry_eights(eights, digits, edit total)
    done += 8
  }

  // Seven more can carry at most one eight.
  var eights = nobody
  for next in done..listed.size {
    invariant every at in 0..block_size {
      low_sum(ones, twos, fours, at) + 8 * bit(eights, at) <= 7 + next - done
        and low_sum(ones, twos, fours, at) + 8 * bit(eights, at) + worth(total, 3, digits, at)
          == shown_count(rare, listed[..next], at)
    }

    carried = add_one(edit twos, add_one(edit ones, rare[listed[next]].records))
    eights = either(eights, add_one(edit fours, carried))
  }

  carry_eights(eights, digits, edit total)
  spec high = total
  (total[0], total[1], total[2]) = (ones, twos, fours)
  proof same_digits(high, total, 3, digits)
  proof lowest_three(total, digits)
}

spec fn low_sum(ones: Marks, twos: Marks, fours: Marks, at: Int) -> Int {
  bit(ones, at) + 2 * bit(twos, at) + 4 * bit(fours, at)
}

inline fn carry_eights(eights: Marks, digits: Int, edit total: Numbers) {
  proved require 3 <= digits <= max_digits
  proved require every at in 0..block_size {
    worth(total, 3, digits, at) + 8 * bit(eights, at) < 1 << digits
  }

  claim every at in 0..block_size {
    worth(total, 3, digits, at) == worth(old total, 3, digits, at) + 8 * bit(eights, at)
  }

  var carried = eights
  for digit in 3..digits {
    invariant every at in 0..block_size {
      worth(total, 3, digit, at) + (if is_marked(carried, at) { 1 << digit } else { 0 })
        == worth(old total, 3, digit, at) + 8 * bit(eights, at)
    }

    spec before = total
    carried = add_one(edit total[digit], carried)
    proof same_digits(before, total, 3, digit)
  }
}

// These three return what's carried to the next digit.
inline fn add_one(edit digit: Marks, a: Marks) -> Marks {
  claim every at: Int {
    bit(digit, at) + 2 * bit(result, at) == bit(old digit, at) + bit(a, at)
  }

  carried = both(digit, a)
  digit = only_one(digit, a)
  carried
}

inline fn add_two(edit digit: Marks, a: Marks, b: Marks) -> Marks {
  claim every at: Int {
    bit(digit, at) + 2 * bit(result, at) == bit(old digit, at) + bit(a, at) + bit(b, at)
  }

  either(both(a, b), add_one(edit digit, only_one(a, b)))
}

inline fn add_four(edit ones: Marks, edit twos: Marks, rare: [Rare], four: [u32]) -> Marks {
  proved require four.size == 4
  claim every at: Int {
    low_sum(ones, twos, result, at)
      == bit(old ones, at) + 2 * bit(old twos, at) + shown_count(rare, four, at)
  }

  first = add_two(edit ones, rare[four[0]].records, rare[four[1]].records)
  second = add_two(edit ones, rare[four[2]].records, rare[four[3]].records)
  prove four == [four[0]] + [four[1]] + [four[2]] + [four[3]]
  add_two(edit twos, first, second)
}

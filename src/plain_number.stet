// Reads a number such as -09.50 exactly, however long it is.

const digits = ascii_set("0123456789")

// It has no spare zeros, and zero isn't negative, so two are equal just when their values are.
pub data PlainNumber { is_negative: Bool, whole: [u8], fraction: [u8] }

// Takes an optional sign, and then digits with at most one point. Spaces around it are ignored.
pub fn parse(text: [u8]) -> PlainNumber? {
  signed = text.trim_chars(" ")
  (before, after_point) =
    (signed.strip_prefix("+") else signed.strip_prefix("-") else signed).cut('.')
  after = after_point else []
  if not (are_digits(before) and are_digits(after)) or before.size + after.size == 0 { return none }

  (whole, fraction) = (before.trim_start_chars("0"), after.trim_end_chars("0"))
  is_zero = whole.is_empty() and fraction.is_empty()
  PlainNumber { is_negative: signed.starts_with("-") and not is_zero, whole, fraction }
}

fn are_digits(text: [u8]) -> Bool { text.skip(0, digits) == text.size }

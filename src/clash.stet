// The rule against a placeholder that would be taken for an answer.
//
// A lookalike is an answer that reads as the placeholder does. If a field had both a lookalike and
// a blank, the copy would seem to alter answers, and could still show a rare one.
import ./column { Column }
import ./dictionary { Dictionary }
import ./failure { Failure }
import ./plain_number

// The answer has the placeholder's text, or is the same plain number.
pub spec fn is_lookalike(answer: [u8], placeholder: Str) -> Bool {
  placeholder != ""
    and (answer == placeholder.bytes
      or (answer.size <= Size.max_items()
        and plain_number.parse(placeholder) is some(number)
        and plain_number.parse(answer) == number))
}

pub fn has_lookalike(answers: Dictionary, placeholder: Str) -> Bool {
  claim result == any answer in answers.texts { is_lookalike(answer, placeholder) }

  if placeholder == "" { return false }
  number = plain_number.parse(placeholder)
  answers.any(answer => {
    answer == placeholder.bytes or (number is not none and plain_number.parse(answer) == number)
  })
}

// `lookalikes` says whether each chosen field has a lookalike in the survey.
pub fn refuse(lookalikes: [Bool], published: [Column], names: [Text]) {
  require published.size == lookalikes.size
  claim succeeds == every field, is_found in lookalikes {
    not is_found or every record: Int { not published[field].is_blank(record) }
  }

  for field, is_found in lookalikes {
    if is_found and published[field].answer_count() < published[field].size() {
      fail Failure.bad_options(
        "--blank-as is also an answer in \"{names[field]}\", so its blanks need another code"
      )
    }
  }
}

// Says how much each chosen field matters, and so in which level it's settled.

pub type Rank = Int where 1 <= it <= 99
pub type Priority = keep | ranked(Rank) | unranked

pub const kept_level = 0
pub const last_level = 100

// Lower levels are settled first.
pub table level_of(priority: Priority) -> Int {
  :keep         => kept_level
  :ranked(rank) => rank
  :unranked     => last_level
}

// How the report shows it.
pub table label_of(priority: Priority) -> Text {
  :keep         => "keep"
  :ranked(rank) => "{rank}"
  :unranked     => "-"
}

// Lists the fields of the levels from `first` up to `end`, in the order of --fields.
pub fn fields_in(priorities: [Priority], first: Int, end: Int) -> List<Size> {
  claim are_rising(result) and every field in result { field < priorities.size }
  claim every field, priority in priorities {
    result.has(field) == (first <= level_of(priority) < end)
  }

  var fields = List<Size>()
  for field, priority in priorities {
    if first <= level_of(priority) < end { fields.push(field) }
  }

  fields
}

pub spec fn are_rising(fields: [Size]) -> Bool {
  every later in 0..fields.size {
    every earlier in 0..later { fields[earlier] < fields[later] }
  }
}

// Says how much each chosen field matters, and so in which level it's settled.

pub type Rank = Int where 1 <= it <= 99
pub type Priority = keep | ranked(Rank) | unranked

pub const kept_level = 0
pub const last_level = 100

// Lower levels are settled first.
pub table level_of(priority: Priority) -> Int {
  :keep         => kept_level
  :ranked(rank) => rank
  :unranked     => last_level
}

// How the report shows it.
pub table label_of(priority: Priority) -> Text {
  :keep         => "keep"
  :ranked(rank) => "{rank}"
  :unranked     => "-"
}

// Lists the fields of the levels from `first` up to `end`, in the order of --fields.
pub fn fields_in(priorities: [Priority], first: Int, end: Int) -> List<Size> {
  var fields = List<Size>()
  for field, priority in priorities {
    if first <= level_of(priority) < end { fields.push(field) }
  }

  fields
}

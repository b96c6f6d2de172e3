// Finds the few records that show a given combination, without reading all of them.
//
// The search starts from the combination's least common answer, its anchor. An index lists the
// records that gave each uncommon answer, and has a copy of their other answers in the same order,
// so that vector instructions can compare them.
import parallel
import ./buckets { Buckets }
import ./choice { FieldSet }
import ./codes { Code, blank }
import ./column { Column }
import ./marks
import ./ranked_set { RankedSet }
import ./targets { Targets, range_size }

// An answer is listed if at most one record in this many gave it. A commoner one is seldom an
// anchor, so it isn't worth the memory, and whole columns are searched for it.
const listing_ratio = 32

// One core follows this many leads at a time.
const batch_size = 4096

// A combination to look for. It has a code for each field of one of the Plan's sets.
pub data Lead { set: u32, codes: [Code; 3] }

// This record shows a lead in this set of fields.
pub data Sighting { record: u32, set: u32 }

// Returns the field of the lead's anchor.
pub inline fn anchor_field(lead: Lead, sets: [FieldSet], columns: [Column]) -> Int {
  Int(anchor(lead, sets, columns) % (1 << 32))
}

// Returns how many records are compared to follow a lead.
pub inline fn comparisons(lead: Lead, sets: [FieldSet], columns: [Column]) -> Int {
  (count, record_count) = (Int(anchor(lead, sets, columns) >> 32), columns[0].size())
  if count <= record_count / listing_ratio { count } else { record_count }
}

// Returns the anchor's count in the top half, and its field in the bottom half.
inline fn anchor(lead: Lead, sets: [FieldSet], columns: [Column]) -> u64 {
  var least = u64.max_value()
  for k, field in sets[lead.set] {
    least = min(least, (u64(columns[field].counts[lead.codes[k]]) << 32) | field)
  }

  least
}

// It's filled in as it's needed, and has to be told of each round's blanks.
pub type Index { by_field: List<Listing> }

// The records that have a code run from its start to the next one. `bytes` has their codes' low
// bytes for each field that has been needed, and then a spare byte. A record's rank in `listed`
// leads through `positions` to its place in those lists, and rank 0 leads to the spare.
type Listing {
  starts: List<u32> = [],
  records: List<u32> = [],
  bytes: List<List<u8>> = [],
  listed: RankedSet = RankedSet.empty(),
  positions: List<u32> = [],
}

pub fn Index.new(field_count: Size) -> Index {
  Index { by_field: List.filled(field_count, Listing {}) }
}

// Takes leads in buckets by `anchor_field`, and returns sightings in buckets by range of records.
pub fn Index.find_sightings(
  edit self,
  leads: [read Buckets<Lead>],
  sets: [FieldSet],
  columns: [Column],
) -> List<Buckets<Sighting>> {
  var found = List.filled(columns.size, List<Buckets<Sighting>>())
  edit listings = @by_field[..]
  parallel.each_index(columns.size, field => {
    found[field] =
      listings[field].follow_leads(field, leads.map(part => part.get(field)), sets, columns)
  })

  var all = List<Buckets<Sighting>>()
  for batches in take found { all.append(batches) }
  all
}

// Blanks the index's copies of the answers that a round took.
pub fn Index.forget(edit self, chosen: Targets) {
  @by_field.parallel_each((_, edit listing) => {
    for field, edit bytes in listing.bytes {
      if bytes.is_empty() or listing.positions.size == 1 { continue }
      var ranks = copy chosen.by_field[field]
      listing.listed.rank_each(edit ranks)
      positions = listing.positions[..]
      for rank in ranks { bytes[positions[rank]] = 0 }
    }
  })
}

fn Listing.follow_leads(
  edit self,
  field: Size,
  parts: [[Lead]],
  sets: [FieldSet],
  columns: [Column],
) -> List<Buckets<Sighting>> {
  if parts.all(part => part.is_empty()) { return [] }
  if @starts.is_empty() { self = Listing.new(columns[field], columns.size) }

  // Leads with the same anchor read the same memory, so they're followed together.
  var by_anchor = List<Lead>()
  for part in parts { by_anchor.extend(part) }
  by_anchor.sort_by_int(lead => anchor_code(lead, field, sets))

  var is_needed = List.filled(columns.size, false)
  for lead in by_anchor {
    for other in sets[lead.set] { is_needed[other] = true }
  }

  records = @records[..]
  @bytes.parallel_each((other, edit bytes) => {
    if is_needed[other] and bytes.is_empty() {
      bytes = codes.select_bytes(columns[other].codes.low_bytes(), records)
    }
  })

  range_count = columns[field].size().ceil_div(range_size)
  parallel.map(by_anchor.chunks(batch_size).list(), batch => {
    Buckets.of(
      [@sightings(field, batch, sets, columns)[..]],
      range_count,
      found => found.record / range_size,
    )
  })
}

fn Listing.new(answers: Column, field_count: Size) -> Listing {
  most = answers.size() / listing_ratio
  var starts: List<u32> = [0]
  for code, count in answers.counts {
    starts.push(starts[code] + if code != blank and count <= most { count } else { 0 })
  }

  // The spare place has record 0, only so that it has some byte.
  spare = starts[answers.counts.size]
  var records = List.filled(spare + 1, u32(0)), positions: List<u32> = [spare], next = copy starts

  // These bits only go to make a RankedSet, which finds a record's rank faster than Marks could.
  var bits = List.filled(answers.size().ceil_div(64), u64(0))
  if spare > 0 {
    positions.reserve_exact(spare)
    is_listed = List.filled_by(answers.counts.size, code => starts[code] < starts[code + 1])
    answers.codes.each_block((start, block) => {
      for at in 0..block.size.ceil_div(64) {
        var word: u64 = 0
        for bit, code in block.chunk_up_to(at, 64) { word |= u64(is_listed[code]) << bit }
        bits[start / 64 + at] = word
        marks.each_bit(word, bit => {
          edit position = next[block[64 * at + bit]]
          records[position] = u32(start + 64 * at + bit)
          positions.push(position)
          position += 1
        })
      }
    })
  }

  Listing {
    starts,
    records,
    bytes: List.filled(field_count, []),
    listed: RankedSet.of_bits(bits),
    positions,
  }
}

// The leads are in order of their anchors, which are in this field.
fn Listing.sightings(
  self,
  field: Size,
  leads: [Lead],
  sets: [FieldSet],
  columns: [Column],
) -> List<Sighting> {
  whole_columns = columns.map(answers => answers.codes.low_bytes())
  listed_bytes = @bytes.map(bytes => bytes[..])
  var found = List<Sighting>(), stretch = Stretch.new(columns.size), matches = List<Match>()
  for same_anchor in leads.chunks_by(lead => anchor_code(lead, field, sets)) {
    code = anchor_code(same_anchor[0], field, sets)
    (start, end) = (@starts[code], @starts[code + 1])
    matches.clear()
    if start < end {
      stretch.search(listed_bytes, start, end, same_anchor, sets, edit matches)
      for edit matched in matches { matched.position = @records[matched.position] }
    } else {
      stretch.search(whole_columns, 0, columns[field].size(), same_anchor, sets, edit matches)
    }

    // Only low bytes were compared, but the listing has no other answer than the anchor's or a
    // blank.
    is_settled = List.filled_by(columns.size, other => {
      columns[other].codes.fit_in_bytes() or (other == field and start < end and code % 256 != 0)
    })

    for Match { position, lead } in matches {
      Lead { set, codes } = same_anchor[lead]
      var is_same = true
      for k, other in sets[set] {
        if not is_settled[other] {
          is_same = is_same & (columns[other].codes.at(position) == codes[k])
        }
      }

      if is_same { found.push(Sighting { record: position, set }) }
    }
  }

  found
}

inline fn anchor_code(lead: Lead, field: Size, sets: [FieldSet]) -> Code {
  fields = sets[lead.set]
  lead.codes[Int(fields[0] != field) * (1 + Int(fields[1] != field))]
}

// Has a bit for each position of a stretch. It's longer than Marks for the sake of speed, since one
// word can then say which of its words have a match.
type Bits = [u64; 64]
const stretch_size = 64 * 64

// The positions from `start` to `end` of the bytes that are being searched. Leads with the same
// anchor have many other answers in common, so each answer's positions are found only once.
// `places` says how far into `answers` and `bits` each of a field's 256 bytes is, or else has 0.
type Stretch {
  start: Int = 0,
  end: Int = 0,
  places: List<u32>,
  answers: List<Int> = [],
  bits: List<Bits> = [],
}

fn Stretch.new(field_count: Size) -> Stretch {
  Stretch { places: List.filled(256 * field_count, 0) }
}

fn Stretch.reset(edit self, start: Int, end: Int) {
  for answer in @answers { @places[answer] = 0 }
  @answers.clear()
  (@start, @end) = (start, end)
}

// The bytes at this position are the low bytes of the codes of the lead at this place in a list.
data Match { position: u32, lead: u32 }

// Searches each field's bytes from `start` to `end`.
simd fn Stretch.search(
  edit self,
  bytes: [[u8]],
  start: Size,
  end: Size,
  leads: [Lead],
  sets: [FieldSet],
  edit matches: List<Match>,
) {
  for from in start..end by stretch_size {
    @reset(from, min(from + stretch_size, end))
    for place, lead in leads {
      fields = sets[lead.set]
      first = @find(fields[0], lead.codes[0], bytes)
      second = @find(fields[1], lead.codes[1], bytes)
      third = @find(fields[2], lead.codes[2], bytes)
      (xs, ys, zs) = (@bits[first], @bits[second], @bits[third])
      marks.each_bit(marks.nonzero_words(k => xs[k] & ys[k] & zs[k]), at => {
        marks.each_bit(xs[at] & ys[at] & zs[at], bit => {
          matches.push(Match { position: u32(from + 64 * at + bit), lead: u32(place) })
        })
      })
    }
  }
}

// Returns where `bits` has the positions of a code's low byte.
inline fn Stretch.find(edit self, field: u32, code: Code, bytes: [[u8]]) -> Int {
  answer = 256 * Int(field) + code % 256
  if @places[answer] == 0 { @add_answer(answer, bytes[field]) }
  Int(@places[answer]) - 1
}

simd fn Stretch.add_answer(edit self, answer: Int, all_bytes: [u8]) {
  @bits.grow_to(@answers.size + 1, [0; 64])
  edit bits = @bits[@answers.size]
  bytes = all_bytes[@start..@end]
  marks.merge_equal(edit bits, bytes, u8(answer % 256), (_, found) => found)
  bits[bytes.size.ceil_div(64)..].fill(0)

  @answers.push(answer)
  @places[answer] = u32(@answers.size)
}

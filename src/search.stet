// Finds the few records that show a given combination, without reading all of them.
//
// The search starts from the combination's least common answer, its anchor. An index lists the
// records that gave each uncommon answer, and has a copy of their other answers in the same order,
// so that vector instructions can compare them.
import arrays
import masks
import parallel
import ./buckets { Buckets }
import ./codes { Code, blank }
import ./column { Column }
import ./losers { range_size }
import ./marks
import ./ranking { FieldSet }

// An answer is listed if at most one record in this many gave it. A commoner one is seldom an
// anchor, so it isn't worth the memory, and whole columns are searched for it.
const listing_ratio = 32

// One core follows this many leads at a time.
const batch_size = 4096

// A combination to look for. It has a code for each field of one of the Plan's sets.
pub data Lead { set: u32, codes: [Code; 3] }

// This record showed a lead in this set of fields. It may have lost one of those answers since.
pub data Sighting { record: u32, set: u32 }

// Returns the field of the lead's anchor.
pub inline fn anchor_field(lead: Lead, sets: [FieldSet], columns: [Column]) -> Int {
  Int(anchor(lead, sets, columns) % (1 << 32))
}

// Estimates the time that it takes to follow a lead, as a number of records compared.
pub inline fn cost(lead: Lead, sets: [FieldSet], columns: [Column]) -> Int {
  (count, record_count) = (Int(anchor(lead, sets, columns) >> 32), columns[0].size())
  1000 + if count <= record_count / listing_ratio { count } else { record_count }
}

// Returns the anchor's count in the top half, and its field in the bottom half.
inline fn anchor(lead: Lead, sets: [FieldSet], columns: [Column]) -> u64 {
  var least = u64.max_value()
  for k, field in sets[lead.set] {
    least = min(least, (u64(columns[field].counts[lead.codes[k]]) << 32) | field)
  }

  least
}

// It's filled in as it's needed, and stays valid for as long as answers are only blanked.
pub type Index { by_field: List<Listing> }

// The records that have a code run from its start to the next one. `bytes` has their codes' low
// bytes for each field that has been needed.
type Listing { starts: List<u32> = [], records: List<u32> = [], bytes: List<List<u8>> = [] }

pub fn Index.new(field_count: Size) -> Index {
  Index { by_field: List.filled(field_count, Listing {}) }
}

// Takes leads in buckets by `anchor_field`, and returns sightings in buckets by range of records.
pub fn Index.follow(
  edit self,
  leads: [read Buckets<Lead>],
  sets: [FieldSet],
  columns: [Column],
) -> List<Buckets<Sighting>> {
  var found = List.filled(columns.size, List<Buckets<Sighting>>())
  edit listings = @by_field[..]
  parallel.each_index(columns.size, field => {
    found[field] = listings[field].follow(field, leads.map(part => part.get(field)), sets, columns)
  })

  var all = List<Buckets<Sighting>>()
  for batches in take found { all.append(batches) }
  all
}

fn Listing.follow(
  edit self,
  field: Size,
  parts: [[Lead]],
  sets: [FieldSet],
  columns: [Column],
) -> List<Buckets<Sighting>> {
  if parts.all(part => part.is_empty()) { return [] }
  if @starts.is_empty() { self = Listing.new(columns[field], columns.size) }

  // Leads with the same anchor read the same memory, so they're followed together.
  by_anchor = Buckets.of(parts, columns[field].counts.size, lead => {
    lead.codes[place_of(field, sets[lead.set])]
  })

  var is_needed = List.filled(columns.size, false)
  for lead in by_anchor.items {
    for other in sets[lead.set] { is_needed[other] = true }
  }

  records = @records[..]
  @bytes.parallel_each((other, edit bytes) => {
    if is_needed[other] and bytes.is_empty() and other != field {
      bytes = codes.select_bytes(columns[other].codes.low_bytes(), records)
    }
  })

  range_count = columns[field].size().ceil_div(range_size)
  parallel.map(by_anchor.items.chunks(batch_size).list(), batch => {
    Buckets.of(
      [@sightings(field, batch, sets, columns)[..]],
      range_count,
      found => found.record / range_size,
    )
  })
}

fn Listing.new(answers: Column, field_count: Size) -> Listing {
  most = answers.size() / listing_ratio
  var starts: List<u32> = [0]
  for code, count in answers.counts {
    starts.push(starts[code] + if code != blank and count <= most { count } else { 0 })
  }

  // The records that aren't listed all go to a spare place at the end.
  spare = starts[answers.counts.size]
  var next = List.filled_by(answers.counts.size, code => {
    if starts[code] < starts[code + 1] { starts[code] } else { spare }
  })

  var records = List.filled(spare + 1, u32(0))
  if spare > 0 {
    answers.codes.each_block((start, block) => {
      for at, code in block {
        place = next[code]
        records[place] = u32(start + at)
        next[code] = place + u32(place != spare)
      }
    })
  }

  records.truncate(spare)
  Listing { starts, records, bytes: List.filled(field_count, []) }
}

simd fn Listing.sightings(
  self,
  field: Size,
  leads: [Lead],
  sets: [FieldSet],
  columns: [Column],
) -> List<Sighting> {
  var found = List<Sighting>(), matches = [Match { at: 0, bits: 0 }; stretch_words + 1]
  for lead in leads {
    fields = sets[lead.set]
    place = place_of(field, fields)
    (start, end) = (@starts[lead.codes[place]], @starts[lead.codes[place] + 1])
    wanted = arrays.map(lead.codes, code => u8.wrap(code))
    first_found = found.size

    // A single answer has no others to compare, and a pair has the same one twice.
    second = if fields[(place + 1) % 3] == field { (place + 2) % 3 } else { (place + 1) % 3 }
    third = if fields[(place + 2) % 3] == field { second } else { (place + 2) % 3 }
    if start == end {
      bytes = arrays.map(fields, other => columns[other].codes.low_bytes())
      find_matches(
        bytes[second],
        bytes[third],
        wanted[second],
        wanted[third],
        edit matches,
        record => {
          if bytes[place][record] == wanted[place] {
            found.push(Sighting { record: u32(record), set: lead.set })
          }
        },
      )
    } else if fields[second] == field {
      for record in @records[start..end] { found.push(Sighting { record, set: lead.set }) }
    } else {
      records = @records[start..end]
      (seconds, thirds) = (@bytes[fields[second]][start..end], @bytes[fields[third]][start..end])
      find_matches(seconds, thirds, wanted[second], wanted[third], edit matches, at => {
        found.push(Sighting { record: records[at], set: lead.set })
      })
    }

    if not fields.all(other => columns[other].codes.fit_in_bytes()) {
      drop_lookalikes(edit found, first_found, lead, fields, columns)
    }
  }

  found
}

// Only low bytes were compared, so this checks the whole codes of the sightings from `start` on.
fn drop_lookalikes(
  edit found: List<Sighting>,
  start: Size,
  lead: Lead,
  fields: FieldSet,
  columns: [Column],
) {
  var kept = start
  for at in start..found.size {
    sighting = found[at]
    var is_same = true
    for k, field in fields {
      is_same = is_same & (columns[field].codes.at(sighting.record) == lead.codes[k])
    }

    found[kept] = sighting
    kept += Int(is_same)
  }

  found.truncate(kept)
}

inline fn place_of(field: Size, fields: FieldSet) -> Int {
  Int(fields[0] != field) * (1 + Int(fields[1] != field))
}

// Has a bit for each of the 64 positions from `at` on that matched.
data Match { at: Int, bits: u64 }
const stretch_words = 256

// Visits the positions where both lists have the wanted bytes. Matches are too rare to predict, so
// those in a stretch are gathered first, with no branch.
inline fn find_matches(
  xs: [u8],
  ys: [u8],
  x: u8,
  y: u8,
  edit matches: [Match; stretch_words + 1],
  visit: fn(Int),
) {
  require ys.size == xs.size

  if xs.size < 64 {
    for at in 0..xs.size {
      if (xs[at] == x) & (ys[at] == y) { visit(at) }
    }

    return
  }

  last = xs.size - 64
  for start in 0..xs.size by 64 * stretch_words {
    var count = 0, at = start
    end = min(start + 64 * stretch_words, last + 1)
    while at < end {
      bits = matching_bits(xs[at..at + 64], ys[at..at + 64], x, y)
      matches[count] = Match { at, bits }
      count += Int(bits != 0)
      at += 64
    }

    // The last few positions are the top of a word that ends with the lists.
    if last < at < xs.size {
      bits = matching_bits(xs[last..], ys[last..], x, y) >> (at - last)
      matches[count] = Match { at, bits }
      count += Int(bits != 0 and at < start + 64 * stretch_words)
    }

    for found in matches[..count] { marks.each_bit(found.bits, bit => visit(found.at + bit)) }
  }
}

inline fn matching_bits(xs: [u8], ys: [u8], x: u8, y: u8) -> u64 {
  masks.bitmask_x64(k => (xs[k] == x) & (ys[k] == y))
}

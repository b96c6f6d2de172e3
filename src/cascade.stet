// Runs the later rounds of blanking, in which few records change.
//
// The counts are kept from round to round, and each blank is subtracted from them. A combination
// whose count falls below the minimum is then looked up, to find the records that still show it.
//
// A chain of blanks can take a round for each record. So apart from its searches, a round mustn't
// go through all the records, or all of a field's answers.
import parallel
import ./buckets { Buckets }
import ./choice { FieldSet }
import ./codes { Code, Codes }
import ./column { Column, is_blanked_copy }
import ./costs
import ./marks { block_size }
import ./pair_table { Sheet }
import ./plan { PairPlan, Plan }
import ./ranking { Rare }
import ./rarity { Policy }
import ./search { Index, Lead, Sighting }
import ./tally { Tally }
import ./targets { Targets, range_blocks, range_size }

// Leads are gathered in at most this many parts, since each part has a bucket for every field.
const max_parts = 256

// Runs rounds until nothing is rare, and returns true. It stops and returns false before a round
// whose searches would cost more than `max_cost`, as `costs` measures it. The first `settled`
// fields have nothing rare among themselves, and lose nothing.
pub fn run(edit columns: [Column], settled: Size, policy: Policy, max_cost: Int) -> Bool {
  claim is_blanked_copy(columns, old columns)

  columns.parallel_each((_, edit answers) => answers.keep_from(1))
  layout = Plan(columns.map(answers => answers.codes.limit), policy.max_size, columns[0].size())
  min_count = policy.min_count
  var tallies = count_all(columns, layout), index = Index(columns.size)
  var leads =
    gather_leads(edit tallies, layout, columns, (pair, edit counts) => counts.rare(pair, min_count))

  // The answers that may be rare. After a round, those are just the ones that lost a record.
  var suspects = columns.map(answers => List.filled_by(answers.counts.size - 1, at => Code(at + 1)))
  loop {
    leads.push(Leads(rare_answers(columns, suspects, min_count), layout.sets, columns))
    cost = costs.of_searches(
      leads.sum(part => part.by_anchor.items.size),
      leads.sum(part => part.comparisons),
    )
    if cost == 0 or cost > max_cost { return cost == 0 }

    sightings = index.find_sightings(leads.map(part => part.by_anchor), layout.sets, columns)
    leads.clear()
    chosen = judge_sightings(sightings, layout.sets, columns, settled)
    index.forget(chosen)
    suspects = parallel.filled_by(columns.size, field => {
      chosen.by_field[field].map(record => columns[field].codes.at(record))
    })

    before = blank_in_turn(edit columns, chosen)
    leads = subtract(edit tallies, before, layout, columns, min_count)
  }
}

// Rare combinations, in buckets by their anchor's field, and the comparisons that they need.
type Leads { by_anchor: Buckets<Lead>, comparisons: Int }

fn Leads.new(leads: [Lead], sets: [FieldSet], columns: [Column]) -> Leads {
  Leads {
    by_anchor: Buckets.of([leads], columns.size, lead => search.anchor_field(lead, sets, columns)),
    comparisons: leads.sum(lead => search.comparisons(lead, sets, columns)),
  }
}

fn count_all(columns: [Column], layout: Plan) -> List<Tally> {
  sheet = Sheet(columns.map(answers => answers.codes), layout)
  pair_table.count_all(
    columns,
    sheet,
    layout,
    1,
    (pair, take counted) => Tally(sheet, pair, counted),
  )
}

// Each field's suspects may repeat a code, which still makes only one lead.
fn rare_answers(columns: [Column], suspects: [List<Code>], min_count: Int) -> List<Lead> {
  var leads = List<Lead>()
  for field, answers in columns {
    rare = Set.of(suspects[field].filter(code => 0 < answers.counts[code] < min_count))
    for code in rare { leads.push(Lead { set: u32(field), codes: [code; 3] }) }
  }

  leads
}

fn judge_sightings(
  take sightings: List<Buckets<Sighting>>,
  sets: [FieldSet],
  columns: [Column],
  settled: Size,
) -> Targets {
  var sighted = List<Size>()
  for range in 0..columns[0].size().ceil_div(range_size) {
    if sightings.any(batch => not batch.get(range).is_empty()) { sighted.push(range) }
  }

  ranges = parallel.map(sighted, range => {
    by_block = Buckets.of(sightings.map(batch => batch.get(range)), range_blocks, found => {
      found.record / block_size % range_blocks
    })

    var chosen = Targets(columns.size), places = List.filled(sets.size, u32(0))
    for k in 0..range_blocks {
      block = range * range_blocks + k
      chosen.judge(block, rare_in(by_block.get(k), sets, edit places), settled)
    }

    chosen
  })

  Targets.join(ranges, columns.size)
}

// Gathers a block's sightings by their set of fields. `places` is scratch space with a zero for
// each set, where this notes how far into the result that set is.
fn rare_in(sightings: [Sighting], sets: [FieldSet], edit places: [u32]) -> List<Rare> {
  var set_count: u32 = 0
  for Sighting { set, .. } in sightings {
    set_count += u32(places[set] == 0)
    places[set] = if places[set] == 0 { set_count } else { places[set] }
  }

  var rare = List.filled(set_count, Rare { fields: [0; 3], records: marks.nobody })
  for Sighting { record, set } in sightings {
    edit found = rare[places[set] - 1]
    found.fields = sets[set]
    marks.add(edit found.records, record % block_size)
  }

  for Sighting { set, .. } in sightings { places[set] = 0 }

  rare
}

// Blanks one field after another, so that a combination that loses two is subtracted only once.
// For each field, it returns what each field's targets showed in it just before their turn.
fn blank_in_turn(edit columns: [Column], take chosen: Targets) -> List<List<Codes>> {
  claim is_blanked_copy(columns, old columns)

  var before = List.filled(columns.size, List<Codes>())
  parallel.each_index(columns.size, field => {
    for turn, records in chosen.by_field {
      before[field].push(columns[field].codes.select(records))
      if turn == field { columns[field].blank_out(records) }
    }
  })

  before
}

fn subtract(
  edit tallies: [Tally],
  before: [List<Codes>],
  layout: Plan,
  columns: [Column],
  min_count: Int,
) -> List<Leads> {
  sheets = parallel.filled_by(before.size, turn => Sheet(before.map(turns => turns[turn]), layout))
  gather_leads(
    edit tallies,
    layout,
    columns,
    (pair, edit counts) => counts.remove(pair, sheets, min_count),
  )
}

// Asks each pair's tally for its leads, on all cores.
inline fn gather_leads(
  edit tallies: [Tally],
  layout: Plan,
  columns: [Column],
  leads_of: pure fn(PairPlan, edit Tally) -> List<Lead>,
) -> List<Leads> {
  part_count = min(tallies.size, max_parts)
  bounds = List.filled_by(part_count + 1, part => part * tallies.size / max(part_count, 1))
  parallel.map_parts(edit tallies, bounds, (part, edit some_tallies) => {
    var leads = List<Lead>()
    for at, edit one in some_tallies {
      leads.append(leads_of(layout.pairs[bounds[part] + at], edit one))
    }

    Leads(leads, layout.sets, columns)
  })
}

// Conversion of a whole series from stage to flow. A river keeps returning to the same stages, so
// most readings are looked up in a table, and need no search and no division.

part of readings

// Returns the `flow` of each stage.
pub fn Rating.flows(self, stages: [Reading], policy: Policy) -> List<Reading> {
  claim result == stages.map(stage => @flow(stage, policy))

  tables = @tables_for(stages, policy)
  var flows = List.filled(stages.size, blank)
  flows.parallel_chunks(conversion_chunk_size(stages.size), (start, edit chunk) => {
    chunk.copy_from(stages[start..start + chunk.size])
    @convert_chunk(edit chunk, tables, policy)
  })

  flows
}

// Replaces each stage with its `flow`, which needs no second list.
pub fn Rating.convert_each(self, edit series: [Reading], policy: Policy) {
  claim series == (old series).map(stage => @flow(stage, policy))

  tables = @tables_for(series, policy)
  series.parallel_chunks(conversion_chunk_size(series.size), (_, edit chunk) => {
    @convert_chunk(edit chunk, tables, policy)
  })
}

// The flows of exact stages that have these places and no warnings, for each number from `first`
// on. The last item is blank, and stands for all the other numbers.
type FlowTable { places: Places, first: Number, flows: List<Word> }
  where 1 <= flows.size <= 2 * number_bias

// The compiler is quicker at collecting these into a vector than Readings.
type Word = u32 where is_valid_word(it)

// A table has at most one item for this many readings, so that one that isn't used costs little.
const readings_per_item = 16

const sample_size = 512

// Makes a table for each number of places, of the stages that a sample suggests are common.
fn Rating.tables_for(self, stages: [Reading], policy: Policy) -> List<FlowTable> {
  claim every table in result { @agrees_with(table, policy) }

  var tables = List<FlowTable>()
  stride = stages.size / sample_size
  if stride < readings_per_item { return tables }
  sample = List.filled_by(sample_size, i => stages[i * stride])
  for places in min_places..=max_places {
    numbers =
      sample.filter_map(stage => if stage.places() == places { stage.number() } else { none })
    (first, last) = usual_range(numbers, numbers.size * (stride / readings_per_item)) else continue
    tables.push(@table_for(first, last, places, policy))
  }

  tables
}

fn Rating.table_for(
  self,
  first: Number,
  last: Number,
  places: Places,
  policy: Policy,
) -> FlowTable {
  require first <= last
  claim @agrees_with(result, policy)

  count = last - first + 1
  var flows = List<Word>.filled(count + 1, blank.word)
  flows[..count].parallel_chunks(512, (start, edit chunk) => {
    for i in 0..chunk.size {
      chunk[i] = @flow(Reading.exact(first + start + i, places), policy).word
    }
  })

  FlowTable { places, first, flows }
}

spec fn Rating.agrees_with(self, table: FlowTable, policy: Policy) -> Bool {
  count = table.flows.size - 1
  table.first + count <= max_number + 1
    and table.flows[count] == blank.word
    and every i in 0..count {
      table.flows[i] == @flow(Reading.exact(table.first + i, table.places), policy).word
    }
}

// The range of the numbers, or of all but their extremes. Returns none if even that's too wide.
fn usual_range(numbers: [Number], max_width: Size) -> (Number, Number)? {
  (least, greatest) = (try numbers.min(), try numbers.max())
  if greatest - least <= max_width { return (least, greatest) }
  (sorted, extremes) = (numbers.sorted(), numbers.size / 16)
  (low, high) = (sorted[extremes], sorted[sorted.size - 1 - extremes])
  if high - low <= max_width { (low, high) } else { none }
}

// Enough for 16 m of stage in millimeters, in 128 KB.
const max_remembered = 1 << 14

// A stage that's in no table, such as a limit, has its flow remembered.
simd fn Rating.convert_chunk(self, edit chunk: [Reading], tables: [FlowTable], policy: Policy) {
  proved require every table in tables { @agrees_with(table, policy) }
  claim every i in 0..chunk.size { chunk[i] == @flow((old chunk)[i], policy) }

  var slots: Size = 1
  while slots < min(chunk.size, max_remembered) { slots *= 2 }
  usual = usual_places(chunk)
  if tables.first_where(table => table.places == usual) is some(table) {
    lookup = table.lookup()
    prove every stage: Reading {
      found = lookup.flow(stage.word >> payload_shift)
      is_shortcut(stage, found, @flow(stage, policy), table.places, no_warnings, policy)
    } by {
      tables_are_shortcuts(self, table, stage, policy)
    }

    edit_in_lanes(
      edit chunk,
      table.places,
      no_warnings,
      policy,
      payload => lookup.flow(payload),
      stage => @flow(stage, policy),
      slots,
    )
  } else {
    var remembered = empty_slots(slots, stage => @flow(stage, policy))
    for edit reading in chunk {
      reading = recall(reading, edit remembered, stage => @flow(stage, policy))
    }
  }
}

// What a loop needs of a table, in a form that stays in registers.
type Lookup { flows: [Word], first: u32, last: u32 } where last < flows.size

inline fn FlowTable.lookup(self) -> Lookup {
  Lookup { flows: @flows[..], first: u32(@first + number_bias), last: u32(@flows.size - 1) }
}

inline fn Lookup.flow(self, payload: Payload) -> Reading {
  Reading { word: @flows[Int(min(payload -% @first, @last))] }
}

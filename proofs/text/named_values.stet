// When a belt has the values that a record numbers, and why it keeps them as results come and go.

import ../../reference { Belt, Call, Pending, Result, Word }
import ../../steps { Value }
import ../../timeline { InFlight }
import ../record { Record }
import ./block_code { Known, with_values_received }

// Whether each value is wherever it's known to be: on the belt, in flight or in a cell.
pub spec fn has_values(call: Call, known: Known, values: [Word]) -> Bool {
  keeps(call.belt, known.record, values) and every cell in 0..256 {
    if known.cells[cell] is some(value) {
      value < values.size and call.cells[cell] == values[value]
    }
  }
}

pub spec fn keeps(belt: Belt, record: Record, values: [Word]) -> Bool {
  opaque

  belt.joined.size == record.joined.size
    and (every at, each in record.joined { values.get(each.tag) == belt.joined[at].value })
    and belt.in_flight.size == record.in_flight.size
    and every at, each in record.in_flight {
      values.get(each.result.tag) == belt.in_flight[at].result.value
        and each.cycles_left == belt.in_flight[at].cycles_left
    }
}

pub proof fn reading_values(belt: Belt, known: Known, values: [Word]) {
  require keeps(belt, known.record, values)
  claim belt.size() == known.record.size()
  claim every age in 0..belt.size() {
    known.value_at(age) is some(value) and values.get(value) == belt.get(age).value
  }
}

pub proof fn starting_a_value(
  belt: Belt,
  record: Record,
  values: [Word],
  value: Value,
  result: Result,
  cycles: u8,
) {
  require keeps(belt, record, values), values.get(value) == result.value
  claim keeps(belt.start(result, cycles), record.start(cycles, value), values)
}

pub proof fn a_cycle_keeps_values(belt: Belt, record: Record, values: [Word]) {
  require keeps(belt, record, values)
  claim keeps(belt.end_cycle(), record.end_cycle(), values)
  decreases record.in_flight.size

  if record.in_flight.size > 0 {
    last = record.in_flight.size - 1
    a_cycle_keeps_values(
      Belt { ..belt, in_flight: belt.in_flight[..last] },
      Record { ..record, in_flight: record.in_flight[..last] },
      values,
    )
  }
}

// A call's results, or a block's parameters, are the next values to be defined.
pub proof fn receiving_values(
  belt: Belt,
  record: Record,
  values: [Word],
  results: [Result],
  first: Value,
  end: Value,
) {
  require keeps(belt, record, values), first == values.size, end == first + results.size
  claim keeps(
    belt.receive(results),
    with_values_received(record, first, end),
    values + results.map(each => each.value),
  )

  what_is_received(record, first, end)
}

proof fn what_is_received(record: Record, first: Value, end: Value) {
  require first <= end
  decreases end - first

  spec after = with_values_received(record, first, end)
  claim after.in_flight == record.in_flight and record.joined.is_prefix_of(after.joined)
  claim after.joined.size == record.joined.size + end - first
  claim every at in record.joined.size..after.joined.size {
    after.joined[at].tag == first + after.joined.size - 1 - at
  }

  if first < end { what_is_received(record, first + 1, end) }
}

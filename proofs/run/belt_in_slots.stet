// When a frame's slots hold a belt, and why they go on holding it as results come and go.

import ../../instructions { Count }
import ../../machine { Listed }
import ../../reference { Belt, Pending, Result, Word }
import ../../timeline { InFlight, Tagged }
import ../record { Record }
import ./op_effects { Words, put }
import ./translation { with_call_results }

// Whether each value that's on a belt, or on its way there, is in the slot that a record names.
pub spec fn holds(slots: Words, record: Record, belt: Belt) -> Bool {
  opaque

  has_sources(record, belt)
    and (every at in max(0, belt.joined.size - 16)..belt.joined.size {
      belt.joined[at].value == slots[record.joined[at].slot]
    })
    and belt.in_flight == record.in_flight.map(each => pending(slots, each))
}

// Whether a record says where each of a belt's results came from, and when it finishes.
pub spec fn has_sources(record: Record, belt: Belt) -> Bool {
  belt.joined.size == record.joined.size
    and every at in 0..belt.joined.size { belt.joined[at].source == record.joined[at].tag }
    and belt.in_flight.size == record.in_flight.size
    and every at, each in belt.in_flight {
      each.result.source == record.in_flight[at].result.tag
        and each.cycles_left == record.in_flight[at].cycles_left
    }
}

pub spec fn result_in(slots: Words, value: Tagged) -> Result {
  Result { value: slots[value.slot], source: value.tag }
}

pub spec fn pending(slots: Words, each: InFlight) -> Pending {
  Pending { result: result_in(slots, each.result), cycles_left: each.cycles_left }
}

pub proof fn reading(slots: Words, record: Record, belt: Belt) {
  require holds(slots, record, belt)
  claim has_sources(record, belt) and belt.size() == record.size()
  claim every age in 0..belt.size() { belt.get(age).value == slots[record.slot(age)] }
}

// Writing a new result disturbs no other.
pub proof fn starting(slots: Words, record: Record, belt: Belt, result: Result, cycles: u8) {
  require holds(slots, record, belt), record.in_flight.size < 8
  claim holds(
    put(slots, record.free_slot(), result.value),
    record.start(cycles, result.source),
    belt.start(result, cycles),
  )
}

pub proof fn ending_a_cycle(slots: Words, record: Record, belt: Belt) {
  require holds(slots, record, belt)
  claim holds(slots, record.end_cycle(), belt.end_cycle())

  the_same_finish(slots, record.in_flight)
  the_same_go_on(slots, record.in_flight)
}

proof fn the_same_finish(slots: Words, in_flight: [InFlight]) {
  claim Belt { in_flight: in_flight.map(each => pending(slots, each)) }.end_cycle().joined
    == Record { in_flight }.end_cycle().joined.map(value => result_in(slots, value))
}

proof fn the_same_go_on(slots: Words, in_flight: [InFlight]) {
  claim Belt { in_flight: in_flight.map(each => pending(slots, each)) }.end_cycle().in_flight
    == Record { in_flight }.end_cycle().in_flight.map(each => pending(slots, each))
}

// A block begins with its values in the first slots.
pub proof fn beginning(slots: Words, values: [Result], count: Count, source: Size) {
  require values.size == count
  require every age, each in values { each == Result { value: slots[age], source } }
  claim holds(slots, Record.fresh(count, source), Belt {}.receive(values))
}

// Whether `after` has a call's results in the slots of `to`, and is otherwise `before`.
pub spec fn has_received(after: Words, before: Words, to: Listed, values: [Word]) -> Bool {
  to.count == values.size
    and (every age in 0..to.count { after[to.slots[age]] == values[age] })
    and every slot in 0..after.size {
      after[slot] == before[slot] or any age in 0..to.count { to.slots[age] == slot }
    }
}

pub spec fn are_apart(listed: Listed) -> Bool {
  every later in 0..listed.count {
    every earlier in 0..later { listed.slots[earlier] != listed.slots[later] }
  }
}

// Each of a call's results has a slot of its own, even among the values that stay on the belt.
pub proof fn results_are_apart(record: Record, count: Int, source: Size) {
  require record.in_flight.size < 8, 0 <= count <= 16

  spec after = with_call_results(record, count, source)
  claim record.joined.is_prefix_of(after.joined)
  claim every at in record.joined.size..after.joined.size {
    after.joined[at].tag == source
      and (every each in record.in_flight { each.result.slot != after.joined[at].slot })
      and every older in max(0, at - 16)..at { after.joined[older].slot != after.joined[at].slot }
  }

  if count > 0 { results_are_apart(record, count - 1, source) }
}

pub proof fn receiving(
  before: Words,
  after: Words,
  record: Record,
  belt: Belt,
  to: Listed,
  values: [Result],
  source: Size,
) {
  spec longer = with_call_results(record, to.count, source)

  require holds(before, record, belt), record.in_flight.size < 8
  require every age in 0..to.count { to.slots[age] == longer.slot(age) }
  require has_received(after, before, to, values.map(each => each.value))
  require every each in values { each.source == source }

  claim holds(after, longer, belt.receive(values))

  results_are_apart(record, to.count, source)
}

// Follows the belt through a block of instructions, without running them.
//
// A block starts with a known number of values, and each instruction takes a known time to give a
// known number of results. So which result is at each position is settled before a program runs.
// Each result is given a slot in its call's frame, where it stays until it drops off the belt.

import ./instructions { Age, Count, belt_size }
import ./proofs/record { Record }

must not panic

// The slowest operator takes four cycles and has two results, so eight can be in flight at once.
pub const slot_count = belt_size + 8

pub type Slot = u8 where it < slot_count

// A result's slot, and the index of the instruction that it came from.
pub data Value { slot: Slot, source: Size }

pub data InFlight { value: Value, cycles_left: u8 }

pub type Timeline {
  // Every value that has joined the belt, oldest first. The last belt_size are still on it.
  pub readonly joined: List<Value> = [],

  // The results that haven't finished, in the order that they were started.
  pub readonly in_flight: List<InFlight> = [],
}

pub fn Timeline.new() -> Timeline { Timeline {} }

pub spec fn Timeline.record(self) -> Record { Record { joined: @joined, in_flight: @in_flight } }

// Starts a fresh belt of `count` values, in which each position has the slot of the same number.
pub fn Timeline.begin(edit self, count: Count, source: Size) {
  claim @joined.size == count and @in_flight.is_empty()
  claim every age in 0..count { @get(u8(age))?.slot == u8(age) }
  claim @record() == Record.fresh(count, source)

  @joined.clear()
  @in_flight.clear()
  for slot in reverse 0..count { @joined.push(Value { slot: u8(slot), source }) }
}

// Returns the value at a position, or none if it's empty.
pub fn Timeline.get(self, age: Age) -> Value? {
  claim (result is none) == (age >= 16 or age >= @joined.size)
  claim if result is some(value) { value == @joined[@joined.size - 1 - age] }

  if age >= min(@joined.size, belt_size) { return none }
  @joined[@joined.size - 1 - age]
}

// Starts a result that will join the belt after some cycles, and returns its slot.
pub fn Timeline.start(edit self, cycles: u8, source: Size) -> Slot {
  require cycles > 0
  proved require @in_flight.size < 8
  claim @record() == (old self).record().start(cycles, source)
  claim result == (old self).record().free_slot()
  claim not (old self).is_using(result)
  claim @joined == old @joined
  claim @in_flight
    == old @in_flight + [InFlight { value: Value { slot: result, source }, cycles_left: cycles }]

  slot = @free_slot()
  @in_flight.push(InFlight { value: Value { slot, source }, cycles_left: cycles })
  slot
}

// Puts a value straight on the belt, as a call's result is, and returns its slot.
pub fn Timeline.receive(edit self, source: Size) -> Slot {
  proved require @in_flight.size < 8
  claim @record() == (old self).record().receive(source)
  claim result == (old self).record().free_slot()
  claim not (old self).is_using(result)
  claim @joined == old @joined + [Value { slot: result, source }]
  claim @in_flight == old @in_flight

  slot = @free_slot()
  @joined.push(Value { slot, source })
  slot
}

// Ends a cycle. The results that finish in it join the belt in the order that they were started.
pub fn Timeline.end_cycle(edit self) {
  claim @record() == (old self).record().end_cycle()
  claim @joined
    == old @joined + (old @in_flight).filter(each => each.cycles_left <= 1).map(each => each.value)
  claim @in_flight == (old @in_flight)
    .filter(each => each.cycles_left > 1)
    .map(each => InFlight { ..each, cycles_left: each.cycles_left - 1 })

  for each in @in_flight {
    if each.cycles_left <= 1 { @joined.push(each.value) }
  }

  @in_flight.retain(each => each.cycles_left > 1)
  for edit each in @in_flight { each.cycles_left -= 1 }
}

fn Timeline.free_slot(self) -> Slot {
  proved require @in_flight.size < 8
  claim not @is_using(result)
  claim result == @record().free_slot()

  var is_used = [false; slot_count]
  oldest = max(0, @joined.size - belt_size)
  for at in oldest..@joined.size { is_used[@joined[at].slot] = true }

  for each in @in_flight {
    invariant every slot in 0..slot_count {
      if is_used[slot] { @record().is_using(slot) }
    }

    is_used[each.value.slot] = true
  }

  prove not is_used[@record().free_slot()]
  u8(is_used.find(false) else never)
}

// Whether a slot holds a value that's on the belt, or on its way there.
pub spec fn Timeline.is_using(self, slot: Slot) -> Bool {
  (any at in max(0, @joined.size - belt_size)..@joined.size { @joined[at].slot == slot })
    or any each in @in_flight { each.value.slot == slot }
}

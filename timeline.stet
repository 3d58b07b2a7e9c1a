// Follows the belt through a block of instructions, without running them.
//
// A block starts with a known number of values, and each instruction takes a known time to give a
// known number of results. So which result is at each position is settled before a program runs.
// Each result is given a slot in its call's frame, where it stays until it drops off the belt.
//
// Each also has a tag, which is whatever its caller knows it by. translate.stet tags a result with
// the index of its instruction, and writer.stet with its number among the text's values.

import ./instructions { Age, Count, belt_size }
import ./proofs/record { Record }

must not panic

// The slowest operator takes four cycles and has two results, so eight can be in flight at once.
pub const slot_count = belt_size + 8

pub type Slot = u8 where it < slot_count

pub data Tagged { slot: Slot, tag: Size }

pub data InFlight { result: Tagged, cycles_left: u8 }

pub type Timeline {
  // Every value that has joined the belt, oldest first. The last belt_size are still on it.
  pub readonly joined: List<Tagged> = [],

  // The results that haven't finished, in the order that they were started.
  pub readonly in_flight: List<InFlight> = [],
}

pub fn Timeline.new() -> Timeline { Timeline {} }

pub spec fn Timeline.record(self) -> Record { Record { joined: @joined, in_flight: @in_flight } }

// Starts a fresh belt of `count` values, in which each position has the slot of the same number.
pub fn Timeline.begin(edit self, count: Count, tag: Size) {
  claim @joined.size == count and @in_flight.is_empty()
  claim every age in 0..count { @get(u8(age))?.slot == u8(age) }
  claim @record() == Record.fresh(count, tag)

  @joined.clear()
  @in_flight.clear()
  for slot in reverse 0..count { @joined.push(Tagged { slot: u8(slot), tag }) }
}

// Returns the value at a position, or none if it's empty.
pub fn Timeline.get(self, age: Age) -> Tagged? {
  claim (result is none) == (age >= 16 or age >= @joined.size)
  claim if result is some(value) { value == @joined[@joined.size - 1 - age] }

  if age >= min(@joined.size, belt_size) { return none }
  @joined[@joined.size - 1 - age]
}

// Starts a result that will join the belt after some cycles, and returns its slot.
pub fn Timeline.start(edit self, cycles: u8, tag: Size) -> Slot {
  require cycles > 0
  proved require @in_flight.size < 8
  claim @record() == (old self).record().start(cycles, tag)
  claim result == (old self).record().free_slot()

  slot = @free_slot()
  @in_flight.push(InFlight { result: Tagged { slot, tag }, cycles_left: cycles })
  slot
}

// Puts a value straight on the belt, as a call's result is, and returns its slot.
pub fn Timeline.receive(edit self, tag: Size) -> Slot {
  proved require @in_flight.size < 8
  claim @record() == (old self).record().receive(tag)
  claim result == (old self).record().free_slot()

  slot = @free_slot()
  @joined.push(Tagged { slot, tag })
  slot
}

// Ends a cycle. The results that finish in it join the belt in the order that they were started.
pub fn Timeline.end_cycle(edit self) {
  claim @record() == (old self).record().end_cycle()

  for each in @in_flight {
    if each.cycles_left <= 1 { @joined.push(each.result) }
  }

  @in_flight.retain(each => each.cycles_left > 1)
  for edit each in @in_flight { each.cycles_left -= 1 }
}

fn Timeline.free_slot(self) -> Slot {
  proved require @in_flight.size < 8
  claim result == @record().free_slot()

  var is_used = [false; slot_count]
  oldest = max(0, @joined.size - belt_size)
  for at in oldest..@joined.size { is_used[@joined[at].slot] = true }

  for each in @in_flight {
    invariant every slot in 0..slot_count {
      if is_used[slot] { @record().is_using(slot) }
    }

    is_used[each.result.slot] = true
  }

  prove not is_used[@record().free_slot()]
  u8(is_used.find(false) else never)
}

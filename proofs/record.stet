// A Timeline as a plain value, so that a claim can speak of the one at any instruction. The proofs
// in run/ and text/ both use it.

import ../instructions { Count }
import ../timeline { InFlight, Slot, Value, slot_count }

pub spec data Record { joined: [Value] = [], in_flight: [InFlight] = [] }

pub spec fn Record.fresh(count: Count, source: Size) -> Record {
  Record { joined: range_list(0, count).map(at => Value { slot: u8(count - 1 - at), source }) }
}

pub spec fn Record.size(self) -> Int { min(@joined.size, 16) }

pub spec fn Record.slot(self, age: Int) -> Slot {
  if 0 <= age < @joined.size { @joined[@joined.size - 1 - age].slot } else { 0 }
}

// Whether a slot holds a value that's on the belt, or on its way there.
pub spec fn Record.is_using(self, slot: Int) -> Bool {
  (any at in max(0, @joined.size - 16)..@joined.size { @joined[at].slot == slot })
    or any each in @in_flight { each.value.slot == slot }
}

// The lowest slot that isn't in use.
pub spec fn Record.free_slot(self) -> Slot {
  opaque

  claim if @in_flight.size < 8 {
    not @is_using(result) and every slot in 0..result { @is_using(slot) }
  } by {
    has_a_free_slot(self)
  }

  u8(range_list(0, slot_count).find_where(slot => not @is_using(slot)) else 0)
}

proof fn has_a_free_slot(record: Record) {
  require record.in_flight.size < 8
  claim any slot in 0..slot_count { not record.is_using(slot) }

  used = record.joined[max(0, record.joined.size - 16)..].map(value => Int(value.slot))
    + record.in_flight.map(each => Int(each.value.slot))
  if every slot in 0..slot_count { record.is_using(slot) } {
    pigeonhole(range_list(0, slot_count), slot => slot, used)
  }
}

pub spec fn Record.start(self, cycles: u8, source: Size) -> Record {
  value = Value { slot: @free_slot(), source }
  Record { ..self, in_flight: @in_flight + [InFlight { value, cycles_left: cycles }] }
}

pub spec fn Record.receive(self, source: Size) -> Record {
  Record { ..self, joined: @joined + [Value { slot: @free_slot(), source }] }
}

pub spec fn Record.end_cycle(self) -> Record {
  Record {
    joined: @joined + @in_flight.filter(each => each.cycles_left <= 1).map(each => each.value),
    in_flight: @in_flight
      .filter(each => each.cycles_left > 1)
      .map(each => InFlight { ..each, cycles_left: u8(max(each.cycles_left - 1, 0)) }),
  }
}

// Between instructions, at most two results are left from each of the last three cycles.
pub spec fn Record.has_room(self) -> Bool { @is_within(6, 4, 2, 0) }

// Limits how many results have more than 0, 1, 2 and 3 cycles left. None has more than 4.
pub spec fn Record.is_within(self, all: Int, over_1: Int, over_2: Int, over_3: Int) -> Bool {
  @in_flight.size <= all
    and @count_over(1) <= over_1
    and @count_over(2) <= over_2
    and @count_over(3) <= over_3
    and @count_over(4) == 0
}

pub spec fn Record.count_over(self, cycles: Int) -> Int {
  @in_flight.count(each => each.cycles_left > cycles)
}

// This falls in each cycle, until nothing is in flight.
pub spec fn Record.cycles_owed(self) -> Int { @in_flight.sum(each => Int(each.cycles_left) + 1) }

pub proof fn ending_a_cycle_makes_room(record: Record) {
  require record.is_within(8, 6, 4, 2)
  claim record.end_cycle().has_room()

  counts_fall(record, 1)
  counts_fall(record, 2)
  counts_fall(record, 3)
  counts_fall(record, 4)
}

proof fn counts_fall(record: Record, cycles: Int) {
  require cycles >= 1
  claim record.end_cycle().count_over(cycles) == record.count_over(cycles + 1)
  claim record.count_over(cycles + 1) <= record.count_over(cycles)
}

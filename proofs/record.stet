// A Timeline as a plain value, so that a claim can speak of the one at any instruction. The proofs
// in run/ and text/ both use it.

import ../instructions { Count }
import ../timeline { InFlight, Slot, Tagged, slot_count }

pub spec data Record { joined: [Tagged] = [], in_flight: [InFlight] = [] }

pub spec fn Record.fresh(count: Count, tag: Size) -> Record {
  Record { joined: range_list(0, count).map(at => Tagged { slot: u8(count - 1 - at), tag }) }
}

pub spec fn Record.size(self) -> Int { min(@joined.size, 16) }

pub spec fn Record.slot(self, age: Int) -> Slot {
  if 0 <= age < @joined.size { @joined[@joined.size - 1 - age].slot } else { 0 }
}

// Whether a slot holds a value that's on the belt, or on its way there.
pub spec fn Record.is_using(self, slot: Int) -> Bool {
  (any at in max(0, @joined.size - 16)..@joined.size { @joined[at].slot == slot })
    or any each in @in_flight { each.result.slot == slot }
}

// The lowest slot that isn't in use.
pub spec fn Record.free_slot(self) -> Slot {
  opaque

  claim if @in_flight.size < 8 {
    not @is_using(result) and every slot in 0..result { @is_using(slot) }
  } by {
    has_a_free_slot(self)
  }

  u8(range_list(0, slot_count).find_where(slot => not @is_using(slot)) else 0)
}

proof fn has_a_free_slot(record: Record) {
  require record.in_flight.size < 8
  claim any slot in 0..slot_count { not record.is_using(slot) }

  used = record.joined[max(0, record.joined.size - 16)..].map(value => Int(value.slot))
    + record.in_flight.map(each => Int(each.result.slot))
  if every slot in 0..slot_count { record.is_using(slot) } {
    pigeonhole(range_list(0, slot_count), slot => slot, used)
  }
}

pub spec fn Record.start(self, cycles: u8, tag: Size) -> Record {
  started = Tagged { slot: @free_slot(), tag }
  Record { ..self, in_flight: @in_flight + [InFlight { result: started, cycles_left: cycles }] }
}

pub spec fn Record.receive(self, tag: Size) -> Record {
  Record { ..self, joined: @joined + [Tagged { slot: @free_slot(), tag }] }
}

pub spec fn Record.end_cycle(self) -> Record {
  Record {
    joined: @joined + @in_flight.filter(each => each.cycles_left <= 1).map(each => each.result),
    in_flight: @in_flight
      .filter(each => each.cycles_left > 1)
      .map(each => InFlight { ..each, cycles_left: u8(max(each.cycles_left - 1, 0)) }),
  }
}

// A cycle starts at most two results, and each takes at most four cycles. So when one begins, at
// most two are in flight from each of the last three.
pub spec fn Record.can_start_cycle(self) -> Bool { @is_within(6, 4, 2, 0) }

// By its end there may be two more, which have up to four cycles left, and so add to every limit.
pub spec fn Record.can_end_cycle(self) -> Bool { @is_within(8, 6, 4, 2) }

// Limits how many results have more than 0, 1, 2 and 3 cycles left. None has more than 4.
spec fn Record.is_within(self, all: Int, over_1: Int, over_2: Int, over_3: Int) -> Bool {
  @in_flight.size <= all
    and @count_over(1) <= over_1
    and @count_over(2) <= over_2
    and @count_over(3) <= over_3
    and @count_over(4) == 0
}

spec fn Record.count_over(self, cycles: Int) -> Int {
  @in_flight.count(each => each.cycles_left > cycles)
}

// This falls in each cycle, until nothing is in flight.
pub spec fn Record.cycles_owed(self) -> Int { @in_flight.sum(each => Int(each.cycles_left) + 1) }

// Even a division, which starts the most results and takes the longest, stays within the limits.
pub proof fn a_division_can_start(record: Record, tag: Size) {
  require record.can_start_cycle()
  claim record.start(4, tag).start(4, tag).can_end_cycle()
}

pub proof fn the_next_cycle_can_start(record: Record) {
  require record.can_end_cycle()
  claim record.end_cycle().can_start_cycle()

  counts_fall(record, 1)
  counts_fall(record, 2)
  counts_fall(record, 3)
  counts_fall(record, 4)
}

proof fn counts_fall(record: Record, cycles: Int) {
  require cycles >= 1
  claim record.end_cycle().count_over(cycles) == record.count_over(cycles + 1)
  claim record.count_over(cycles + 1) <= record.count_over(cycles)
}

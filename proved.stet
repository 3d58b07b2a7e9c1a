// The rules in NOTES.md, proved of the reference machine. They check that it means what it should.

import ./instructions { Age, Ages, Count, Instruction, Operator }
import ./reference { Belt, Call, Machine, Result, Run, function_of, label_starts }
import ./traps { Fault }

must not panic

// 1. A result that joins is at position 0, and each other value is one older, and is unchanged.
pub proof fn a_result_joins_the_front(belt: Belt, result: Result) {
  spec after = belt.receive([result])
  claim after.get(0) == result and after.size() == min(belt.size() + 1, 16)
  claim every age in 0..belt.size() { after.get(age + 1) == belt.get(age) }
}

// 1. Nothing that has joined a belt is ever changed or removed while its block runs.
pub proof fn values_are_never_overwritten(run: Run, before: Machine, after: Machine) {
  require run.next(:running(before)) == :running(after)
  require run.sites.get(before.call.at)?.instruction
    is some(:wait | :constant(_) | :renew(_) | :spill(_, _) | :fill(_) | :compute(_, _, _))
  claim before.call.belt.joined.is_prefix_of(after.call.belt.joined)
  claim after.callers == before.callers
}

// 1. A branch that isn't taken leaves the belt as it is, with what's in flight.
pub proof fn an_untaken_branch_changes_nothing(run: Run, before: Machine, after: Machine) {
  require run.next(:running(before)) == :running(after)
  require run.sites.get(before.call.at)?.instruction is some(:jump_if(condition, _, _))
    and condition < before.call.belt.size()
    and before.call.belt.get(condition).value == 0
  claim after.call.belt == before.call.belt and after.callers == before.callers
}

// 2. A result that finishes joins right after those that finish with it and started before it.
pub proof fn results_join_in_the_order_that_they_started(belt: Belt, at: Int) {
  require 0 <= at < belt.in_flight.size, belt.in_flight[at].cycles_left == 1

  spec earlier = belt.in_flight[..at].count(each => each.cycles_left <= 1)
  claim belt.end_cycle().joined.get(belt.joined.size + earlier) == belt.in_flight[at].result

  prove belt.in_flight == belt.in_flight[..at] + [belt.in_flight[at]] + belt.in_flight[at + 1..]
}

// 2. A result that doesn't finish keeps its place in that order. None is lost or repeated.
pub proof fn unfinished_results_keep_their_order(belt: Belt) {
  spec after = belt.end_cycle()
  claim after.joined.size + after.in_flight.size == belt.joined.size + belt.in_flight.size
  claim after.in_flight.map(each => each.result)
    == belt.in_flight.filter(each => each.cycles_left > 1).map(each => each.result)
}

// 2. An instruction adds its own results and no others, behind all those that started before them.
pub proof fn the_last_to_start_comes_last(run: Run, before: Machine, after: Machine) {
  require run.next(:running(before)) == :running(after)
  require run.sites.get(before.call.at)?.instruction
    is some(:wait | :constant(_) | :renew(_) | :spill(_, _) | :fill(_) | :compute(_, _, _))

  spec call = before.call
  spec instruction = run.sites[call.at].instruction
  claim adds_last(after.call.belt, call.belt.end_cycle(), result_count(instruction), call.at)

  if instruction is :compute(operator, left, right) {
    computing(call.belt, operator, call.belt.get(left), call.belt.get(right), call.at)
  }
}

proof fn computing(belt: Belt, operator: Operator, left: Result, right: Result, source: Size) {
  claim if belt.compute(operator, left, right, source) returns started {
    adds_last(started.end_cycle(), belt.end_cycle(), operator.results, source)
  }
}

// 3. A callee starts with just its arguments and an empty scratchpad, and its caller waits as it
//    is.
pub proof fn a_call_is_fresh(run: Run, before: Machine, after: Machine, function: u32, ages: Ages) {
  require run.next(:running(before)) == :running(after)
  require run.sites.get(before.call.at)?.instruction == :call(function, ages)
  claim after.callers == before.callers + [before.call]
  claim has_only(after.call.belt, before.call.belt, ages)
  claim every cell in after.call.cells { cell is none }
}

// 3. No instruction changes a call that's still waiting afterward.
pub proof fn a_waiting_call_is_untouched(run: Run, before: Machine, after: Machine) {
  require run.next(:running(before)) == :running(after)
  claim every depth in 0..min(before.callers.size, after.callers.size) {
    after.callers[depth] == before.callers[depth]
  }
}

// 3. Until it returns, a call does the same whatever its callers have on their belts and
//    scratchpads.
pub proof fn a_call_cannot_see_its_callers(run: Run, machine: Machine, others: [Call]) {
  require others.size == machine.callers.size
  require run.sites.get(machine.call.at)?.instruction is not some(:ret(_))
  claim match (
    run.next(:running(machine)),
    run.next(:running(Machine { ..machine, callers: others })),
  ) {
    (:running(one), :running(other)) => one.call == other.call
    (:trapped(one, _), :trapped(other, _)) => one == other
    (one, other) => one is :stuck and other is :stuck
  }
}

// 3. A return puts its values in front of the caller's, and changes nothing else that it has.
pub proof fn a_return_only_adds_its_values(run: Run, before: Machine, after: Machine, ages: Ages) {
  require run.next(:running(before)) == :running(after)
  require run.sites.get(before.call.at)?.instruction == :ret(ages)
  claim before.callers.last() is some(caller)
    and after.call.cells == caller.cells
    and after.call.belt.in_flight == caller.belt.in_flight
    and after.call.belt.joined.size == caller.belt.joined.size + ages.size
    and caller.belt.joined.is_prefix_of(after.call.belt.joined)
    and starts_with(after.call.belt, before.call.belt, ages)
}

// 4. After a branch, the belt has exactly the listed values, which are as many as its label takes.
pub proof fn a_branch_carries_its_list(
  run: Run,
  before: Machine,
  after: Machine,
  label: u32,
  ages: Ages,
) {
  require run.next(:running(before)) == :running(after)
  require takes_branch(run, before, label, ages)
  claim has_only(after.call.belt, before.call.belt, ages)
  claim run.sites.get(after.call.began)?.instruction == :label(u8(ages.size))
  claim after.call.cells == before.call.cells and after.callers == before.callers
}

// 4. A branch with the wrong number of values traps. With the right number it arrives at its label,
//    unless the run has no jumps left.
pub proof fn a_wrong_count_traps(
  run: Run,
  machine: Machine,
  label: u32,
  ages: Ages,
  target: Size,
  count: Count,
) {
  require takes_branch(run, machine, label, ages)
  require every age in ages { age < machine.call.belt.size() }
  require label_starts(run.sites, function_of(run.sites, machine.call.at)).get(label) == target
  require run.sites.get(target)?.instruction == :label(count)

  spec next = run.next(:running(machine))
  claim if ages.size != count { next == :trapped(:wrong_count(count, ages.size), machine) }
  claim if ages.size == count and machine.jumps_left > 0 {
    next is :running(after) and after.call.at == target + 1
  }
}

// 5. An instruction that refers to an empty position traps.
pub proof fn an_empty_position_traps(run: Run, machine: Machine, age: Age) {
  require refers_to_empty(run, machine, age)
  claim run.next(:running(machine)) is :trapped(:empty_position(_), _)
}

// 5. What a trap says is wrong really is, so a machine that always trapped wouldn't keep the rules.
pub proof fn a_trap_has_its_reason(run: Run, machine: Machine, fault: Fault, stopped: Machine) {
  require run.next(:running(machine)) == :trapped(fault, stopped)

  spec call = machine.call
  spec instruction = run.sites[call.at].instruction
  claim stopped == machine
  claim match fault {
    :empty_position(age) => refers_to_empty(run, machine, age)
    :wrong_count(expected, given) => given != expected
      and instruction is :jump(_, ages) | :jump_if(_, _, ages) | :call(_, ages) | :ret(ages)
      and given == ages.size
    :empty_cell(cell) => instruction == :fill(cell) and call.cells[cell] is none
    :division_by_zero => instruction is :compute(:div, _, right)
      and right < call.belt.size()
      and call.belt.get(right).value == 0
    :too_many_jumps => machine.jumps_left <= 0
    :too_deep => machine.callers.size >= run.limits.max_depth
  }
}

// A run has only one ending. So a real run can't trap where the reference machine returns.
pub proof fn an_ending_is_final(run: Run, ending: Int, later: Int) {
  require 0 <= ending <= later, run.after(ending) is not :running(_)
  claim run.after(later) == run.after(ending)
}

spec fn takes_branch(run: Run, machine: Machine, label: u32, ages: Ages) -> Bool {
  belt = machine.call.belt
  match run.sites.get(machine.call.at)?.instruction {
    some(:jump(to, listed)) => to == label and listed == ages
    some(:jump_if(condition, to, listed)) =>
      to == label and listed == ages and condition < belt.size() and belt.get(condition).value != 0
    else => false
  }
}

// This doesn't use reference.operands, since it's there to check that.
spec fn refers_to_empty(run: Run, machine: Machine, age: Age) -> Bool {
  (age >= 16 or age >= machine.call.belt.joined.size)
    and match run.sites.get(machine.call.at)?.instruction {
      some(:renew(from) | :spill(_, from)) => age == from
      some(:compute(_, left, right)) => age == left or age == right
      some(:jump_if(condition, _, ages)) => age == condition or ages.has(age)
      some(:jump(_, ages) | :call(_, ages) | :ret(ages)) => ages.has(age)
      else => false
    }
}

spec fn result_count(instruction: Instruction) -> Int {
  match instruction {
    :constant(_) | :renew(_) | :fill(_) => 1
    :compute(operator, _, _) => operator.results
    else => 0
  }
}

// Whether a belt is an older one with `count` more results from `source`, joined or in flight.
spec fn adds_last(belt: Belt, older: Belt, count: Int, source: Size) -> Bool {
  older.joined.is_prefix_of(belt.joined)
    and older.in_flight.is_prefix_of(belt.in_flight)
    and belt.joined.size + belt.in_flight.size == older.joined.size + older.in_flight.size + count
    and (every each in belt.joined[older.joined.size..] { each.source == source })
    and every each in belt.in_flight[older.in_flight.size..] { each.result.source == source }
}

// Whether a belt's newest values are those that were at some positions of another.
spec fn starts_with(belt: Belt, from: Belt, ages: [Age]) -> Bool {
  ages.size <= belt.size() and every position, age in ages {
    age < from.size() and belt.get(position).value == from.get(age).value
  }
}

spec fn has_only(belt: Belt, from: Belt, ages: [Age]) -> Bool {
  starts_with(belt, from, ages) and belt.joined.size == ages.size and belt.in_flight.is_empty()
}

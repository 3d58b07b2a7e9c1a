// A processor with no register names. Each result joins the front of a short queue, the belt, and
// instructions refer to values by their age on it.

pub module

must not panic

import ./assembly
import ./format
import ./history
import ./instructions
import ./machine
import ./meaning
import ./names
import ./outline
import ./proofs/run/layout
import ./proofs/run/loaded_run { Loaded }
import ./proofs/run/reached_states
import ./proofs/text/as_written
import ./proofs/text/assembled { is_assembly_of }
import ./reference { Run }
import ./refusals
import ./schedule
import ./steps
import ./syntax
import ./translate
import ./traps

pub const size = instructions.belt_size

pub type Age = instructions.Age
pub type Ages = instructions.Ages
pub type Assembly = assembly.Assembly
pub type Cell = instructions.Cell
pub type Count = instructions.Count
pub type Dropped = traps.Dropped
pub type Fault = traps.Fault
pub type Flaw = instructions.Flaw
pub type Held = traps.Held
pub type History = traps.History
pub type Instruction = instructions.Instruction
pub type Invalid = instructions.Invalid
pub type LeftBehind = traps.LeftBehind
pub type Limits = machine.Limits
pub type NameKind = refusals.NameKind
pub type Operator = instructions.Operator
pub type Reason = refusals.Reason
pub type Refusal = refusals.Refusal
pub type Site = instructions.Site
pub type Target = instructions.Target
pub type Trap = traps.Trap
pub type Unfinished = traps.Unfinished

// Returns the bytes of some instructions.
pub fn encode(program: [Instruction]) -> List<u8> {
  claim result == program.flat_map(format.shortest)

  instructions.encode(program)
}

// Returns each instruction in some bytes, with its offset.
pub fn decode(bytes: [u8]) -> List<Site> fails Invalid {
  claim if succeeds { format.is_listing(result, bytes, bytes.size) }
  claim if fails invalid { format.is_first_unreadable(bytes, invalid.offset) }

  instructions.decode(bytes)
}

// Decoding undoes encoding.
pub proof fn reads_back(program: List<Instruction>) {
  claim decode(encode(program)).map(site => site.instruction) == program
}

// Loads a program and runs it once.
pub fn run(bytes: [u8], arguments: [Int], limits: Limits = Limits {}) -> List<Int>
    fails Invalid | Trap {
  claim never panics
  claim terminates
  claim (fails Invalid) == not is_program(bytes)
  claim if decode(bytes) returns sites {
    if succeeds { Run { sites, arguments, limits }.reaches(:returned(result)) }
  }

  claim if decode(bytes) returns sites {
    if fails Trap(trap) { Run { sites, arguments, limits }.traps_with(trap) }
  }

  load(bytes).run(arguments, limits)
}

// A program that's ready to be run any number of times.
pub type Program { sites: List<Site>, functions: List<outline.Function>, code: translate.Code }
  claim layout.is_outlined_program(@sites, @functions) and @code.is_translation_of(@sites)

// Refuses bytes that aren't a program. Bad references and wrong counts are left to trap when
// they're reached.
pub fn load(bytes: [u8]) -> Program fails Invalid {
  claim never panics
  claim terminates
  claim succeeds == is_program(bytes)
  claim if succeeds { result.sites == decode(bytes) }

  sites = decode(bytes)
  functions = outline.find_functions(sites)
  code = translate.translate(sites, functions)
  Program { sites, functions, code }
}

spec fn is_program(bytes: [u8]) -> Bool {
  reference.is_program(decode(bytes) catch _ { return false })
}

// Calls the first function, with the first argument at b0, and returns its results.
pub fn Program.run(self, arguments: [Int], limits: Limits = Limits {}) -> List<Int> fails Trap {
  spec run = Run { sites: @sites, arguments, limits }
  claim never panics
  claim terminates
  claim if succeeds { run.reaches(:returned(result)) }
  claim if fails trap { run.traps_with(trap) }

  proof layout.first_function(@sites, @functions)
  expected = @functions[0].entry.count
  if arguments.size != expected {
    proof reached_states.reaches_its_start(run)
    site = @sites[0]
    fail Trap {
      fault: :wrong_count(expected, arguments.size),
      site,
      history: History { began: site },
    }
  }

  spec loaded = Loaded { run, functions: @functions, code: @code }
  machine.execute(@code.ops, arguments, limits, proof_only(loaded)) catch stopped {
    fail history.explain(stopped, @sites, @functions, @code, proof_only(loaded))
  }
}

// Turns text with names into instructions, and works out their ages.
pub fn assemble(text: Str) -> Assembly fails Refusal {
  claim never panics
  claim terminates
  claim if succeeds { is_program(result.bytes) }
  claim if succeeds {
    result.lines.size == decode(result.bytes).size
      and every index, site in decode(result.bytes) { result.line_of(site) == result.lines[index] }
  }

  claim if succeeds {
    is_assembly_of(functions_of(text), decode(result.bytes), result.lines)
  }

  resolved = names.resolve(syntax.read_functions(text))

  // This comes first, as a function may lack room on an earlier line than another's fault.
  code = schedule.write(resolved.functions)
  if resolved.refusal is some(refusal) { fail refusal }

  made = assembly.from_code(code)
  spec sites = decode(made.bytes)
  proof assembled.is_a_program(resolved.functions, code, sites)
  prove every index, site in sites { made.offset(index) == site.offset } by {
    format.shortest_offsets(sites, made.bytes, index)
  }

  made
}

spec fn functions_of(text: Str) -> [steps.Function] {
  names.resolve(syntax.read_functions(text) catch _ { return [] }).functions
}

// The bytes of some text return what its statements would, or trap at the statement that would.
pub proof fn runs_as_written(text: Str, arguments: List<Int>, limits: Limits) {
  spec written = meaning.Run { functions: functions_of(text), arguments, limits }

  require written.has_right_arguments()

  claim if assemble(text) returns made {
    written.reaches(:returned(run(made.bytes, arguments, limits))) catch failure {
      failure is Trap(trap)
        and trap.fault is :division_by_zero | :too_many_jumps | :too_deep
        and made.line_of(trap.site) is some(line)
        and written.reaches(:trapped(trap.fault, line))
    }
  }

  if assemble(text) returns made {
    real = Run { sites: decode(made.bytes), arguments, limits }
    as_written.ends_as_written(written.functions, made.lines, real)
  }
}

// A processor with no register names. Each result joins the front of a short queue, the belt, and
// instructions refer to values by their age on it.

pub module

import ./instructions

pub const size = instructions.belt_size

pub type Age = instructions.Age
pub type Ages = instructions.Ages
pub type Count = instructions.Count
pub type Flaw = instructions.Flaw
pub type Instruction = instructions.Instruction
pub type Invalid = instructions.Invalid
pub type Operator = instructions.Operator
pub type Site = instructions.Site

// Returns the bytes of some instructions.
pub fn encode(program: [Instruction]) -> List<u8> { instructions.encode(program) }

// Returns each instruction in some bytes, with its offset.
pub fn decode(bytes: [u8]) -> List<Site> fails Invalid { instructions.decode(bytes) }

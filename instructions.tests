test "the format, worked by hand" {
  program: List<Instruction> = [
    :function(2, 1),
    :constant(-2),
    :constant(300),
    :renew(3),
    :compute(:mul, 0, 2),
    :wait,
    :ret([1, 0]),
  ]

  bytes: List<u8> = [1, 2, 1, 0x11, 0x7e, 0x11, 0xac, 2, 0x12, 3, 0x22, 0, 2, 0x10, 6, 2, 1, 0]
  expect encode(program) == bytes
  expect decode(bytes).map(site => site.offset) == [0, 3, 5, 8, 10, 13, 14]
}

test "decoding undoes encoding" (program: List<Instruction>) {
  expect decode(encode(program)).map(site => site.instruction) == program
}

test "an instruction that's cut short anywhere is refused" (instruction: Instruction) {
  bytes = encode([:wait, instruction])
  for size in 2..bytes.size {
    expect decode(bytes[..size]) fails Invalid { offset: 1, flaw: :truncated }
  }
}

test "a refusal says what's wrong, and where" {
  expect decode([0x10, 0]) fails Invalid { offset: 1, flaw: :unknown_opcode(0) }
  expect decode([1, 17, 0]) fails Invalid { offset: 0, flaw: :too_many_values(17) }
  expect decode([6, 17]) fails Invalid { offset: 0, flaw: :too_many_values(17) }

  huge_constant: List<u8> = [0x11, 0x80, 0x80, 0x80, 0x80, 0x80, 0x80, 0x80, 0x80, 0x80, 2]
  expect decode(huge_constant) fails Invalid { offset: 0, flaw: :number_too_large }
  expect "{Invalid { offset: 4, flaw: :unknown_opcode(0xf) }}" == "byte 4: there's no opcode 0x0f"
}

test "branches and calls, worked by hand" {
  expect encode([:call(7, [2, 0])]) == [5, 7, 2, 2, 0]
  expect encode([:label(2), :jump_if(3, 1, [4]), :jump(128, [])])
    == [2, 2, 4, 3, 1, 1, 4, 3, 0x80, 1, 0]
  expect decode([3, 0x80, 0x80, 0x80, 0x80, 0x10, 0]) fails Invalid {
    offset: 0,
    flaw: :number_too_large,
  }
}

test "the scratchpad's instructions, worked by hand" {
  expect encode([:spill(200, 3), :fill(200)]) == [0x13, 200, 3, 0x14, 200]
}

test "each instruction and each refusal has its own text" {
  program: List<Instruction> = [:function(2, 1), :renew(3), :spill(4, 5), :fill(4), :ret([])]
  expect program.map(instruction => "{instruction}")
    == ["function 2 -> 1", "renew b3", "spill s4 b5", "fill s4", "ret []"]

  (flaw, reason) = each(
    (Flaw.truncated, "the instruction is cut short"),
    (Flaw.number_too_large, "a number has too many bits"),
    (Flaw.too_many_values(17), "17 values don't fit on a belt of 16"),
    (Flaw.no_function, "a program has to begin with a function"),
    (Flaw.falls_through, "a block has to end with a jump or a ret"),
    (Flaw.unknown_label(2), "this function has no label 2"),
    (Flaw.unknown_function(2), "there's no function 2"),
  )

  expect "{Invalid { offset: 4, flaw }}" == "byte 4: {reason}"
}

// README.md's table, written out by hand, since other people's compilers rely on these bytes.
const published: List<(List<u8>, Instruction)> = [
  ([0x01, 2, 3], :function(2, 3)),
  ([0x02, 2], :label(2)),
  ([0x03, 7, 2, 4, 5], :jump(7, [4, 5])),
  ([0x04, 6, 7, 2, 4, 5], :jump_if(6, 7, [4, 5])),
  ([0x05, 7, 2, 4, 5], :call(7, [4, 5])),
  ([0x06, 2, 4, 5], :ret([4, 5])),
  ([0x10], :wait),
  ([0x11, 9], :constant(9)),
  ([0x12, 4], :renew(4)),
  ([0x13, 200, 4], :spill(200, 4)),
  ([0x14, 200], :fill(200)),
  ([0x20, 4, 5], :compute(:add, 4, 5)),
  ([0x21, 4, 5], :compute(:sub, 4, 5)),
  ([0x22, 4, 5], :compute(:mul, 4, 5)),
  ([0x23, 4, 5], :compute(:div, 4, 5)),
  ([0x24, 4, 5], :compute(:bit_and, 4, 5)),
  ([0x25, 4, 5], :compute(:bit_or, 4, 5)),
  ([0x26, 4, 5], :compute(:bit_xor, 4, 5)),
  ([0x27, 4, 5], :compute(:shift_left, 4, 5)),
  ([0x28, 4, 5], :compute(:shift_right, 4, 5)),
  ([0x29, 4, 5], :compute(:equal, 4, 5)),
  ([0x2a, 4, 5], :compute(:less, 4, 5)),
]

test "every instruction has the bytes that the README gives it" {
  for (bytes, instruction) in published {
    expect encode([instruction]) == bytes
    expect decode(bytes) == [Site { offset: 0, instruction }]
  }
}

test "every other opcode is refused" {
  for opcode in u8(0)..=255 {
    if published.any(((bytes, _)) => bytes[0] == opcode) { continue }
    expect decode([opcode, 0, 0, 0]) fails Invalid { offset: 0, flaw: :unknown_opcode(opcode) }
  }
}

test "the largest numbers, worked by hand" {
  (bytes, instruction) = each<(List<u8>, Instruction)>(
    ([0x11] + List.filled(9, u8(0xff)) + [0x00], :constant(Int.max_value())),
    ([0x11] + List.filled(9, u8(0x80)) + [0x7f], :constant(Int.min_value())),
    ([0x05, 0xff, 0xff, 0xff, 0xff, 0x0f, 0], :call(u32.max_value(), [])),
  )

  expect encode([instruction]) == bytes
  expect decode(bytes) == [Site { offset: 0, instruction }]
}

test "a number may be padded to ten bytes, and no further" {
  padding = each(0..=9)
  (opcode, rest, instruction) =
    each<(u8, List<u8>, Instruction)>((0x11, [], :constant(5)), (0x05, [0], :call(5, [])))

  bytes = concat([[opcode, 0x85], List.filled(padding, u8(0x80)), [0], rest, [0x10]])
  if padding == 9 {
    expect decode(bytes) fails Invalid { offset: 0, flaw: :number_too_large }
    return
  }

  expect decode(bytes)
    == [Site { offset: 0, instruction }, Site { offset: bytes.size - 1, instruction: :wait }]
}

test "a constant just outside 64 bits is refused, and doesn't wrap" {
  (low, top) = each<(u8, u8)>((0x80, 0x01), (0xff, 0x7e))
  expect decode([u8(0x11)] + List.filled(9, low) + [top]) fails Invalid {
    offset: 0,
    flaw: :number_too_large,
  }
}

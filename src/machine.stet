// The processor: its instructions, and what each one costs.
//
// A lane is one byte of a register. Lane 0 and bit 0 are the least significant.
import ./remainders { Width, widths }

pub type Cost = u32

// Every machine can access a byte. `wider` is for 2, 4 and 8 bytes, with none for a width it lacks.
pub data AccessCosts { byte: Cost, wider: [Cost?; 3] }

pub fn AccessCosts.of(self, width: Width) -> Cost? {
  if width == 1 { @byte } else { @wider[width / 4] }
}

pub type ByteOrder = little | big

// The lowest lane of the `size` bytes at `offset` in a value of `whole` bytes. Bits are filled in
// the same order, so it works for them too.
pub fn ByteOrder.lane(self, offset: Int, size: Int, whole: Int) -> Int {
  match self {
    :little => offset
    :big => whole - offset - size
  }
}

pub data Machine {
  register_size: Width,
  byte_order: ByteOrder,
  loads: AccessCosts,
  stores: AccessCosts,
  shift: Cost,
  mask: Cost,
  merge: Cost,
  branch: Cost? = none,  // Testing one bit of a pointer. Without it, plans don't branch.
}

pub fn Machine.register_bits(self) -> Int { 8 * @register_size }

pub fn Machine.widest_access(self) -> Width {
  var widest: Width = 1
  for width in widths {
    if @loads.of(width) is not none or @stores.of(width) is not none { widest = width }
  }

  widest
}

// `offset` is from the request's pointer.
pub data Access { offset: Int, width: Width }

pub fn Access.end(self) -> Int { @offset + @width }

// The aligned part of this width that includes the byte at `offset`.
pub fn Access.part_covering(self, offset: Int, width: Width) -> Access {
  Access { offset: offset - ((offset - @offset) & (width - 1)), width }
}

pub type Mask = u64

pub fn bit_run(first: Int, count: Int) -> Mask { (u64.max_value() >> (64 - count)) << first }

// A mask keeps its bits, and clears the others.
pub type Operation = shift_left(Int) | shift_right(Int) | shift_right_signed(Int) | mask(Mask)

// A register is written once, and is named by the position of the instruction that writes it.
pub type Register = index of Sequence.instructions

pub type Instruction =
  | input(field: Size)  // The value to store in a field. Bits above the field's may hold anything.
  | load(Access)        // This clears the lanes above those that it loads.
  | apply(Operation, Register)
  | merge(Register, Register)  // Bitwise or.
  | store(Access, Register)
  | output(field: Size, Register)  // A field's value, extended to fill the register.

pub type Sequence { pub readonly instructions: List<Instruction> }

pub fn Sequence.new() -> Sequence { Sequence { instructions: [] } }

pub fn Sequence.emit(edit self, instruction: Instruction) -> Register {
  @instructions.push(instruction)
  Register.at(@instructions, @instructions.size - 1)
}

// Adds a part to a value that's being put together. The first part needs no instruction.
pub fn Sequence.combine(edit self, so_far: Register?, part: Register) -> Register {
  if so_far is some(others) { @emit(:merge(others, part)) } else { part }
}

pub spec fn Sequence.price(self, machine: Machine) -> Int {
  @instructions.sum(instruction => machine.cost_of(instruction) else 0)
}

pub fn Sequence.cost(self, machine: Machine) -> Int {
  claim result == @price(machine)

  var total = 0
  for instruction in @instructions {
    total += machine.cost_of(instruction) else panic("only the machine's instructions are planned")
  }

  total
}

// Returns none if the machine has no such instruction.
pub fn Machine.cost_of(self, instruction: Instruction) -> Cost? {
  match instruction {
    :input(_) | :output(_, _) => 0
    :load(access) => @loads.of(access.width)
    :store(access, _) => @stores.of(access.width)
    :apply(:mask(_), _) => @mask
    :apply(_, _) => @shift
    :merge(_, _) => @merge
  }
}

// Whether each instruction is one that the machine has, and reads only registers that were written.
pub fn Machine.can_run(self, instructions: [Instruction]) -> Bool {
  every at, instruction in instructions {
    @cost_of(instruction) is not none and match instruction {
      :input(_) => true
      :load(access) => access.width <= @register_size
      :apply(operation, source) => @can_apply(operation) and writes(instructions[..at], source)
      :merge(left, right) => writes(instructions[..at], left) and writes(instructions[..at], right)
      :store(access, source) =>
        access.width <= @register_size and writes(instructions[..at], source)
      :output(_, source) => writes(instructions[..at], source)
    }
  }
}

pub fn Machine.can_apply(self, operation: Operation) -> Bool {
  match operation {
    :shift_left(bits) | :shift_right(bits) | :shift_right_signed(bits) =>
      0 <= bits < @register_bits()
    :mask(kept) => kept.bit_width() <= @register_bits()
  }
}

fn writes(instructions: [Instruction], register: Register) -> Bool {
  instructions.get(Int(register)) is some(:input(_) | :load(_) | :apply(_, _) | :merge(_, _))
}

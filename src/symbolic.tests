import ./branch_search { sequence_for }
import ./machine { Mask, Sequence }
import ./remainders { Alignment, Width }
import ./samples { bits_at, field_at, request_for, typical_machine }
import ./site { Known }

// Whether a load of the first four bytes, and then these operations, give the field.
fn extracts(field: Field, operations: [Operation], machine: Machine = typical_machine) -> Bool {
  var sequence = Sequence()
  var value = sequence.emit(:load(Access { offset: 0, width: 4 }))
  for operation in operations { value = sequence.emit(:apply(operation, value)) }
  _ = sequence.emit(:output(0, value))
  fulfills(machine, request_for(:load, [field]), sequence.instructions)
}

test "a load has to give the right bytes, and nothing else" {
  expect extracts(field_at(1, 2), [:shift_right(8), :mask(0xffff)])
  expect not extracts(field_at(1, 2), [:shift_right(8)])
  expect not extracts(field_at(1, 2), [:shift_right(16)])
}

test "byte order matters" {
  big_endian = Machine { ..typical_machine, byte_order: :big }
  expect extracts(field_at(0, 3, order: :big), [:shift_right(8)], big_endian)
  expect not extracts(field_at(0, 3), [:shift_right(8)], big_endian)
  expect not extracts(field_at(0, 3), [:shift_right(8)])
}

test "a signed field has to be extended, and an unsigned one mustn't be" {
  extending: [Operation; 2] = [:shift_left(32), :shift_right_signed(32)]
  expect extracts(field_at(0, 4, is_signed: true), extending)
  expect not extracts(field_at(0, 4, is_signed: true), [])
  expect not extracts(field_at(0, 4), extending)
}

// Whether masking the input and the old word like this stores the field.
fn inserts(of_input: Mask, of_memory: Mask, field: Field = field_at(0, 3)) -> Bool {
  word = Access { offset: 0, width: 4 }
  var sequence = Sequence()
  input = sequence.emit(:input(0))
  fresh = sequence.emit(:apply(:mask(of_input), input))
  loaded = sequence.emit(:load(word))
  kept = sequence.emit(:apply(:mask(of_memory), loaded))
  both = sequence.combine(fresh, kept)
  _ = sequence.emit(:store(word, both))
  fulfills(typical_machine, request_for(:store, [field]), sequence.instructions)
}

test "a store has to replace its field, and keep its neighbor" {
  expect inserts(0x00ff_ffff, 0xff00_0000)
  expect not inserts(0x00ff_ffff, 0x0000_0000)
  expect not inserts(0xffff_ffff, 0xff00_0000)
  expect not inserts(0x00ff_ffff, 0xffff_0000)
  expect not inserts(0x0000_ffff, 0xffff_0000)
}

test "a bit field's order says which end of a byte it's at" {
  expect extracts(bits_at(0, 3), [:mask(0b111)])
  expect not extracts(bits_at(0, 3, order: :big), [:mask(0b111)])
  expect extracts(bits_at(0, 3, order: :big), [:shift_right(5), :mask(0b111)])
  expect extracts(bits_at(2, 1, is_signed: true), [:shift_left(61), :shift_right_signed(63)])
}

test "a store has to keep its neighbor's bits in a byte that they share" {
  expect inserts(0x07, 0xffff_fff8, bits_at(0, 3))
  expect not inserts(0x07, 0xffff_ff00, bits_at(0, 3))
  expect not inserts(0x0f, 0xffff_fff0, bits_at(0, 3))
  expect not inserts(0x07, 0xffff_fff8, bits_at(0, 3, order: :big))
}

test "one wrong bit is enough to fail a load or a store" {
  wrong = u64(1) << each(0..24)
  expect not extracts(field_at(1, 2), [:shift_right(8), :mask(0xffff ^ wrong)])
  expect not inserts(0x00ff_ffff ^ wrong, 0xff00_0000)
  expect not inserts(0x00ff_ffff, 0xff00_0000 ^ (wrong << 8))
}

test "doing nothing fulfills nothing" {
  expect not fulfills(typical_machine, request_for(each(:load, :store), [field_at(0, 1)]), [])
}

test "a wrong output isn't excused by a right one after it" {
  var sequence = Sequence()
  word = sequence.emit(:load(Access { offset: 0, width: 4 }))
  _ = sequence.emit(:output(0, word))
  byte = sequence.emit(:apply(:mask(0xff), word))
  _ = sequence.emit(:output(0, byte))
  expect not fulfills(typical_machine, request_for(:load, [field_at(0, 1)]), sequence.instructions)
}

test "a load, a shift and a mask have to fit the registers" {
  narrow = Machine { ..typical_machine, register_size: 2 }
  expect not extracts(field_at(0, 1), [:mask(0xff)], narrow)

  word = Machine { ..typical_machine, register_size: 4 }
  expect extracts(field_at(0, 1), [:mask(0xff)], word)
  expect not extracts(field_at(0, 1), [:mask(0x1_0000_00ff)], word)
  expect not extracts(field_at(1, 3), [:shift_left(-1)], word)
}

test "a store or an output leaves no register to read" {
  var sequence = Sequence()
  byte = sequence.emit(:load(Access { offset: 0, width: 1 }))
  nothing = sequence.emit(:output(0, byte))
  request = request_for(:load, [field_at(0, 1)])
  expect fulfills(typical_machine, request, sequence.instructions)

  _ = sequence.combine(byte, nothing)
  expect not fulfills(typical_machine, request, sequence.instructions)
}

// Whether a right sequence loads a u16 unsplit, if it takes each byte from a load of both.
fn joins_unsplit(is_same_load: Bool) -> Bool {
  pair = Access { offset: 0, width: 2 }
  var sequence = Sequence()
  first = sequence.emit(:load(pair))
  second = if is_same_load { first } else { sequence.emit(:load(pair)) }
  low = sequence.emit(:apply(:mask(0x00ff), first))
  high = sequence.emit(:apply(:mask(0xff00), second))
  both = sequence.combine(low, high)
  _ = sequence.emit(:output(0, both))
  request = request_for(:load, [field_at(0, 2)])
  expect fulfills(typical_machine, request, sequence.instructions)
  is_unsplit(typical_machine, request, sequence.instructions)
}

test "two loads split a field, even if each of them covers it" {
  expect joins_unsplit(is_same_load: true)
  expect not joins_unsplit(is_same_load: false)
}

// Whether these stores of its value's low bytes leave a u16 unsplit. They end with all of it.
fn overwrites_unsplit(stored_widths: [Width]) -> Bool {
  var sequence = Sequence()
  input = sequence.emit(:input(0))
  for width in stored_widths {
    _ = sequence.emit(:store(Access { offset: 0, width }, input))
  }

  request = request_for(:store, [field_at(0, 2)])
  expect fulfills(typical_machine, request, sequence.instructions)
  is_unsplit(typical_machine, request, sequence.instructions)
}

test "a store of part of a field splits it, even if a later one writes it all" {
  expect overwrites_unsplit([2])
  expect not overwrites_unsplit([1, 2])
}

test "the check finds one split field among whole ones" {
  split = each(0..3)
  fields = List.filled_by(3, at => field_at(4 * at + Int(at == split), 2))
  request = request_for(each(:load, :store), fields, record_size: 12)
  known = Known { alignment: Alignment { modulus: 2, remainder: 0 } }
  sequence = sequence_for(typical_machine, request, known)
  expect not is_unsplit(typical_machine, request, sequence.instructions)
}

import ./machine { Sequence }
import ./pointer { Index }
import ./remainders { Width, any_address, nowhere }
import ./request { Direction }

// The pointer is at 0, 6 or 12 in a record of 20 bytes, which starts at a multiple of 8.
fn allows(
  instruction: Instruction,
  when: Alignment = any_address,
  direction: Direction = :store,
) -> Bool {
  pointer = Pointer {
    start: Remainders.modulo(8, [0]),
    record_size: 20,
    indexes: [Index { name: "i", stride: 6, count: 3 }],
  }

  var suspected = Map.of([-1, 0, 1, 2, 4, 5, 6, 7, 8], offset => (offset, nowhere))
  suspected[-2] = Remainders.modulo(8, [6])
  is_safe(Request { direction, pointer, fields: [], suspected }, when, [instruction])
}

fn load(offset: Int, width: Width) -> Instruction { :load(Access { offset, width }) }

fn store(offset: Int, width: Width) -> Instruction {
  var sequence = Sequence()
  :store(Access { offset, width }, sequence.emit(:input(0)))
}

test "an access has to be aligned at every index at which it runs" {
  expect allows(load(0, 2)) and allows(store(0, 2))
  expect not allows(load(1, 2))
  expect not allows(load(4, 4)) and not allows(store(4, 4))
  expect allows(load(4, 4), when: Alignment { modulus: 4, remainder: 0 })
}

test "an access has to be inside the record at every index" {
  expect allows(load(6, 2))
  expect not allows(load(8, 1)) and not allows(load(-1, 1))
}

test "an access has to be inside the record only at the indexes that take its case" {
  first = Alignment { modulus: 8, remainder: 0 }
  middle = Alignment { modulus: 4, remainder: 2 }
  last = Alignment { modulus: 8, remainder: 4 }
  expect allows(load(16, 4), first, :load) and not allows(load(-1, 1), first, :load)
  expect allows(load(-6, 8), middle, :load) and not allows(load(-7, 1), middle, :load)
  expect allows(load(10, 4), middle, :load) and not allows(load(14, 1), middle, :load)
  expect allows(load(-12, 8), last, :load) and not allows(load(8, 1), last, :load)
}

test "only a plan that loads fields may read a foreign byte, and none may write one" {
  expect allows(load(2, 2), direction: :load)
  expect allows(load(2, 1)) and allows(store(2, 1))
  expect not allows(load(2, 2))
  expect not allows(store(2, 2), direction: each(:load, :store))
}

test "a store has to miss a foreign byte only at the indexes that take its case" {
  expect allows(store(-2, 2), Alignment { modulus: 8, remainder: 4 })
  expect not allows(store(-2, 2), Alignment { modulus: 8, remainder: 6 })
  expect not allows(load(-2, 2), Alignment { modulus: 8, remainder: 6 })
}

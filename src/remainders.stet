// What's known about an address: the remainders that it may leave when it's divided by 8. No access
// is wider than 8 bytes, so nothing else about an address bears on alignment.

pub type Remainder = Int where 0 <= it < 8

// The size of an access or a register, in bytes.
pub type Width = Int where it == 1 or it == 2 or it == 4 or it == 8

pub const widths: [Width; 4] = [1, 2, 4, 8]

// The addresses that leave `remainder` when they're divided by `modulus`.
pub data Alignment { modulus: Width, remainder: Remainder } where remainder < modulus

pub const any_address = Alignment { modulus: 1, remainder: 0 }

pub fn Alignment.has(self, remainder: Remainder) -> Bool { remainder % @modulus == @remainder }

// These addresses, divided into those whose next bit is clear and those in which it's set.
pub fn Alignment.halves(self) -> (Alignment, Alignment)? {
  modulus = try Width.of(2 * @modulus)
  (
    Alignment { modulus, remainder: @remainder },
    Alignment { modulus, remainder: @remainder + @modulus },
  )
}

pub type Remainders { possible: [Bool; 8] }

pub const anywhere = Remainders { possible: [true; 8] }

pub const nowhere = Remainders { possible: [false; 8] }

pub fn Remainders.matching(accepts: fn(Remainder) -> Bool) -> Remainders {
  var possible = [false; 8]
  for remainder in 0..8 { possible[remainder] = accepts(remainder) }
  Remainders { possible }
}

// The remainders of the addresses that leave one of `listed` when they're divided by `modulus`,
// which needn't be a power of two.
pub fn Remainders.modulo(modulus: Size, listed: [Size]) -> Remainders {
  claim every first in listed {
    every steps: Size { result.covers_step(first, steps, modulus) }
  }

  var possible = [false; 8]
  for first in listed { possible[first % 8] = true }

  Remainders { possible }.stepped(modulus, 8)
}

// What a job's `start` gives for this alignment.
pub fn Alignment.remainders(self) -> Remainders { Remainders.modulo(@modulus, [@remainder]) }

pub fn Remainders.has(self, remainder: Remainder) -> Bool { @possible[remainder] }

pub spec fn Remainders.covers(self, address: Int) -> Bool {
  address >= 0 and @possible[address % 8]
}

pub fn Remainders.overlaps(self, other: Remainders) -> Bool {
  claim every address: Int {
    if @covers(address) and other.covers(address) { result }
  }

  any remainder in 0..8 { @has(remainder) and other.has(remainder) }
}

pub fn Remainders.union(self, other: Remainders) -> Remainders {
  claim every remainder in 0..8 {
    result.has(remainder) == (@has(remainder) or other.has(remainder))
  }

  Remainders.matching(remainder => @has(remainder) or other.has(remainder))
}

// The remainders of the addresses that are `offset` bytes past these.
pub fn Remainders.moved(self, offset: Int) -> Remainders {
  claim every address: Int {
    if @covers(address) and address + offset >= 0 { result.covers(address + offset) }
  }

  Remainders.matching(remainder => @has((remainder - offset).floor_mod(8)))
}

// This names the parts of an element's address, so that a proof can say which element it means.
pub spec fn Remainders.covers_step(self, address: Int, steps: Int, stride: Int) -> Bool {
  @covers(address + steps * stride)
}

// The remainders after fewer than `count` steps of `stride` bytes, as when an array is indexed.
pub fn Remainders.stepped(self, stride: Size, count: Size) -> Remainders {
  claim every address: Int, steps: Int {
    if @covers(address) and 0 <= steps and (steps < count or count >= 8) {
      result.covers_step(address, steps, stride)
    }
  } by {
    steps_repeat(address, steps, stride)
  }

  var possible = [false; 8]
  for steps in 0..min(count, 8) {
    invariant every done in 0..steps {
      every from in 0..8 {
        if @possible[from] { possible[advanced(from, done, stride)] }
      }
    }

    for from in 0..8 {
      if @possible[from] { possible[(from + steps * stride) % 8] = true }
    }
  }

  Remainders { possible }
}

pub spec fn advanced(address: Int, steps: Int, stride: Int) -> Int {
  claim 0 <= result < 8

  (address + steps * stride).floor_mod(8)
}

// Eight steps lead back to the same remainder, so a longer array adds no new ones.
pub proof fn steps_repeat(address: Int, steps: Int, stride: Int) {
  claim if address >= 0 and steps >= 0 and stride >= 0 {
    advanced(address, steps, stride) == advanced(address % 8, steps % 8, stride)
  }
}

// The distinct remainders by a width, in rising order.
pub fn Remainders.list(self, modulus: Width) -> List<Remainder> {
  var found = List<Remainder>()
  for remainder in 0..8 {
    if @possible[remainder] { found.push_unique(remainder % modulus) }
  }

  found.sort()
  found
}

// The strongest alignment that all of these addresses share.
pub fn Remainders.alignment(self) -> Alignment {
  first = @possible.find(true) else panic("an address has some remainder")
  var differing_bits = u8(8)
  for other in 0..8 {
    if @possible[other] { differing_bits |= u8(other ^ first) }
  }

  modulus = 1 << differing_bits.trailing_zeros()
  Alignment { modulus, remainder: first % modulus }
}

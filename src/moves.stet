// The cheapest shifts and masks that move a run of bits within a register, and clear the rest.
import ./machine { Machine, Mask, Register, Sequence, bit_run }

pub data Move {
  size: Int,
  from: Int,
  to: Int,
  source_size: Int,         // The source's bits from here up are known to be zero.
  target_size: Int,         // The result's bits from here up are never used.
  is_signed: Bool = false,  // Whether the bits above the run take its sign, in place of zeros.
}

// Three shifts in this order, and a mask before or after them. A shift by no bits is left out.
pub type Recipe {
  left: Int,
  right: Int = 0,
  is_right_signed: Bool = false,
  last_left: Int = 0,
  mask: Mask? = none,
  is_mask_first: Bool = false,
}

// Masks a value, and then shifts it. `left` is negative for a shift to the right.
pub fn mask_then_shift(mask: Mask?, left: Int) -> Recipe {
  Recipe { ..directly(0, left), mask, is_mask_first: true }
}

pub fn Move.cheapest(self, machine: Machine) -> Recipe {
  // What a single shift into place would leave wrong.
  has_junk_below = @from > 0 and @to > 0
  has_room_above = @to + @size < @target_size
  has_junk_above = has_room_above and @from + @size < @source_size
  needs_sign = has_room_above and @is_signed

  top = machine.register_bits() - @size
  var by_mask = if needs_sign { by_way_of(top, @from, @to, true) } else { directly(@from, @to) }
  if has_junk_below or (has_junk_above and not needs_sign) {
    by_mask.mask = bit_run(@to, if needs_sign { @target_size - @to } else { @size })
  }

  // Without a mask, junk has to be pushed off each end of the register.
  lowest = if has_junk_below { 0 } else { @to }
  var by_shifts = if has_junk_above or needs_sign {
    by_way_of(top, @from, lowest, needs_sign)
  } else {
    directly(@from, lowest)
  }

  by_shifts.last_left = @to - lowest

  if by_shifts.cost(machine) < by_mask.cost(machine) { by_shifts } else { by_mask }
}

fn directly(from: Int, to: Int) -> Recipe {
  if to >= from { Recipe { left: to - from } } else { Recipe { left: 0, right: from - to } }
}

fn by_way_of(top: Int, from: Int, to: Int, is_right_signed: Bool) -> Recipe {
  Recipe { left: top - from, right: top - to, is_right_signed }
}

pub fn Recipe.cost(self, machine: Machine) -> Int {
  shifts = Int(@left > 0) + Int(@right > 0) + Int(@last_left > 0)
  shifts * machine.shift + Int(@mask is not none) * machine.mask
}

pub fn Recipe.emit(self, edit sequence: Sequence, source: Register) -> Register {
  var value = source
  if @is_mask_first { value = @emit_mask(edit sequence, value) }
  if @left > 0 { value = sequence.emit(:apply(:shift_left(@left), value)) }
  if @right > 0 and @is_right_signed {
    value = sequence.emit(:apply(:shift_right_signed(@right), value))
  } else if @right > 0 {
    value = sequence.emit(:apply(:shift_right(@right), value))
  }

  if @last_left > 0 {
    value = sequence.emit(:apply(:shift_left(@last_left), value))
  }

  if @is_mask_first { value } else { @emit_mask(edit sequence, value) }
}

fn Recipe.emit_mask(self, edit sequence: Sequence, source: Register) -> Register {
  kept = @mask else return source
  sequence.emit(:apply(:mask(kept), source))
}

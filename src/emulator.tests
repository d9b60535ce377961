// Runs a plan's printed text on real bytes. It uses none of the planner's code, and fails the test
// at any access that's misaligned, outside the record or on a forbidden byte.
import codec

pub data Emulator {
  bits: Int,
  is_big_endian: Bool,
  prices: Map<Text, Int>,
  start: Int,  // The address of `record`.
  record: List<u8>,
  is_forbidden: List<Bool>,
  indexes: Map<Text, Int>,
  values: Map<Text, u64>,  // By path: the values to store, or those that were loaded.
  pointer: Int = 0,
  registers: Map<Text, u64> = Map(),
  spent: Int = 0,
}

data PrintedCase { cost: Int, branches: Int, is_running: Bool }

// The number in a word such as "12," or "[p+4]".
pub fn number_in(word: Str) -> Int {
  word.bytes.filter(byte => byte.is_digit()).to_int() else panic("there's no number")
}

// Returns the cost that the plan states, and the one that it states for a byte at a time.
pub fn Emulator.run(edit self, plan: Str) -> (Int, Int) {
  var stated = (0, 0), is_running = true, cases = List<PrintedCase>()
  for line in plan.lines() {
    words = line.words().list()
    match words[..] {
      [] | ["line", ..] => {}
      ["p", ..] => @move_pointer(@start, words)
      ["+", term, index, "<", count, ..] => {
        expect @indexes[index] < number_in(count)
        @move_pointer(@pointer + number_in(term) * @indexes[index], words)
      }
      ["cost", cost, ..] => stated = (number_in(cost), number_in(words[words.size - 1]))
      ["when", "p", "is", remainder, "mod", modulus, "cost", cost, "with", branches, _] => {
        is_running = @pointer % number_in(modulus) == number_in(remainder)
        if is_running { @spent += number_in(branches) * @prices["branch"] }
        cases.push(PrintedCase { cost: number_in(cost), branches: number_in(branches), is_running })
      }
      else => if is_running { @execute(words) }
    }
  }

  if cases.is_empty() {
    cases.push(PrintedCase { cost: stated.0, branches: 0, is_running: true })
  }

  expect cases.filter(case => case.is_running).map(case => case.cost) == [@spent]
  expect cases.map(case => case.cost).max() == stated.0

  // Each branch halves a case's share of the ways through three branches, and none is left over.
  expect cases.sum(case => 8 >> case.branches) == 8
  stated
}

// `words` ends as in "at 0, 2 mod 4", which has to be true of the address.
fn Emulator.move_pointer(edit self, address: Int, words: [Str]) {
  listed = words[(words.find("at") else panic("there are no remainders")) + 1..words.size - 2]
  expect listed.map(word => number_in(word)).has(address % number_in(words[words.size - 1]))
  @pointer = address
}

fn Emulator.execute(edit self, words: [Str]) {
  match words {
    [source, "is", path] => @values[path] = @registers[source]
    [store, place, source] => for lane, at in @touch(store, place) {
      @record[at] = u8.wrap(@registers[source] >> (8 * lane))
    }
    [target, "=", "new", path] => @registers[target] = @values[path]
    [target, "=", load, place] => {
      var value = u64(0)
      for lane, at in @touch(load, place) { value |= u64(@record[at]) << (8 * lane) }
      @registers[target] = value
    }
    [target, "=", name, source, operand] => {
      @spent += @prices[if name is "and" | "or" { name } else { "shift" }]
      value = @compute(name, @registers[source.trim_suffix(",")], operand)
      @registers[target] = value & (u64.max_value() >> (64 - @bits))
    }
    else => panic("an instruction can't be read")
  }
}

fn Emulator.compute(self, name: Str, value: u64, operand: Str) -> u64 {
  unused = 64 - @bits
  match name {
    "or" => value | @registers[operand]
    "and" => value
      & (codec.from_hex(operand.trim_prefix("0x").pad_start(16, '0'))?.be64(0)
        else panic("bad mask"))
    "shl" => value <<% number_in(operand)
    "shr" => value >> number_in(operand)
    "sar" => u64.wrap(Int.wrap(value <<% unused) >> (unused + number_in(operand)))
    else => panic("there's no such operation")
  }
}

// Checks an access and pays for it. Returns its places in the record, least significant first.
fn Emulator.touch(edit self, instruction: Str, place: Str) -> List<Int> {
  @spent += @prices[instruction]
  size = number_in(instruction) / 8
  address = match place[..3] {
    "[p+" => @pointer + number_in(place)
    "[p-" => @pointer - number_in(place)
    else => panic("an address can't be read")
  }

  expect address % size == 0
  expect @start <= address and address + size <= @start + @record.size

  places = List.filled_by(size, at => address - @start + at)
  expect not places.any(at => @is_forbidden[at])
  if @is_big_endian { places.reversed() } else { places }
}

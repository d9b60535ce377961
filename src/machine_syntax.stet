// Reads the `machine` block of a job file.
import scan { Scanner }
import ./machine { AccessCosts, ByteOrder, Cost, Machine }
import ./remainders { Width, widths }
import ./tokens { eat_keyword, next_offset, parse_block, parse_name, parse_number }

const instruction_names: List<Text> = [
  "load8", "load16", "load32", "load64", "store8", "store16", "store32", "store64", "shift", "and",
  "or", "branch",
]

data Settings {
  register_size: Width? = none,
  byte_order: ByteOrder? = none,
  costs: Map<Text, Cost> = Map(),
}

data InvalidMachine { message: Text }

pub fn parse_machine(edit input: Scanner) -> Machine {
  block_at = next_offset(edit input)
  if not eat_keyword(edit input, "machine") { fail input.error("a job begins with its machine") }

  var settings = Settings {}, given = Set<Text>()
  parse_block(edit input, (edit block) => {
    at = next_offset(edit block)
    name = parse_name(edit block)
    if given.has(name) { fail block.error_at(at, "{name} is given twice") }
    given.add(name)
    block.expect_token(":")
    match name {
      "registers" => settings.register_size = parse_register_size(edit block)
      "endian" => settings.byte_order = parse_byte_order(edit block)
      _ if instruction_names.has(name) =>
        settings.costs[name] = u32(parse_number(edit block, most: u32.max_value()))
      else => fail block.error_at(
        at,
        "expected registers, endian, or one of: {instruction_names.join(", ")}",
      )
    }
  })

  settings.machine() catch e { fail input.error_at(block_at, e.message) }
}

fn parse_register_size(edit input: Scanner) -> Width {
  at = next_offset(edit input)
  bits = parse_number(edit input)
  widths.first_where(width => 8 * width == bits)
    else fail input.error_at(at, "expected 8, 16, 32 or 64")
}

fn parse_byte_order(edit input: Scanner) -> ByteOrder {
  at = next_offset(edit input)
  ByteOrder.from_name(parse_name(edit input)) else fail input.error_at(at, "expected little or big")
}

fn Settings.machine(self) -> Machine {
  register_size = @register_size else fail missing("registers")
  Machine {
    register_size,
    byte_order: @byte_order else fail missing("endian"),
    loads: @access_costs("load", register_size),
    stores: @access_costs("store", register_size),
    shift: @required_cost("shift"),
    mask: @required_cost("and"),
    merge: @required_cost("or"),
    branch: @costs.get("branch"),
  }
}

fn Settings.access_costs(self, verb: Str, register_size: Width) -> AccessCosts {
  var costs = AccessCosts { byte: @required_cost("{verb}8"), wider: [none, none, none] }
  for at, width in widths[1..] {
    name = "{verb}{8 * width}"
    costs.wider[at] = @costs.get(name)
    if @costs.has(name) and width > register_size {
      fail InvalidMachine { message: "{name} is wider than the machine's registers" }
    }
  }

  costs
}

fn Settings.required_cost(self, name: Str) -> Cost { @costs.get(name) else fail missing(name) }

fn missing(name: Str) -> InvalidMachine {
  InvalidMachine { message: "the machine needs a value for '{name}'" }
}

// Reads a job file: a machine, and then records, starting addresses and requests. README.md has the
// syntax. A name has to be declared before it's used, so no record can contain itself.
import scan { Scanner }
import ./access_path { AccessPath }
import ./branch_search { BranchSearch }
import ./layout { BitInByte, Layouts, Number, NumberBits, Record, TypeId }
import ./machine { ByteOrder, Machine }
import ./machine_syntax { parse_machine }
import ./places { Subscript, Term }
import ./remainders { Remainders }
import ./request { Direction, Request }
import ./tokens { eat_keyword, is_at_number, next_offset, parse_block, parse_name, parse_number }

// A request, the name of the start that its paths begin at, and how many times it runs.
pub data Entry { request: Request, root: Text, times: u32, line: Int }

pub data Job { machine: Machine, entries: List<Entry> }

data Start { type_id: TypeId, remainders: Remainders }

// What has been declared so far.
type Scope { layouts: Layouts, records: Map<Text, TypeId>, starts: Map<Text, Start> }

pub fn parse(saved: Str) -> Job fails scan.ParseError {
  text = tokens.plain_text(saved)
  var input = tokens.scanner(text), scope = Scope(), entries = List<Entry>()
  lines = scan.LineIndex(text)
  machine = parse_machine(edit input)
  while input.skip_to_token() is not none {
    line = lines.line_at(input.offset())
    if eat_keyword(edit input, "record") {
      scope.parse_record(edit input, machine)
    } else if eat_keyword(edit input, "start") {
      scope.parse_start(edit input, machine)
    } else if eat_keyword(edit input, "load") {
      entries.push(scope.parse_entry(edit input, machine, :load, line))
    } else if eat_keyword(edit input, "store") {
      entries.push(scope.parse_entry(edit input, machine, :store, line))
    } else {
      fail input.error("expected record, start, load or store")
    }
  }

  Job { machine, entries }
}

fn Scope.new() -> Scope { Scope { layouts: Layouts(), records: Map(), starts: Map() } }

// The number that a name such as u4 or i24 stands for.
fn number_named(name: Str, order: ByteOrder) -> Number? {
  digits = try (name.strip_prefix("u") else name.strip_prefix("i"))
  bits = try digits.to_int()
  if digits.starts_with("0") { return none }
  Number { bits: try NumberBits.of(bits), is_signed: name.starts_with("i"), order }
}

// Name big { field: Type, field: foreign Type }
fn Scope.parse_record(edit self, edit input: Scanner, machine: Machine) {
  at = next_offset(edit input)
  name = parse_name(edit input)
  order = parse_order(edit input) else machine.byte_order
  if @records.has(name) or number_named(name, order) is not none or name == "foreign" {
    fail input.error_at(at, "the name {name} is taken")
  }

  var record = Record()
  parse_block(edit input, (edit block) => @parse_member(edit block, edit record, order))

  // allow(slow-guard): it looks at each member once.
  @records[name] = @layouts.add_record(record) catch e { fail input.error_at(at, e.message) }
}

fn parse_order(edit input: Scanner) -> ByteOrder? {
  for order in ByteOrder.all {
    if eat_keyword(edit input, order.name) { return order }
  }

  none
}

fn Scope.parse_member(edit self, edit input: Scanner, edit record: Record, order: ByteOrder) {
  at = next_offset(edit input)
  name = parse_name(edit input)
  input.expect_token(":")
  is_foreign = eat_keyword(edit input, "foreign")
  type_id = @parse_type(edit input, order, skipped: record.bits % 8)
  record.add_member(@layouts, name, type_id, is_foreign) catch e {
    fail input.error_at(at, e.message)
  }
}

// As in C, u8[3][5] is three arrays of five bytes. `skipped` counts the bits of its first byte that
// are already filled.
fn Scope.parse_type(
  edit self,
  edit input: Scanner,
  order: ByteOrder,
  skipped: BitInByte,
) -> TypeId {
  at = next_offset(edit input)
  name = parse_name(edit input)
  var type_id = if number_named(name, order) is some(number) {
    is_element = input.skip_to_token() is some('[')
    @layouts.add_number(if is_element { number } else { Number { ..number, skipped } })
  } else {
    @records.get(name) else fail input.error_at(at, "no type named {name} has been declared")
  }

  var lengths = List<Size>()
  while input.eat_token("[") {
    lengths.push(parse_number(edit input))
    input.expect_token("]")
  }

  for length in reverse lengths {
    type_id = @layouts.add_array(type_id, length) catch e { fail input.error_at(at, e.message) }
  }

  type_id
}

// name: Type, and then what's known of its address.
fn Scope.parse_start(edit self, edit input: Scanner, machine: Machine) {
  at = next_offset(edit input)
  name = parse_name(edit input)
  if @starts.has(name) { fail input.error_at(at, "the name {name} is taken") }

  input.expect_token(":")
  type_at = next_offset(edit input)
  type_id = @parse_type(edit input, machine.byte_order, skipped: 0)
  if not @layouts.types[type_id].is_whole_bytes() {
    fail input.error_at(type_at, "a start has to be a whole number of bytes")
  }

  @starts[name] = Start { type_id, remainders: parse_remainders(edit input) }
}

// `align 4`, `at 2, 6 mod 8`, or nothing for any address.
fn parse_remainders(edit input: Scanner) -> Remainders {
  if eat_keyword(edit input, "align") {
    return Remainders.modulo(parse_number(edit input, least: 1), [0])
  }

  if not eat_keyword(edit input, "at") { return Remainders.modulo(1, [0]) }

  at = next_offset(edit input)
  var listed: List<Size> = [parse_number(edit input)]
  while input.eat_token(",") { listed.push(parse_number(edit input)) }
  if not eat_keyword(edit input, "mod") { fail input.error("expected mod") }

  modulus = parse_number(edit input, least: 1)
  if listed.any(remainder => remainder >= modulus) {
    fail input.error_at(at, "a remainder has to be less than its modulus")
  }

  Remainders.modulo(modulus, listed)
}

// Whether the path begins at the start that it names, and was followed through these layouts.
spec fn Scope.has(self, path: AccessPath) -> Bool {
  @starts.get(path.root)?.type_id == path.root_type and path.follows(@layouts)
}

// path, path.{rest, rest} unsplit times 100
fn Scope.parse_entry(
  self,
  edit input: Scanner,
  machine: Machine,
  direction: Direction,
  line: Int,
) -> Entry {
  at = next_offset(edit input)
  var paths = @parse_paths(edit input, machine)
  while input.eat_token(",") {
    invariant every path in paths { @has(path) }

    paths.append(@parse_paths(edit input, machine))
  }

  is_unsplit = eat_keyword(edit input, "unsplit")
  times = if eat_keyword(edit input, "times") {
    parse_number(edit input, most: u32.max_value())
  } else {
    1
  }

  root = paths[0].root
  start = @starts[root].remainders
  request = Request(@layouts, direction, start, paths, is_unsplit) catch e {
    fail input.error_at(at, e.message())
  }

  // A refusal has to be found now, since a job with a mistake prints no plans.
  if is_unsplit {
    var search = BranchSearch(machine, request)
    _ = search.tree_from(start) catch e { fail input.error_at(at, e.message()) }
  }

  Entry { request, root, times: u32(times), line }
}

// One path, or several that share all but the ends that are listed in braces.
fn Scope.parse_paths(self, edit input: Scanner, machine: Machine) -> List<AccessPath> {
  claim if succeeds {
    every path in result { @has(path) }
  }

  at = next_offset(edit input)
  root = parse_name(edit input)
  start = @starts.get(root) else fail input.error_at(at, "no start named {root} has been declared")

  var stem = AccessPath(root, start.type_id)
  if @parse_steps(edit input, edit stem) is :ended {
    @check_field(input, at, machine, stem)
    return [stem]
  }

  var paths = List<AccessPath>()
  parse_block(edit input, (edit block) => {
    invariant every path in paths { @has(path) }

    item_at = next_offset(edit block)
    var path = stem
    @parse_member_step(edit block, edit path)
    if @parse_steps(edit block, edit path) is :at_braces { fail block.error("braces don't nest") }
    @check_field(block, item_at, machine, path)
    paths.push(path)
  })

  if paths.is_empty() { fail input.error_at(at, "these braces name no field") }
  paths
}

type Stop = ended | at_braces

fn Scope.parse_steps(self, edit input: Scanner, edit path: AccessPath) -> Stop {
  claim if succeeds and @has(old path) { @has(path) }

  loop {
    if input.eat_token("[") {
      at = next_offset(edit input)
      subscript = parse_subscript(edit input)
      input.expect_token("]")
      path.enter_element(@layouts, subscript) catch e { fail input.error_at(at, e.message) }
    } else if not input.eat_token(".") {
      return :ended
    } else if input.skip_to_token() is some('{') {
      return :at_braces
    } else {
      @parse_member_step(edit input, edit path)
    }
  }
}

fn Scope.parse_member_step(self, edit input: Scanner, edit path: AccessPath) {
  at = next_offset(edit input)
  name = parse_name(edit input)
  path.enter_member(@layouts, name) catch e { fail input.error_at(at, e.message) }
}

// 3, i, i+1, 2*i or 2*i+1.
fn parse_subscript(edit input: Scanner) -> Subscript {
  var scale: Size = 1
  if is_at_number(edit input) {
    at = input.offset()
    scale = parse_number(edit input)
    if not input.eat_token("*") { return Subscript { first: scale } }
    if scale == 0 { fail input.error_at(at, "an index can't be multiplied by 0") }
  }

  term = Term { index: parse_name(edit input), scale }
  Subscript { term, first: if input.eat_token("+") { parse_number(edit input) } else { 0 } }
}

fn Scope.check_field(self, input: Scanner, at: Size, machine: Machine, path: AccessPath) {
  number = path.number(@layouts) else fail input.error_at(at, "{path.text} isn't a number")
  if number.bits > machine.register_bits() {
    fail input.error_at(at, "{path.text} is wider than the machine's registers")
  }
}

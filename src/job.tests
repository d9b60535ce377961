import random { Rng }
import ./random_jobs { RandomJob }
import ./samples { always_cleared }

const declarations = `
  machine { registers: 32, endian: big, load8: 1, store8: 1, shift: 1, and: 1, or: 1 }
  record Cell { tag: u8, level: i24, lock: foreign u8 }
  record Sheet { stamp: u64, cells: Cell[3][5] }
  start sheet: Sheet at 2, 6 mod 8
  `

fn with_line(line: Str) -> Job { parse("{declarations}\n{line}") }

fn complaint(line: Str) -> Text {
  _ = with_line(line) catch e { return "{e.column}: {e.message}" }
  "none"
}

test "a request is read, with its paths in braces or written out" {
  entry = with_line("store sheet.cells[i][2*j+1].\{level, tag} times 7").entries[0]
  expect (entry.root, entry.times, entry.line) == ("sheet", 7, 5)
  expect entry.request.fields.map(field => (field.offset, field.size(), field.number.is_signed))
    == [(13, 1, false), (14, 3, true)]
  expect entry.request.pointer.indexes.map(index => (index.stride, index.count))
    == [(25, 3), (10, 2)]
  expect entry
    == with_line(
      "store sheet.cells[i][2*j+1].tag, sheet.cells[i][2 * j + 1].level times 7"
    ).entries[0]
}

test "unsplit comes after the paths and before times, and is still a name" {
  entries = with_line("start unsplit: u8 load unsplit store unsplit unsplit times 3").entries
  expect entries.map(entry => (entry.request.is_unsplit, entry.times)) == [(false, 1), (true, 3)]
  expect with_line("load sheet.cells[unsplit][0].\{tag} unsplit").entries[0].request.is_unsplit
  expect complaint("start x: u8 load x {each("times 2", "unsplit")} unsplit")
    == "28: expected record, start, load or store"
}

test "a request that has to be split is a mistake, which comes before any later one" {
  expect complaint("{each("load ", "store")} sheet.cells[0][0].level unsplit load nothing")
    == "7: this request can't be planned without splitting a field"
}

fn start_remainders(known: Str) -> List<Int> {
  with_line("start x: u8 {known} load x").entries[0].request.pointer.start
    .list(8)
    .map(remainder => Int(remainder))
}

test "what's known of a start" {
  expect start_remainders("") == [0, 1, 2, 3, 4, 5, 6, 7]
  expect start_remainders("align 4") == [0, 4]
  expect start_remainders("at 1, 14 mod 16") == [1, 6]
}

test "a record's order covers its own numbers and arrays, and not the records in it" {
  outer = "record Outer little \{ a: u16, b: u16[2][2], cell: Cell, cells: Cell[2] } start o: Outer"
  request = with_line("{outer} load o.\{a, b[1][1], cell.level, cells[1].level}").entries[0].request
  expect request.fields.map(field => field.number.order) == [:little, :little, :big, :big]
}

test "big and little are still names" {
  records = "record little little \{ big: u16 } record big \{ little: little }"
  request = with_line("{records} start big: big load big.little.big").entries[0].request
  expect request.fields[0].number.order == :little
}

test "mistakes in declarations" {
  expect complaint("fetch sheet") == "1: expected record, start, load or store"
  expect complaint("record Cell \{ a: u8 }") == "8: the name Cell is taken"
  expect complaint("record A \{}") == "8: a record or an array can't be empty"
  expect complaint("record A \{ a: A }") == "15: no type named A has been declared"
  expect complaint("record A \{ a: u8 a: u8 }") == "18: the record already has a field of this name"
  expect complaint("record A \{ a: u8") == "17: expected a name"
  expect complaint("start sheet: u8") == "7: the name sheet is taken"
  expect complaint("start x: u8[4000000000][4000000000]")
    == "10: this is too large for any address space"
  expect complaint("start x: u8 align 0") == "19: expected a number from 1 to 72057594037927936"
  expect complaint("start x: u8 at 4 mod 4") == "16: a remainder has to be less than its modulus"
  expect complaint("start x: u8 at 4") == "17: expected mod"
}

test "fields are packed bit by bit, and sorted as they're laid out" {
  bits = "record Bits \{ a: u3, b: i1, c: u32, d: u4, e: u8 } start x: Bits"
  fields = with_line("{bits} load x.\{e, d, c, b, a}").entries[0].request.fields
  expect fields.map(field => (field.offset, field.number.skipped, field.size()))
    == [(0, 0, 1), (0, 3, 1), (0, 4, 5), (4, 4, 1), (5, 0, 1)]
  expect complaint("{bits}\nload x.\{b, a, b}") == "6: x.b is listed twice"
}

test "the names of numbers from 1 to 64 bits are taken, and no others" {
  taken = each("u1", "i1", "u4", "u8", "i63", "u64")
  expect complaint("record {taken} \{ a: u8 }") == "8: the name {taken} is taken"

  free = each("u", "u0", "i65", "u04", "u08", "u1_6", "U4", "ui4", "u99999999999999999999")
  expect complaint("record {free} \{ a: u8 } start x: {free} load x.a") == "none"
  expect complaint("start x: {free}") == "10: no type named {free} has been declared"
}

test "only a record's own numbers may begin or end inside a byte" {
  expect complaint("record A \{ a: u4, b: u8 }") == "8: a record has to be a whole number of bytes"
  expect complaint("record A \{ a: u1 }") == "8: a record has to be a whole number of bytes"
  expect complaint("record A \{ a: {each("u12[2]", "u1 [8]", "u4[3][2]")} }")
    == "15: an array's element has to be a whole number of bytes"
  expect complaint("record A \{ a: u4, b: {each("Cell", "u8[2]", "u8 [1]")}, c: u4 }")
    == "19: a nested record or array has to begin at a whole byte"
  expect complaint("start x: u12") == "10: a start has to be a whole number of bytes"
}

test "a field is too wide only if it has more bits than a register" {
  wide = "record Wide \{ a: u7, b: u32, c: u33 } start x: Wide"
  expect complaint("{wide}\nstore x.b") == "none"
  expect complaint("{wide}\nload x.c") == "6: x.c is wider than the machine's registers"
}

test "a field with a bit in another thread's byte can be loaded, and not stored" {
  locked = "record L \{ a: u4, b: u5, c: u2, lock: foreign u1, d: u3, e: u5, f: u4 } start x: L"
  name = each("b", "c", "d", "e")
  expect complaint("{locked} load x.{name} store x.\{a, f}") == "none"
  expect complaint("{locked}\nstore x.{name}")
    == "7: x.{name} shares a byte with another thread's field, so it can't be stored"
}

test "mistakes in requests" {
  expect complaint("load other") == "6: no start named other has been declared"
  expect complaint("load sheet.cells") == "6: sheet.cells isn't a number"
  expect complaint("load sheet.stamp") == "6: sheet.stamp is wider than the machine's registers"
  expect complaint("load sheet.cells[3]") == "18: this subscript is past the end of the array"
  expect complaint("load sheet.cells[0*i]") == "18: an index can't be multiplied by 0"
  expect complaint("load sheet.cells[72057594037927936*i]")
    == "18: this index's step is too large for any address space"
  expect complaint("start g: u8[1][1] load g[72057594037927936*i][i]")
    == "24: an index's step in g[72057594037927936*i][i] is too large for any address space"
  expect complaint("start a: u8 load a, a") == "18: a is listed twice"
  expect complaint("load sheet.\{}") == "6: these braces name no field"
  expect complaint("load sheet.\{cells[0][0].\{tag}}") == "25: braces don't nest"
  expect complaint("store sheet.cells[0][0].lock")
    == "7: sheet.cells[0][0].lock is another thread's, so it can't be stored"
  expect complaint("start a: u8 start b: u8 load a, b")
    == "30: b isn't at a fixed distance from a, so it needs its own request"
}

test "an index that can only be 0 doesn't move fields apart" {
  tail = "record Tail \{ size: u8, items: u16[1] } start tail: Tail"
  expect complaint("{tail} load tail.\{size, items[i]}") == "none"
  expect complaint("load sheet.cells[i+2][0].tag, sheet.cells[0][i].tag") == "none"
}

test "all of a foreign record or array is foreign" {
  nested = "record Pair \{ own: u8, theirs: foreign Cell[2][2], last: u8 } start pair: Pair"
  expect complaint("{nested} store pair.theirs[1][i].tag").ends_with("so it can't be stored")

  cleared = always_cleared(with_line("{nested} store pair.\{own, last}").entries[0].request)
  expect cleared.keys().filter(offset => 0 <= offset < 22).sorted() == [0, 21]
}

// The requests that are read, or the mistake that's found and its place.
type Reading = requests(List<Entry>) | mistake(line: Int, column: Int, message: Text)

fn reading_of(text: Str) -> Reading {
  parsed = parse(text) catch e { return :mistake(e.line, e.column, e.message) }
  :requests(parsed.entries)
}

test "a job reads the same, however an editor saved it and whatever its comments say" (seed: u64) {
  var rng = random.new(seed)
  model = RandomJob(edit rng)
  request = model.request("root", model.is_store, model.fields)
  rest = ["", request, "load nothing"][rng.below(3)]

  var plain = "", saved: Text = each("", "\u{feff}")
  for word in "{model.text("align 4")} {rest}".words() {
    plain.add("{word} ")
    saved.add("{word} ")
    while rng.chance(0.2) {
      plain.add("\n")
      saved.add([" ", "#", "# {request}", "# } é #"][rng.below(4)])
      saved.add(["\n", "\r\n", "\r"][rng.below(3)])
    }
  }

  expect reading_of(saved) == reading_of(plain)
}

// A subscript of `scale * index + first`, in an array whose elements are `stride` bytes apart.
data DrawnSubscript { scale: Int, index: Text, first: Int, length: Int, stride: Int }

data DrawnPath { text: Text, offset: Int, subscripts: List<DrawnSubscript> = [] }

// A path into either array of: record { a: u8[rows][3], b: u16[rows][3] }
fn DrawnPath.new(edit rng: Rng, rows: Int) -> DrawnPath {
  size = 1 + rng.below(2)
  var path = DrawnPath {
    text: if size == 1 { "r.a" } else { "r.b" },
    offset: (size - 1) * rows * 3,
  }

  for (length, stride) in [(rows, 3 * size), (3, size)] {
    scale = rng.below(3)
    index = ["i", "j"][rng.below(2)]
    first = rng.below(length)
    path.text.add(if scale == 0 { "[{first}]" } else { "[{scale}*{index}+{first}]" })
    path.subscripts.push(DrawnSubscript { scale, index, first, length, stride })
  }

  path
}

fn DrawnPath.offset_at(self, i: Int, j: Int) -> Int? {
  var offset = @offset
  for subscript in @subscripts {
    element = subscript.first + subscript.scale * if subscript.index == "i" { i } else { j }
    if element >= subscript.length { return none }
    offset += element * subscript.stride
  }

  offset
}

// Whether the two fields are distinct, and equally far apart wherever both are in bounds.
fn are_at_fixed_distance(one: DrawnPath, other: DrawnPath) -> Bool {
  var distances = Set<Int>()
  for i in 0..3 {
    for j in 0..3 {
      if one.offset_at(i, j) is some(here) and other.offset_at(i, j) is some(there) {
        distances.add(there - here)
      }
    }
  }

  distances.size == 1 and not distances.has(0)
}

test "two fields can share a request just when they lie at a fixed distance" (seed: u64) {
  var rng = random.new(seed)
  for _ in 0..10 {
    rows = 1 + rng.below(3)
    one = DrawnPath(edit rng, rows)
    other = DrawnPath(edit rng, rows)
    start = "record R \{ a: u8[{rows}][3], b: u16[{rows}][3] } start r: R"
    refusal = complaint("{start} load {one.text}, {other.text}")
    expect (refusal == "none") == are_at_fixed_distance(one, other)
  }
}

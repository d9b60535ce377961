import ./tokens

const sample = `
  machine {
    registers: 32, endian: big  # Commas are optional.
    load8: 1 load32: 2 store8: 3 store16: 4 shift: 5 and: 6 or: 7 branch: 8
  }
  `

fn parsed(text: Str) -> Machine {
  var input = tokens.scanner(text)
  parse_machine(edit input)
}

fn complaint(replacing: Str, replacement: Str) -> Text {
  _ = parsed(sample.replace(replacing, replacement)) catch e { return e.message }
  "none"
}

test "each setting goes to its place" {
  expect parsed(sample) == Machine {
    register_size: 4,
    byte_order: :big,
    loads: AccessCosts { byte: 1, wider: [none, 2, none] },
    stores: AccessCosts { byte: 3, wider: [4, none, none] },
    shift: 5,
    mask: 6,
    merge: 7,
    branch: 8,
  }
}

test "a machine that's incomplete or impossible is refused" {
  expect complaint("branch: 8", "") == "none"
  expect complaint("store8: 3", "") == "the machine needs a value for 'store8'"
  expect complaint("endian: big", "") == "the machine needs a value for 'endian'"
  expect complaint("load32", "load64") == "load64 is wider than the machine's registers"
  expect complaint("load32", "load8") == "load8 is given twice"
  expect complaint("load32", "load24").starts_with("expected registers, endian, or one of: load8")
  expect complaint("32,", "24,") == "expected 8, 16, 32 or 64"
  expect complaint("big", "middle") == "expected little or big"
  expect complaint("5", each("-1", "4294967296", "5x")) == "expected a number from 0 to 4294967295"
}

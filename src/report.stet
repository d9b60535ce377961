// Writes plans and advice as text.
import ./advice { Advice }
import ./bytewise { bytewise_cost }
import ./job { Entry }
import ./machine { Access, Instruction, Machine, Operation, Sequence }
import ./plans { Plan }
import ./pointer { Pointer }
import ./remainders { Alignment, Remainders, Width }
import ./request { Field }

pub fn plan_text(machine: Machine, entry: Entry, plan: Plan) -> Text {
  request = entry.request
  var out =
    "line {entry.line}: {request.direction.name} {request.fields.size.with_noun("field", "fields")}"
  if request.is_unsplit { out.add(", unsplit") }
  out.add(if entry.times == 1 { "\n" } else { ", {entry.times} times\n" })
  add_pointer(edit out, entry.root, request.pointer, machine.widest_access())
  out.add("  cost {plan.cost(machine)} (one byte at a time: {bytewise_cost(machine, request)})\n")
  for case in plan.cases {
    if case.branches > 0 {
      out.add("  when p is {case.when.remainder} mod {case.when.modulus}: ")
      out.add("cost {case.cost(machine)}, with {case.branches.with_noun("branch", "branches")}\n")
    }

    add_sequence(edit out, request.fields, case.sequence)
  }

  out + "\n"
}

// Shows how the pointer is made, and the remainders that it may have after each index.
fn add_pointer(edit out: Text, root: Str, pointer: Pointer, modulus: Width) {
  var reached = pointer.start
  var rows: List<(Text, Remainders)> = [("p = {root}", reached)]
  for index in pointer.indexes {
    reached = reached.stepped(index.stride, index.count)
    rows.push(("  + {index.stride}*{index.name}, {index.name} < {index.count}", reached))
  }

  column = rows.map(((term, _)) => term.size).max() else panic("the start has a row")
  for (term, remainders) in rows {
    listed = remainders.list(modulus).map(remainder => "{remainder}").join(", ")
    out.add("  {term.pad_end(column)}   at {listed} mod {modulus}\n")
  }
}

fn add_sequence(edit out: Text, fields: [Field], sequence: Sequence) {
  // Registers are numbered without the gaps that stores and outputs would leave.
  var numbers = List<Int>(), latest = 0
  for instruction in sequence.instructions {
    if instruction is not (:store(_, _) | :output(_, _)) { latest += 1 }
    numbers.push(latest)
    match instruction {
      :input(field) => out.add("    r{latest} = new {fields[field].name}\n")
      :load(access) => out.add("    r{latest} = load{8 * access.width} {address(access)}\n")
      :apply(operation, source) => {
        (name, operand) = spelled(operation)
        out.add("    r{latest} = {name} r{numbers[Int(source)]}, {operand}\n")
      }
      :merge(left, right) =>
        out.add("    r{latest} = or r{numbers[Int(left)]}, r{numbers[Int(right)]}\n")
      :store(access, source) =>
        out.add("    store{8 * access.width} {address(access)}, r{numbers[Int(source)]}\n")
      :output(field, source) => out.add("    r{numbers[Int(source)]} is {fields[field].name}\n")
    }
  }
}

fn address(access: Access) -> Text {
  if access.offset < 0 { "[p{access.offset}]" } else { "[p+{access.offset}]" }
}

// An operation's name and its constant operand.
fn spelled(operation: Operation) -> (Text, Text) {
  match operation {
    :shift_left(bits) => ("shl", "{bits}")
    :shift_right(bits) => ("shr", "{bits}")
    :shift_right_signed(bits) => ("sar", "{bits}")
    :mask(kept) => ("and", "0x{kept.hex(1)}")
  }
}

pub fn advice_text(advice: Advice) -> Text {
  var out = "total cost {advice.total} (one byte at a time: {advice.bytewise_total})\n"
  if advice.suggestions.is_empty() { return out + "no other starting alignment would cost less\n" }

  out.add("where starting alignment would help most:\n")
  for suggestion in advice.suggestions {
    largest = suggestion.largest() else panic("a saving comes from some request")
    out.add("  {suggestion.root} {declaration(suggestion.alignment)} saves {suggestion.saving}")
    out.add(" ({largest.saving} on line {largest.line})\n")
  }

  out
}

// An alignment as it's written in a job's `start`.
fn declaration(alignment: Alignment) -> Text {
  if alignment.remainder == 0 { return "align {alignment.modulus}" }
  "at {alignment.remainder} mod {alignment.modulus}"
}

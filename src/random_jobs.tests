// Random jobs, with a plain model of where their bytes are. It uses none of the planner's code.
import random { Rng }

// A record with an array of the next record in. The array begins at `offset`.
data Nesting { offset: Int, element_size: Int, length: Int, index: Text?, scale: Int }

// A field touches `size` bytes, and is foreign if any of them is. `skipped` counts the bits before
// it in the first. `firsts` has the constant part of the subscript for each nesting.
pub data ModelField {
  path: Text,
  offset: Int,
  size: Int,
  skipped: Int,
  bits: Int,
  is_signed: Bool,
  is_foreign: Bool,
  firsts: List<Int> = [],
}

pub data RandomJob {
  bits: Int,
  field_bits: Int,  // The most that a field may have.
  is_big_endian: Bool,
  is_record_big: Bool = false,  // The order of the innermost record, which has the fields.
  is_store: Bool,
  is_unsplit: Bool = false,
  prices: Map<Text, Int> = Map(),
  records: List<Text> = [],  // The declarations, from the innermost record out.
  nestings: List<Nesting> = [],
  is_foreign: List<Bool> = [],  // For each byte of the outermost record.
  fields: List<ModelField> = [],
}

pub fn RandomJob.new(edit rng: Rng) -> RandomJob {
  bits = [8, 16, 32, 32, 64, 64, 64][rng.below(7)]
  var job = RandomJob {
    bits,
    field_bits: bits,
    is_big_endian: rng.chance(0.5),
    is_store: rng.chance(0.5),
  }

  job.choose_prices(edit rng)

  var members = ""
  for at in 0..1 + rng.below(5) {
    group = job.add_group(edit rng, edit members, "f{at}", has_foreign: at > 0 and rng.chance(0.2))
    favored = rng.below(group.size)
    for position, field in group {
      is_wanted = (at == 0 and position == favored) or rng.chance(0.6)
      if is_wanted and not (job.is_store and field.is_foreign) { job.fields.push(field) }
    }
  }

  if job.fields.size > 1 and rng.chance(0.5) { _ = job.fields.remove(0) }
  order = any_order(edit rng)
  job.is_record_big = if order == "" { job.is_big_endian } else { order == "big" }
  job.records.push("record R0 {order} \{ {members} }")
  for _ in 0..rng.below(4) { job.nest(edit rng) }
  job
}

// A store to a small record in nested arrays. Other threads' bytes are then seldom far away, and an
// index is often in several subscripts.
pub fn RandomJob.crowded(edit rng: Rng) -> RandomJob {
  is_big_endian = rng.chance(0.5)
  var job = RandomJob {
    bits: [32, 64][rng.below(2)],
    field_bits: [8, 16, 24][rng.below(3)],
    is_big_endian,
    is_record_big: is_big_endian,
    is_store: true,
  }

  job.choose_prices(edit rng)

  var members = ""
  job.fields = [job.add_group(edit rng, edit members, "f", has_foreign: false)[0]]
  job.records.push("record R0 \{ {members} }")
  for _ in 0..2 + rng.below(3) { job.nest(edit rng) }
  job
}

// An unsplit job. Most random requests would be refused, so it keeps only a few narrow fields.
pub fn RandomJob.made_unsplit(self, edit rng: Rng) -> RandomJob {
  var fields = @fields.filter(field => field.size <= 4)
  if fields.is_empty() { fields = @fields }
  kept = fields[rng.below(fields.size)..].first_items(1 + rng.below(3))
  RandomJob { ..self, is_unsplit: true, fields: kept }
}

fn any_order(edit rng: Rng) -> Text { ["", "big", "little"][rng.below(3)] }

fn RandomJob.choose_prices(edit self, edit rng: Rng) {
  for verb in ["load", "store"] {
    for bits in [8, 16, 32, 64] {
      if bits == 8 or (bits <= @bits and rng.chance(0.8)) {
        @prices["{verb}{bits}"] = rng.below(if verb == "load" { 8 } else { 20 })
      }
    }
  }

  for name in ["shift", "and", "or"] { @prices[name] = rng.below(4) }
  if rng.chance(0.6) { @prices["branch"] = rng.below(3) }
}

// The widths of one field of whole bytes, or of several that fill whole bytes between them.
fn RandomJob.any_widths(self, edit rng: Rng) -> List<Int> {
  if rng.chance(0.6) { return [8 + 8 * rng.below(@field_bits / 8)] }

  var widths = List<Int>()
  for _ in 0..1 + rng.below(3) {
    widths.push(
      if rng.chance(0.1) { @field_bits } else { 1 + rng.below([4, 8, @field_bits][rng.below(3)]) }
    )
  }

  if widths.sum() % 8 > 0 { widths.push(8 - widths.sum() % 8) }
  widths
}

fn RandomJob.add_group(
  edit self,
  edit rng: Rng,
  edit members: Text,
  name: Str,
  has_foreign: Bool,
) -> List<ModelField> {
  widths = @any_widths(edit rng)
  marked: Int? = if has_foreign { rng.below(widths.size) } else { none }
  var group = List<ModelField>(), first = 8 * @is_foreign.size
  @is_foreign.grow_by(widths.sum() / 8, false)
  for at, bits in widths {
    field = ModelField {
      path: "{name}_{at}",
      offset: first / 8,
      size: (first + bits - 1) / 8 - first / 8 + 1,
      skipped: first % 8,
      bits,
      is_signed: rng.chance(0.4),
      is_foreign: false,
    }

    marker = if at == marked { "foreign " } else { "" }
    letter = if field.is_signed { "i" } else { "u" }
    members.add("{field.path}: {marker}{letter}{bits}, ")
    if at == marked {
      for bit in first..first + bits { @is_foreign[bit / 8] = true }
    }

    group.push(field)
    first += bits
  }

  for edit field in group {
    field.is_foreign = @is_foreign[field.offset..field.offset + field.size].has(true)
  }

  group
}

// Puts an array of the outermost record in a new one, between other members.
fn RandomJob.nest(edit self, edit rng: Rng) {
  element = replace(edit @is_foreign, [])
  length = 1 + rng.below(if @nestings.is_empty() { 20 } else { 4 })
  var members = ""
  for at in 0..rng.below(3) {
    _ = @add_group(edit rng, edit members, "before{at}", has_foreign: rng.chance(0.4))
  }

  index: Text? = if rng.chance(0.2) { none } else { ["i", "j"][rng.below(2)] }
  nesting = Nesting {
    offset: @is_foreign.size,
    element_size: element.size,
    length,
    index,
    scale: 1 + rng.below(3),
  }

  members.add("items: R{@nestings.size}[{length}], ")
  for _ in 0..length { @is_foreign.extend(element) }
  for at in 0..rng.below(3) {
    _ = @add_group(edit rng, edit members, "after{at}", has_foreign: rng.chance(0.4))
  }

  first = rng.below(min(length, 3))
  @subscript_fields(nesting, first, last: min(first + rng.below(2), length - 1))
  @nestings.push(nesting)
  @records.push("record R{@nestings.size} {any_order(edit rng)} \{ {members} }")
}

// Asks for each field in one element of the new array, or in two that are side by side.
fn RandomJob.subscript_fields(edit self, nesting: Nesting, first: Int, last: Int) {
  term = if nesting.index is some(name) { "{nesting.scale}*{name}+" } else { "" }
  for field in replace(edit @fields, []) {
    for constant in first..=last {
      subscript = "{term}{constant}".replace("1*", "").replace("+0", "")
      @fields.push(ModelField {
        ..field,
        path: "items[{subscript}].{field.path}",
        firsts: field.firsts + [constant],
      })
    }
  }
}

// A job with one request. `known` says where the record starts, as in "align 4".
pub fn RandomJob.text(self, known: Str) -> Text {
  [@declarations(), @start("root", known), @request("root", @is_store, @fields)].join("\n")
}

pub fn RandomJob.declarations(self) -> Text {
  endian = if @is_big_endian { "big" } else { "little" }
  prices = @prices.map((name, price) => "{name}: {price}").join(", ")
  "machine \{ registers: {@bits}, endian: {endian}, {prices} }\n{@records.join("\n")}"
}

pub fn RandomJob.start(self, root: Str, known: Str) -> Text {
  "start {root}: R{@nestings.size} {known}"
}

pub fn RandomJob.request(self, root: Str, is_store: Bool, fields: [ModelField]) -> Text {
  verb = if is_store { "store" } else { "load" }
  paths = fields.map(field => "{root}.{field.path}").join(", ")
  if @is_unsplit { "{verb} {paths} unsplit" } else { "{verb} {paths}" }
}

// Where a field is in the outermost record, or none if a subscript is out of bounds.
pub fn RandomJob.locate(self, field: ModelField, indexes: Map<Text, Int>) -> Int? {
  var offset = field.offset
  for at, nesting in @nestings {
    var element = field.firsts[at]
    if nesting.index is some(name) { element += nesting.scale * indexes[name] }
    if element >= nesting.length { return none }
    offset += nesting.offset + element * nesting.element_size
  }

  offset
}

// Every choice of the indexes that keeps all of the subscripts in bounds.
pub fn RandomJob.index_choices(self) -> List<Map<Text, Int>> {
  var choices = List<Map<Text, Int>>()
  for i in 0..@values_to_try("i") {
    for j in 0..@values_to_try("j") {
      indexes: Map<Text, Int> = Map.of_pairs([("i", i), ("j", j)])
      if @fields.all(field => @locate(field, indexes) is not none) { choices.push(indexes) }
    }
  }

  choices
}

// How far each of those choices moves the fields. The first is 0.
pub fn RandomJob.distances(self) -> List<Int> {
  offsets = @index_choices().filter_map(indexes => @locate(@fields[0], indexes))
  offsets.map(offset => offset - offsets[0])
}

fn RandomJob.values_to_try(self, index: Str) -> Int {
  @nestings.first_where(nesting => nesting.index == index)?.length else 1
}

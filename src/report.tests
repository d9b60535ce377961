import random { Rng }
import ./emulator { Emulator }
import ./planned_jobs { PlannedJob }
import ./random_jobs { ModelField, RandomJob }

test "printed plans keep every rule, at every permitted start and every index" (seed: u64) {
  set_time_limit(120s)
  var rng = random.new(seed)
  for _ in 0..10 { check_printed_plan(edit rng, RandomJob(edit rng)) }
}

test "printed stores keep those rules among other threads' bytes" (seed: u64) {
  set_time_limit(120s)
  var rng = random.new(seed)
  for _ in 0..5 { check_printed_plan(edit rng, RandomJob.crowded(edit rng)) }
}

test "printed unsplit plans keep those rules, and move each field by one access" (seed: u64) {
  set_time_limit(120s)
  var rng = random.new(seed)
  for _ in 0..20 { check_unsplit_job(edit rng) }
}

test "the cost of one byte at a time is what a machine with only bytes spends" (seed: u64) {
  var rng = random.new(seed)
  var model = RandomJob(edit rng)
  stated = first_run(edit rng, model).1
  model.prices.retain((name, _) => name is "load8" | "store8" | "shift" | "and" | "or")
  var alone = 0, touched = List<Int>()
  for field in model.fields {
    (cost, bytewise_cost) = first_run(edit rng, RandomJob { ..model, fields: [field] })
    expect cost == bytewise_cost
    alone += cost

    offset = model.locate(field, model.index_choices()[0]) else panic("the indexes are in bounds")
    for byte in offset..offset + field.size { touched.push(byte) }
  }

  expect alone == stated
  has_shared_byte = Set.of(touched).size < touched.size
  if not has_shared_byte { expect first_run(edit rng, model) == (stated, stated) }
}

fn first_run(edit rng: Rng, model: RandomJob) -> (Int, Int) {
  contents = rng.bytes(model.is_foreign.size)
  printed = PlannedJob(model, "").printed()
  check_run(edit rng, model, printed, contents, 1000, model.index_choices()[0])
}

fn check_printed_plan(edit rng: Rng, model: RandomJob) {
  modulus = [1, 2, 4, 6, 8, 8, 12, 16][rng.below(8)]
  one = rng.below(modulus)
  other = if rng.chance(0.5) { one } else { rng.below(modulus) }

  printed = PlannedJob(model, "at {one}, {other} mod {modulus}").printed()
  check_runs(edit rng, model, printed, [one, other], modulus)
}

fn check_unsplit_job(edit rng: Rng) {
  model = RandomJob(edit rng).made_unsplit(edit rng)
  modulus = [2, 4, 8, 8][rng.below(4)]
  remainder = rng.below(modulus)
  known = "at {remainder} mod {modulus}"
  ordinary = PlannedJob(RandomJob { ..model, is_unsplit: false }, known).printed()
  printed = PlannedJob(model, known).printed() catch e {
    expect e.message.contains("split") and splits_a_field(ordinary)
    return
  }

  expect not splits_a_field(printed)
  check_runs(edit rng, model, printed, [remainder], modulus)

  // Ties go the same way, so the word changes no plan that was unsplit already.
  if not splits_a_field(ordinary) { expect printed.replace(", unsplit", "") == ordinary }
}

// Whether, in some case, a field is made from two loads or its new value goes into two stores.
fn splits_a_field(printed: Str) -> Bool {
  // For each register, the registers that were loaded or given to make it.
  var sources = Map<Text, Set<Text>>(), inputs = Set<Text>(), stored = Set<Text>()
  for line in printed.lines() {
    words = line.words().map(word => "{word.trim_suffix(",")}")
    match words.map(word => word[..])[..] {
      ["when", ..] => (inputs, stored) = (Set(), Set())
      [target, "=", "or", left, right] => sources[target] = sources[left].union(sources[right])
      [target, "=", "shl" | "shr" | "sar" | "and", source, _] => sources[target] = sources[source]
      [target, "=", origin, _] => {
        sources[target] = Set.of(["{target}"])
        if origin == "new" { inputs.add(target) }
      }
      [source, "is", _] => if sources[source].size > 1 { return true }
      ["store8" | "store16" | "store32" | "store64", _, source] => {
        written = sources[source].intersection(inputs)
        if stored.has_any(written) { return true }
        stored.add_all(written)
      }
      else => {}
    }
  }

  false
}

fn check_runs(edit rng: Rng, model: RandomJob, printed: Str, remainders: [Int], modulus: Int) {
  contents = rng.bytes(model.is_foreign.size)
  for start in 1000..1024 {
    if not remainders.has(start % modulus) { continue }
    for indexes in model.index_choices() {
      _ = check_run(edit rng, model, printed, contents, start, indexes)
    }
  }
}

// Returns the cost that the plan states, and the one that it states for a byte at a time.
fn check_run(
  edit rng: Rng,
  model: RandomJob,
  printed: Str,
  contents: [u8],
  start: Int,
  indexes: Map<Text, Int>,
) -> (Int, Int) {
  var expected_record = copy contents, values = Map<Text, u64>()
  for field in model.fields {
    offset = model.locate(field, indexes) else panic("the indexes are in bounds")
    edit bytes = expected_record[offset..offset + field.size]
    value = if model.is_store { rng.next() } else { plain_load(model, field, bytes) }
    if model.is_store { plain_store(model, field, edit bytes, value) }
    values["root.{field.path}"] = value & (u64.max_value() >> (64 - model.bits))
  }

  var processor = Emulator {
    bits: model.bits,
    is_big_endian: model.is_big_endian,
    prices: model.prices,
    start,
    record: contents,
    is_forbidden: if model.is_store { model.is_foreign } else { List.filled(contents.size, false) },
    indexes,
    values: if model.is_store { values } else { Map() },
  }

  (cost, bytewise_cost) = processor.run(printed)
  expect processor.record == expected_record
  expect processor.values == values
  expect processor.spent <= cost <= bytewise_cost
  (cost, bytewise_cost)
}

// All of the bytes that a field touches, as one number in its record's order.
fn joined(model: RandomJob, bytes: [u8]) -> i128 {
  from_the_top = if model.is_record_big { copy bytes } else { bytes.reversed() }
  var number = i128(0)
  for byte in from_the_top { number = 256 * number + byte }
  number
}

// What the field's least significant bit is worth in that number.
fn unit_of(model: RandomJob, field: ModelField) -> i128 {
  1 << if model.is_record_big { 8 * field.size - field.skipped - field.bits } else { field.skipped }
}

fn value_count(field: ModelField) -> i128 { i128(u64.max_value() >> (64 - field.bits)) + 1 }

fn unsigned_value(model: RandomJob, field: ModelField, bytes: [u8]) -> i128 {
  joined(model, bytes) / unit_of(model, field) % value_count(field)
}

fn plain_load(model: RandomJob, field: ModelField, bytes: [u8]) -> u64 {
  value = unsigned_value(model, field, bytes)
  is_negative = field.is_signed and value >= value_count(field) / 2
  u64.wrap(if is_negative { value - value_count(field) } else { value })
}

fn plain_store(model: RandomJob, field: ModelField, edit bytes: [u8], value: u64) {
  change = i128(value) % value_count(field) - unsigned_value(model, field, bytes)
  var number = joined(model, bytes) + change * unit_of(model, field)
  for edit byte in bytes {
    byte = u8(number % 256)
    number /= 256
  }

  if model.is_record_big { bytes.reverse() }
}

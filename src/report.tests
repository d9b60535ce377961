import random { Rng }
import ./emulator { Emulator }
import ./random_jobs { ModelField, RandomJob }

test "printed plans keep every rule, at every permitted start and every index" (seed: u64) {
  set_time_limit(120s)
  var rng = random.new(seed)
  for _ in 0..10 { check_random_job(edit rng) }
}

test "the cost of one byte at a time is what a machine with only bytes spends" (seed: u64) {
  var rng = random.new(seed)
  var model = RandomJob(edit rng)
  stated = first_run(edit rng, model).1
  model.prices.retain((name, _) => name is "load8" | "store8" | "shift" | "and" | "or")
  expect first_run(edit rng, model) == (stated, stated)
}

fn printed_plan(model: RandomJob, known: Str) -> Text {
  parsed = job.parse(model.text(known))
  entry = parsed.entries[0]
  plan_text(parsed.machine, entry, planner.plan(parsed.machine, entry.request))
}

fn first_run(edit rng: Rng, model: RandomJob) -> (Int, Int) {
  contents = rng.bytes(model.is_foreign.size)
  check_run(edit rng, model, printed_plan(model, ""), contents, 1000, model.index_choices()[0])
}

fn check_random_job(edit rng: Rng) {
  model = RandomJob(edit rng)
  modulus = [1, 2, 4, 6, 8, 8, 12, 16][rng.below(8)]
  one = rng.below(modulus)
  other = if rng.chance(0.5) { one } else { rng.below(modulus) }

  printed = printed_plan(model, "at {one}, {other} mod {modulus}")
  contents = rng.bytes(model.is_foreign.size)
  for start in 1000..1024 {
    if start % modulus != one and start % modulus != other { continue }
    for indexes in model.index_choices() {
      _ = check_run(edit rng, model, printed, contents, start, indexes)
    }
  }
}

// Returns the cost that the plan states, and the one that it states for a byte at a time.
fn check_run(
  edit rng: Rng,
  model: RandomJob,
  printed: Str,
  contents: [u8],
  start: Int,
  indexes: Map<Text, Int>,
) -> (Int, Int) {
  var expected_record = copy contents, values = Map<Text, u64>()
  for field in model.fields {
    offset = model.locate(field, indexes) else panic("the indexes are in bounds")
    edit bytes = expected_record[offset..offset + field.size]
    value = if model.is_store { rng.next() } else { plain_load(model, field, bytes) }
    if model.is_store { plain_store(model, edit bytes, value) }
    values["root.{field.path}"] = value & (u64.max_value() >> (64 - model.bits))
  }

  var processor = Emulator {
    bits: model.bits,
    is_big_endian: model.is_big_endian,
    prices: model.prices,
    start,
    record: contents,
    is_forbidden: if model.is_store { model.is_foreign } else { List.filled(contents.size, false) },
    indexes,
    values: if model.is_store { values } else { Map() },
  }

  (cost, bytewise_cost) = processor.run(printed)
  expect processor.record == expected_record
  expect processor.values == values
  expect processor.spent <= cost <= bytewise_cost
  (cost, bytewise_cost)
}

fn plain_load(model: RandomJob, field: ModelField, bytes: [u8]) -> u64 {
  from_the_top = if model.is_record_big { copy bytes } else { bytes.reversed() }
  var value = if field.is_signed and from_the_top[0] >= 128 { u64.max_value() } else { u64(0) }
  for byte in from_the_top { value = (value <<% 8) | byte }
  value
}

fn plain_store(model: RandomJob, edit bytes: [u8], value: u64) {
  bytes.copy_from(value.le_bytes()[..bytes.size])
  if model.is_record_big { bytes.reverse() }
}

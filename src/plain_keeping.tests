// Lists every way in which a store may keep its other bits, and prices each. It uses none of the
// planner's code. Offsets are from a multiple of 8.
import ./machine { Access, Machine, Mask }

pub data Way { loads: List<Access>, cost: Int }

// The first of the cheapest ways. `kept` has the bits to keep, as they lie in the stored value.
pub fn cheapest_way(
  machine: Machine,
  store: Access,
  kept: Mask,
  is_allowed: fn(Access) -> Bool,
) -> Way {
  wanted = List
    .filled_by(store.width, at => store.offset + at)
    .filter(offset => kept_in(machine, store, kept, offset) != 0)

  var choices = List<List<Access>>()
  for width in [1, 2, 4, 8] {
    choices.push([Access { offset: wanted[0] / width * width, width }])
  }

  choices.append(narrower_loads(store, store.offset))

  choices.retain(
    loads => loads.all(load => machine.loads.of(load.width) is not none)
      and wanted.all(offset => loads.any(load => load.offset <= offset < load.end()))
      and loads.all(load => is_allowed(load))
  )

  choices
      .map(loads => Way { loads, cost: cost_of(machine, store, kept, loads) })
      .min_by(way => way.cost)
    else panic("bytes can always be loaded")
}

// Every list of aligned loads that are narrower than the store, in its bytes from `offset` on.
fn narrower_loads(store: Access, offset: Int) -> List<List<Access>> {
  if offset == store.end() { return [[]] }

  var lists = narrower_loads(store, offset + 1)
  for width in [1, 2, 4] {
    if width >= store.width or offset % width != 0 { continue }
    for rest in narrower_loads(store, offset + width) {
      lists.push([Access { offset, width }] + rest)
    }
  }

  lists
}

fn kept_in(machine: Machine, store: Access, kept: Mask, offset: Int) -> u8 {
  if not (store.offset <= offset < store.end()) { return 0 }
  lane = if machine.byte_order is :big { store.end() - 1 - offset } else { offset - store.offset }
  u8.wrap(kept >> (8 * lane))
}

fn cost_of(machine: Machine, store: Access, kept: Mask, loads: [Access]) -> Int {
  var cost = (loads.size - 1) * machine.merge
  for load in loads {
    cost += machine.loads.of(load.width) else panic("the machine has it")
    holds_others = any offset in load.offset..load.end() {
      kept_in(machine, store, kept, offset) != 0xff
    }

    is_in_place = match machine.byte_order {
      :little => load.offset == store.offset
      :big => load.end() == store.end()
    }

    if holds_others { cost += machine.mask }
    if not is_in_place { cost += machine.shift }
  }

  cost
}

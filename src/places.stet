// What an access path means: where it leads in a record, for given values of its indexes. The
// claims about paths and requests are in these terms.
import ./layout { Layouts, TypeId }

// An index variable, and what it's multiplied by.
pub data Term { index: Text, scale: Size } where scale >= 1

// A subscript such as 3, i or 2*i+1. `first` is its constant part.
pub data Subscript { term: Term? = none, first: Size = 0 }

pub fn Subscript.text(self) -> Text {
  term = @term else return "{@first}"
  scaled = if term.scale == 1 { term.index } else { "{term.scale}*{term.index}" }
  if @first == 0 { scaled } else { "{scaled}+{@first}" }
}

// One step of a path, as the job wrote it.
pub type Step = member(name: Text) | element(Subscript)

// The value of each index, by its name. One that isn't listed is 0.
pub type IndexValues = Map<Text, Size>

pub spec fn value_of(values: IndexValues, index: Text) -> Int {
  claim result >= 0

  values.get(index) else 0
}

// `offset` is from the start of the outermost record to the first byte that the place touches.
pub spec data Place { type_id: TypeId, offset: Int }

// Where these steps lead from a value of type `root`. Returns none if a subscript is out of bounds.
pub spec fn locate(layouts: Layouts, root: TypeId, steps: [Step], values: IndexValues) -> Place? {
  last = steps.last() else return Place { type_id: root, offset: 0 }
  outer = try locate(layouts, root, steps[..steps.size - 1], values)
  match last {
    :member(name) => {
      some(:record(record)) = layouts.shape_of(outer.type_id) else return none
      member = try record.member(name)
      Place { type_id: member.type_id, offset: outer.offset + member.offset() }
    }
    :element(subscript) => {
      some(:array(element, length)) = layouts.shape_of(outer.type_id) else return none
      position = subscript.first + subscript.variable_part(values)
      if position >= length { return none }
      Place { type_id: element, offset: outer.offset + position * layouts.size_of(element) }
    }
  }
}

pub spec fn Subscript.variable_part(self, values: IndexValues) -> Int {
  if @term is some(term) { term.scale * value_of(values, term.index) } else { 0 }
}

// A path that's in bounds stays inside the value that it begins at.
pub proof fn place_is_inside(layouts: Layouts, root: TypeId, steps: [Step], values: IndexValues) {
  claim if locate(layouts, root, steps, values) is some(place) {
    0 <= place.offset and place.offset + layouts.size_of(place.type_id) <= layouts.size_of(root)
  }

  if steps.last() is some(last)
      and locate(layouts, root, steps[..steps.size - 1], values) is some(outer) {
    place_is_inside(layouts, root, steps[..steps.size - 1], values)
  }
}

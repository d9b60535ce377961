// The types of a job. Records and arrays are packed: they have no padding.
import ./machine { ByteOrder }

pub type NumberBits = Int where 1 <= it <= 64
pub type BitInByte = Int where 0 <= it < 8

// A number as it lies in memory. `skipped` counts the bits that come before it in its first byte,
// which are the most significant ones if its order is big, and otherwise the least.
pub data Number { bits: NumberBits, is_signed: Bool, order: ByteOrder, skipped: BitInByte = 0 }

// How many bytes it touches.
pub fn Number.size(self) -> Size { (@skipped + @bits + 7) / 8 }

pub type TypeId = index of Layouts.types

// A member is foreign if its bytes are another thread's.
pub data Member { offset: Size, size: Size, type_id: TypeId, is_foreign: Bool }

pub type Record { members: List<Member>, positions: Map<Text, Size>, size: Size }
  // The members lie end to end in the order that they were added, and fill the record.
  claim every at, member in @members {
    member.offset == if at == 0 { 0 } else { @members[at - 1].offset + @members[at - 1].size }
  }
  claim @size == if @members.last() is some(last) { last.offset + last.size } else { 0 }
  claim every _, at in @positions { at < @members.size }

pub type Shape = number(Number) | array(element: TypeId, length: Size) | record(Record)

// No type is empty, which the search for neighboring foreign bytes relies on.
pub data Type { shape: Shape, size: Size } where size >= 1

pub type Layouts { pub readonly types: List<Type> }
  // Every type is made of earlier ones, and is just as large as its parts.
  claim every id in 0..@types.size { has_right_size(@types, id, @types[id]) }

// Whether the type's parts are among the first `count` types, and add up to its size.
spec fn has_right_size(types: [Type], count: Int, described: Type) -> Bool {
  match described.shape {
    :number(number) => described.size == number.size()
    :array(element, length) =>
      Int(element) < count and described.size == length * size_in(types, element)
    :record(record) => described.size == record.size and every member in record.members {
      Int(member.type_id) < count and member.size == size_in(types, member.type_id)
    }
  }
}

spec fn size_in(types: [Type], id: TypeId) -> Int { types.get(Int(id))?.size else 0 }

pub spec fn Layouts.size_of(self, id: TypeId) -> Int { size_in(@types, id) }

pub spec fn Layouts.shape_of(self, id: TypeId) -> Shape? { @types.get(Int(id))?.shape }

// Whether a value of this type has a byte at this offset, and the job marks it as another thread's.
pub spec fn Layouts.marks_foreign(self, id: TypeId, offset: Int) -> Bool {
  decreases Int(id)

  shape = @shape_of(id) else return false
  if offset < 0 or offset >= @size_of(id) { return false }
  match shape {
    :number(_) => false
    :array(element, _) => @marks_foreign(element, offset % @size_of(element))
    :record(record) => any member in record.members {
      member.offset <= offset < member.offset + member.size
        and (member.is_foreign or @marks_foreign(member.type_id, offset - member.offset))
    }
  }
}

pub table LayoutError | message: Str {
  empty               | "a record or an array can't be empty"
  too_large           | "this is too large for any address space"
  repeated_member     | "the record already has a field of this name"
}

pub fn Layouts.new() -> Layouts { Layouts { types: [] } }

fn Layouts.add(edit self, take shape: Shape, size: Size) -> TypeId {
  proved require size >= 1 and has_right_size(@types, @types.size, Type { shape, size })
  claim identical(@types, old @types + [Type { shape, size }]) and Int(result) == old @types.size

  @types.push(Type { shape, size })
  TypeId.at(@types, @types.size - 1)
}

pub fn Layouts.add_number(edit self, number: Number) -> TypeId {
  @add(:number(number), number.size())
}

pub fn Layouts.add_array(edit self, element: TypeId, length: Size) -> TypeId {
  if length == 0 { fail LayoutError.empty }
  size = Size.of(i128(@types[element].size) * length) else fail LayoutError.too_large
  @add(:array(element, length), size)
}

pub fn Layouts.add_record(edit self, take record: Record) -> TypeId {
  require every member in record.members { @types.get(Int(member.type_id))?.size == member.size }

  size = record.size
  if size == 0 { fail LayoutError.empty }
  @add(:record(record), size)
}

pub fn Record.new() -> Record { Record { members: [], positions: Map(), size: 0 } }

pub fn Record.add_member(
  edit self,
  layouts: Layouts,
  name: Str,
  type_id: TypeId,
  is_foreign: Bool,
) {
  // The name finds the new member, which follows the others. Their names find what they did before.
  claim if succeeds {
    @member(name) is some(added)
      and added.offset == old @size
      and added.type_id == type_id
      and added.is_foreign == is_foreign
  }

  claim every other: Text { other == name or @member(other) == (old self).member(other) }

  if @positions.has(name) { fail LayoutError.repeated_member }
  size = layouts.types[type_id].size
  end = Size.of(@size + size) else fail LayoutError.too_large
  @positions[name] = @members.size
  @members.push(Member { offset: @size, size, type_id, is_foreign })
  @size = end
}

pub fn Record.member(self, name: Str) -> Member? { @members[try @positions.get(name)] }

// Whether the byte at this offset in a value of this type is another thread's.
pub fn Layouts.is_foreign(self, outermost: TypeId, offset: Size) -> Bool {
  require offset < @types[outermost].size
  claim result == @marks_foreign(outermost, offset)

  var type_id = outermost, inner_offset = offset
  loop {
    invariant 0 <= inner_offset < @size_of(type_id)
    invariant @marks_foreign(type_id, inner_offset) == @marks_foreign(outermost, offset)

    match @types[type_id].shape {
      :number(_) => return false
      :array(element, _) => {
        inner_offset %= @types[element].size
        type_id = element
      }
      :record(record) => {
        member =
          record.members[record.members.partition_point(each => each.offset <= inner_offset) - 1]
        proof members_are_in_order(record)
        if member.is_foreign { return true }
        inner_offset -= member.offset
        type_id = member.type_id
      }
    }
  }
}

proof fn members_are_in_order(record: Record) {
  claim every later in 0..record.members.size {
    every earlier in 0..later {
      record.members[earlier].offset + record.members[earlier].size <= record.members[later].offset
    }
  }
}

// A member lies inside its record, which has no other member's bytes there.
pub proof fn member_bytes(layouts: Layouts, container: TypeId, member: Member) {
  require layouts.shape_of(container) is some(:record(record)) and record.members.has(member)
  claim member.offset + layouts.size_of(member.type_id) <= layouts.size_of(container)
  claim every offset in 0..layouts.size_of(member.type_id) {
    layouts.marks_foreign(container, member.offset + offset)
      == (member.is_foreign or layouts.marks_foreign(member.type_id, offset))
  }
}

// An element lies inside its array, which has the element's foreign bytes there.
pub proof fn element_bytes(layouts: Layouts, container: TypeId, position: Int) {
  require layouts.shape_of(container) is some(:array(_, length)) and 0 <= position < length
  claim if layouts.shape_of(container) is some(:array(element, _)) {
    position * layouts.size_of(element) + layouts.size_of(element) <= layouts.size_of(container)
      and every offset in 0..layouts.size_of(element) {
        layouts.marks_foreign(container, position * layouts.size_of(element) + offset)
          == layouts.marks_foreign(element, offset)
      }
  }
}

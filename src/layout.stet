// The types of a job. Records and arrays are packed bit by bit: they have no padding.
import ./machine { ByteOrder }

pub type NumberBits = Int where 1 <= it <= 64
pub type BitInByte = Int where 0 <= it < 8

// A number as it lies in memory. `skipped` counts the bits that come before it in its first byte,
// which are the most significant ones if its order is big, and otherwise the least.
pub data Number { bits: NumberBits, is_signed: Bool, order: ByteOrder, skipped: BitInByte = 0 }

// How many bytes it touches.
pub fn Number.size(self) -> Size { (@skipped + @bits + 7) / 8 }

pub type TypeId = index of Layouts.types

// Up to the bits of the largest record.
type BitCount = Int where 0 <= it <= 1 << 59

// A member is foreign if its bits are another thread's.
pub data Member { first_bit: BitCount, end_bit: BitCount, type_id: TypeId, is_foreign: Bool }
  where first_bit < end_bit

// The first byte that it touches.
pub fn Member.offset(self) -> Size { @first_bit / 8 }

pub spec fn Member.touches(self, offset: Int) -> Bool {
  @first_bit < 8 * offset + 8 and 8 * offset < @end_bit
}

pub type Record { members: List<Member>, positions: Map<Text, Size>, pub readonly bits: BitCount }
  // The members lie end to end in the order that they were added, and fill the record.
  claim every at, member in @members {
    member.first_bit == if at == 0 { 0 } else { @members[at - 1].end_bit }
  }
  claim @bits == if @members.last() is some(last) { last.end_bit } else { 0 }
  claim every _, at in @positions { at < @members.size }

pub type Shape = number(Number) | array(element: TypeId, length: Size) | record(Record)

// `size` counts the bytes that it touches. No type is empty, which the search for neighboring
// foreign bytes relies on.
pub data Type { shape: Shape, size: Size } where size >= 1

// Only a number can begin or end inside a byte.
fn Type.bits(self) -> Int {
  if @shape is :number(number) { number.bits } else { 8 * @size }
}

fn Type.skipped(self) -> BitInByte {
  if @shape is :number(number) { number.skipped } else { 0 }
}

pub fn Type.is_whole_bytes(self) -> Bool { @bits() == 8 * @size }

pub type Layouts { pub readonly types: List<Type> }
  // Every type is made of earlier ones, and is just as large as its parts.
  claim every id in 0..@types.size { has_right_size(@types, id, @types[id]) }

// Whether the type's parts are among the first `count` types, and add up to its size.
spec fn has_right_size(types: [Type], count: Int, described: Type) -> Bool {
  match described.shape {
    :number(number) => described.size == number.size()
    :array(element, length) => Int(element) < count
      and described.size == length * size_in(types, element)
      and types.get(Int(element)) is some(part)
      and part.is_whole_bytes()
    :record(record) => 8 * described.size == record.bits and every member in record.members {
      Int(member.type_id) < count
        and types.get(Int(member.type_id)) is some(part)
        and member.fits(part)
    }
  }
}

fn Member.fits(self, part: Type) -> Bool {
  @first_bit % 8 == part.skipped() and @end_bit - @first_bit == part.bits()
}

spec fn size_in(types: [Type], id: TypeId) -> Int { types.get(Int(id))?.size else 0 }

pub spec fn Layouts.size_of(self, id: TypeId) -> Int { size_in(@types, id) }

pub spec fn Layouts.shape_of(self, id: TypeId) -> Shape? { @types.get(Int(id))?.shape }

// Whether a value of this type has a byte at this offset, and the job marks any of its bits as
// another thread's.
pub spec fn Layouts.marks_foreign(self, id: TypeId, offset: Int) -> Bool {
  decreases Int(id)

  shape = @shape_of(id) else return false
  if offset < 0 or offset >= @size_of(id) { return false }
  match shape {
    :number(_) => false
    :array(element, _) => @marks_foreign(element, offset % @size_of(element))
    :record(record) => any member in record.members {
      member.touches(offset)
        and (member.is_foreign or @marks_foreign(member.type_id, offset - member.offset()))
    }
  }
}

pub table LayoutError | message: Str {
  empty               | "a record or an array can't be empty"
  too_large           | "this is too large for any address space"
  partial_record      | "a record has to be a whole number of bytes"
  partial_element     | "an array's element has to be a whole number of bytes"
  inside_byte         | "a nested record or array has to begin at a whole byte"
  repeated_member     | "the record already has a field of this name"
}

pub fn Layouts.new() -> Layouts { Layouts { types: [] } }

fn Layouts.add(edit self, take shape: Shape, size: Size) -> TypeId {
  proved require size >= 1 and has_right_size(@types, @types.size, Type { shape, size })
  claim identical(@types, old @types + [Type { shape, size }]) and Int(result) == old @types.size

  @types.push(Type { shape, size })
  TypeId.at(@types, @types.size - 1)
}

pub fn Layouts.add_number(edit self, number: Number) -> TypeId {
  @add(:number(number), number.size())
}

pub fn Layouts.add_array(edit self, element: TypeId, length: Size) -> TypeId {
  if length == 0 { fail LayoutError.empty }
  if not @types[element].is_whole_bytes() { fail LayoutError.partial_element }
  size = Size.of(i128(@types[element].size) * length) else fail LayoutError.too_large
  @add(:array(element, length), size)
}

pub fn Layouts.add_record(edit self, take record: Record) -> TypeId {
  require every member in record.members {
    @types.get(Int(member.type_id)) is some(part) and member.fits(part)
  }

  if record.bits % 8 != 0 { fail LayoutError.partial_record }
  size = record.bits / 8
  if size == 0 { fail LayoutError.empty }
  @add(:record(record), size)
}

pub fn Record.new() -> Record { Record { members: [], positions: Map(), bits: 0 } }

pub fn Record.add_member(
  edit self,
  layouts: Layouts,
  name: Str,
  type_id: TypeId,
  is_foreign: Bool,
) {
  // The name finds the new member, which follows the others. Their names find what they did before.
  claim if succeeds {
    @member(name) is some(added)
      and added.first_bit == old @bits
      and added.type_id == type_id
      and added.is_foreign == is_foreign
  }

  claim every other: Text { other == name or @member(other) == (old self).member(other) }

  if @positions.has(name) { fail LayoutError.repeated_member }
  part = layouts.types[type_id]
  if part.skipped() != @bits % 8 { fail LayoutError.inside_byte }
  end_bit = BitCount.of(@bits + part.bits()) else fail LayoutError.too_large
  @positions[name] = @members.size
  @members.push(Member { first_bit: @bits, end_bit, type_id, is_foreign })
  @bits = end_bit
}

pub fn Record.member(self, name: Str) -> Member? { @members[try @positions.get(name)] }

// Whether the byte at this offset in a value of this type is another thread's.
pub fn Layouts.is_foreign(self, outermost: TypeId, offset: Size) -> Bool {
  require offset < @types[outermost].size
  claim result == @marks_foreign(outermost, offset)

  var type_id = outermost, inner_offset = offset
  loop {
    invariant 0 <= inner_offset < @size_of(type_id)
    invariant @marks_foreign(type_id, inner_offset) == @marks_foreign(outermost, offset)

    match @types[type_id].shape {
      :number(_) => return false
      :array(element, _) => {
        inner_offset %= @types[element].size
        type_id = element
      }
      :record(record) => {
        touching = record.members_touching(inner_offset)
        if touching.any(each => each.is_foreign) { return true }

        // If there are several, they're all numbers.
        member = touching[0]
        inner_offset -= member.offset()
        type_id = member.type_id
      }
    }
  }
}

fn Record.members_touching(self, offset: Size) -> [Member] {
  first = @members.partition_point(member => member.end_bit <= 8 * offset)
  end = @members.partition_point(member => member.offset() <= offset)
  proof members_are_in_order(self)
  @members[first..end]
}

proof fn members_are_in_order(record: Record) {
  claim every later in 0..record.members.size {
    every earlier in 0..later {
      record.members[earlier].end_bit <= record.members[later].first_bit
    }
  }
}

// A member lies inside its record. Unless it's a number, the record has no other member's bits in
// those bytes.
pub proof fn member_bytes(layouts: Layouts, container: TypeId, member: Member) {
  require layouts.shape_of(container) is some(:record(record)) and record.members.has(member)
  claim member.offset() + layouts.size_of(member.type_id) <= layouts.size_of(container)
  claim layouts.shape_of(member.type_id) is some(:number(_))
    or every offset in 0..layouts.size_of(member.type_id) {
      layouts.marks_foreign(container, member.offset() + offset)
        == (member.is_foreign or layouts.marks_foreign(member.type_id, offset))
    }

  if layouts.shape_of(container) is some(:record(record))
      and layouts.shape_of(member.type_id) is not some(:number(_)) {
    members_are_in_order(record)
    prove member.first_bit == 8 * member.offset()
    prove member.end_bit == 8 * (member.offset() + layouts.size_of(member.type_id))

    // It fills its bytes, so no other member touches them.
    prove every offset in 0..layouts.size_of(member.type_id) {
      every other in record.members { other.touches(member.offset() + offset) == (other == member) }
    }
  }
}

// An element lies inside its array, which has the element's foreign bytes there.
pub proof fn element_bytes(layouts: Layouts, container: TypeId, position: Int) {
  require layouts.shape_of(container) is some(:array(_, length)) and 0 <= position < length
  claim if layouts.shape_of(container) is some(:array(element, _)) {
    position * layouts.size_of(element) + layouts.size_of(element) <= layouts.size_of(container)
      and every offset in 0..layouts.size_of(element) {
        layouts.marks_foreign(container, position * layouts.size_of(element) + offset)
          == layouts.marks_foreign(element, offset)
      }
  }
}

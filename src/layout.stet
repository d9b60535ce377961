// The types of a job. Records and arrays are packed: they have no padding.

pub type NumberSize = Int where 1 <= it <= 8

pub data Number { size: NumberSize, is_signed: Bool }

pub type TypeId = index of Layouts.types

// A member is foreign if its bytes are another thread's.
pub data Member { offset: Size, type_id: TypeId, is_foreign: Bool }

pub type Record { members: List<Member>, positions: Map<Text, Size>, size: Size }

pub type Shape = number(Number) | array(element: TypeId, length: Size) | record(Record)

// No type is empty, which the search for neighboring foreign bytes relies on.
pub data Type { shape: Shape, size: Size } where size >= 1

pub type Layouts { pub readonly types: List<Type> }

pub table LayoutError | message: Str {
  empty               | "a record or an array can't be empty"
  too_large           | "this is too large for any address space"
  repeated_member     | "the record already has a field of this name"
}

pub fn Layouts.new() -> Layouts { Layouts { types: [] } }

fn Layouts.add(edit self, take shape: Shape, size: Size) -> TypeId {
  @types.push(Type { shape, size })
  TypeId.at(@types, @types.size - 1)
}

pub fn Layouts.add_number(edit self, number: Number) -> TypeId {
  @add(:number(number), number.size)
}

pub fn Layouts.add_array(edit self, element: TypeId, length: Size) -> TypeId {
  if length == 0 { fail LayoutError.empty }
  size = Size.of(i128(@types[element].size) * length) else fail LayoutError.too_large
  @add(:array(element, length), size)
}

pub fn Layouts.add_record(edit self, take record: Record) -> TypeId {
  size = record.size
  if size == 0 { fail LayoutError.empty }
  @add(:record(record), size)
}

pub fn Record.new() -> Record { Record { members: [], positions: Map(), size: 0 } }

pub fn Record.add_member(
  edit self,
  layouts: Layouts,
  name: Str,
  type_id: TypeId,
  is_foreign: Bool,
) {
  if @positions.has(name) { fail LayoutError.repeated_member }
  end = Size.of(@size + layouts.types[type_id].size) else fail LayoutError.too_large
  @positions[name] = @members.size
  @members.push(Member { offset: @size, type_id, is_foreign })
  @size = end
}

pub fn Record.member(self, name: Str) -> Member? { @members[try @positions.get(name)] }

// Whether the byte at this offset in a value of this type is another thread's.
pub fn Layouts.is_foreign(self, outermost: TypeId, offset: Size) -> Bool {
  require offset < @types[outermost].size

  var type_id = outermost, inner_offset = offset
  loop {
    match @types[type_id].shape {
      :number(_) => return false
      :array(element, _) => {
        inner_offset %= @types[element].size
        type_id = element
      }
      :record(record) => {
        member =
          record.members[record.members.partition_point(each => each.offset <= inner_offset) - 1]
        if member.is_foreign { return true }
        inner_offset -= member.offset
        type_id = member.type_id
      }
    }
  }
}

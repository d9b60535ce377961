// A request as a search sees it: the bytes that are wanted, and the accesses that could cover them.
import ./machine { Access }
import ./pointer { Room }
import ./remainders { Alignment, Width, anywhere }
import ./request { Request }

// `field` is a position in the request's fields.
pub data WantedByte { offset: Int, field: Size }

pub type Site { pub readonly bytes: List<WantedByte>, alignment: Alignment, room: Room }

// `alignment` is what's known of the request's pointer.
pub fn Site.new(request: Request, alignment: Alignment) -> Site {
  var bytes = List<WantedByte>()
  for position, field in request.fields {
    for offset in field.offset..field.end() { bytes.push(WantedByte { offset, field: position }) }
  }

  Site { bytes, alignment, room: request.pointer.room(anywhere) }
}

// The aligned access of this width that includes the byte. Returns none if too little is known of
// the pointer to find it, or if it could leave the record.
pub fn Site.access_covering(self, offset: Int, width: Width) -> Access? {
  if width > @alignment.modulus { return none }
  access = Access { offset: offset - ((offset + @alignment.remainder) & (width - 1)), width }
  if @room.holds(access) { access } else { none }
}

// A request as a search sees it: the bytes that are wanted, and the accesses that could cover them.
import ./machine { Access }
import ./pointer { Room }
import ./remainders { Alignment, Remainders, Width, anywhere }
import ./request { Request }

// `field` is a position in the request's fields.
pub data WantedByte { offset: Int, field: Size }

// What a case knows of the pointer: its alignment, and the distances that it may have moved.
pub data Known { alignment: Alignment, distances: Remainders = anywhere }

pub type Site { pub readonly bytes: List<WantedByte>, pub readonly known: Known, room: Room }

pub fn Site.new(request: Request, known: Known) -> Site {
  var bytes = List<WantedByte>()
  for position, field in request.fields {
    for offset in field.offset..field.end() { bytes.push(WantedByte { offset, field: position }) }
  }

  Site { bytes, known, room: request.pointer.room(known.distances) }
}

// The aligned access of this width that includes the byte. Returns none if too little is known of
// the pointer to find it, or if it could leave the record.
pub fn Site.access_covering(self, offset: Int, width: Width) -> Access? {
  if width > @known.alignment.modulus { return none }
  access = Access { offset: offset - ((offset + @known.alignment.remainder) & (width - 1)), width }
  if @room.holds(access) { access } else { none }
}

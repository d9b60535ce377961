// A request as a search sees it: the bytes that are wanted, and the accesses that could cover them.
import ./machine { Access }
import ./pointer { Room }
import ./remainders { Alignment, Remainders, Width, anywhere, nowhere, widths }
import ./request { Request }

// `field` is a position in the request's fields. A byte is listed once for each field that's in it.
pub data WantedByte { offset: Int, field: Size }

// What a case knows of the pointer: its alignment, and the distances that it may have moved.
pub data Known { alignment: Alignment, distances: Remainders = anywhere }

pub type Site { pub readonly bytes: List<WantedByte>, pub readonly known: Known, room: Room }

pub fn Site.new(request: Request, known: Known) -> Site {
  var bytes = List<WantedByte>()
  for position, field in request.fields {
    for offset in field.offset..field.end() { bytes.push(WantedByte { offset, field: position }) }
  }

  Site { bytes, known, room: request.pointer.room(known.distances) }
}

// The aligned access of this width that includes the byte. Returns none if too little is known of
// the pointer to find it, or if it could leave the record.
pub fn Site.access_covering(self, offset: Int, width: Width) -> Access? {
  if width > @known.alignment.modulus { return none }
  access = aligned_access(@known.alignment, offset, width)
  if @room.holds(access) { access } else { none }
}

fn aligned_access(alignment: Alignment, offset: Int, width: Width) -> Access {
  Access { offset: offset - ((offset + alignment.remainder) & (width - 1)), width }
}

// For each access that a search might try, the distances that forbid it, without repeats. The top
// of surroundings.stet says where this fits in.
pub fn obstacles(request: Request, alignment: Alignment) -> List<Remainders> {
  // Without an index, every case is at the same distance.
  if request.pointer.indexes.is_empty() { return [] }

  rooms = request.pointer.rooms()
  var found = List<Remainders>()
  for width in widths {
    if width == 1 or width > alignment.modulus { continue }

    var covered = 0
    for field in request.fields {
      while covered < field.end() {
        access = aligned_access(alignment, max(covered, field.offset), width)
        var forbidding = Remainders.matching(remainder => not rooms[remainder].holds(access))
        if request.direction is :store { forbidding = forbidding.union(request.suspects(access)) }
        found.push_unique(forbidding)
        covered = access.end()
      }
    }
  }

  found
}

// Adds every distance that forbids nothing more, so that cases with the same choices are equal.
pub fn Known.widened(self, obstacles: [Remainders]) -> Known {
  var avoided = nowhere
  for obstacle in obstacles {
    if not obstacle.overlaps(@distances) { avoided = avoided.union(obstacle) }
  }

  Known { ..self, distances: Remainders.matching(remainder => not avoided.has(remainder)) }
}

# The first two words of an IPv4 header, on a 32-bit little-endian processor.
machine {
  registers: 32, endian: little
  load8: 3, load16: 3, load32: 3
  store8: 8, store16: 8, store32: 8
  shift: 1, and: 1, or: 1
}

record Ipv4 big {
  version: u4, ihl: u4, dscp: u6, ecn: u2, length: u16
  id: u16, flags: u3, offset: u13
}

start header: Ipv4 align 4

load header.{version, ihl, length}
store header.flags

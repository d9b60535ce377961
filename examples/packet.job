machine {
  registers: 32, endian: little
  load8: 3, load16: 3, load32: 3
  store8: 8, store16: 8, store32: 8
  shift: 1, and: 1, or: 1
}

record Packet { kind: u8, length: u24 }
start packet: Packet align 2

load packet.length

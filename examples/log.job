# A data logger's packed records, on a 32-bit big-endian processor.
machine {
  registers: 32, endian: big
  load8: 3, load16: 3, load32: 3
  store8: 8, store16: 8, store32: 8
  shift: 1, and: 1, or: 1, branch: 2
}

record Sample { channel: u8, level: i24, gain: u16 }
record Frame { time: u32, samples: Sample[4] }
record Log { lock: foreign u8, count: u24, frames: Frame[100] }
record Packet { kind: u8, length: u24 }

start log: Log align 4
start packet: Packet

load log.frames[i].samples[j].{channel, level} times 400
store log.count
store packet.length times 50

# alignplan

alignplan helps you port code that's full of packed records to a processor that can only access memory
at aligned addresses. You describe the processor, the records and the fields that you want to load or
store. It prints a cheap sequence of aligned loads, shifts, masks and stores for each request, and says
where a stronger starting alignment would help most.

## Planning a load

The program reads a text file that's called a job. This one, examples/packet.job, gives the cost of each
of a machine's instructions. It then asks to load a 24-bit field of a record that starts at an even address.

```
machine {
  registers: 32, endian: little
  load8: 3, load16: 3, load32: 3
  store8: 8, store16: 8, store32: 8
  shift: 1, and: 1, or: 1
}

record Packet { kind: u8, length: u24 }
start packet: Packet align 2

load packet.length
```

Build the program and run it on that job, from the top of this project:

    stet build -o tmp/alignplan
    tmp/alignplan examples/packet.job

It prints this:

```
line 11: load 1 field
  p = packet   at 0, 2 mod 4
  cost 8 (one byte at a time: 13)
    r1 = load8 [p+1]
    r2 = load16 [p+2]
    r3 = shl r2, 8
    r4 = or r1, r3
    r4 is packet.length

total cost 8 (one byte at a time: 13)
where starting alignment would help most:
  packet align 4 saves 4 (4 on line 11)
```

The plan works from `p`, the record's address, which leaves a remainder of 0 or 2 when it's divided by 4.
It loads the field's two parts and joins them, for a cost of 8, where working one byte at a time would
cost 13. The last line advises that the load would cost 4 less if the record were aligned to 4 bytes.

With no file, the program reads standard input. It exits with 1 for a mistake in the job, with 2 if the
job or the command line can't be read, and with 3 if output is lost.

A plan may branch on the bits of `p`, and each sequence that it can then run is called a case. A job may
mark another thread's field as `foreign`, and ask for an `unsplit` plan, which moves each field by a single
access. **If threads share your records, read "Threads" below before you use a plan.**

## What is proved and what is only tested

The search for a plan isn't proved. Each plan is checked before it's printed, and the program stops if a
check fails. The proofs begin with the job as it was read, and end before the plan is written as text.

### Checked on every plan

These checks are proved. What they find holds at every permitted start, for all indexes that keep the
paths in bounds, and whatever memory and the values to store hold.

- Exactly one case applies, and each of its accesses is aligned and inside the record.
- A plan that stores neither writes nor reads a byte that has a `foreign` bit.
- A load gives exactly each field's value, and a store puts exactly the value in each field, in either
  order and on either kind of machine. No other bit ends up changed, even in a field's own bytes.
- After each instruction of an unsplit store, each field is all old or all new.
- An unsplit load gives a value that its field had at one of the loads, whatever other threads write.
- Testing one bit of `p` at a time can reach each case in just the branches that it pays for.

The rules about values, apart from the unsplit load's, suppose that **no other thread writes the bytes
that the plan touches while it runs.** If one does, a load can give a field half old and half new, and a
store can undo a change to a neighbor that isn't marked `foreign`.

src/guarantees.stet states most of these in terms of the job's layouts and paths, and
src/execution.stet says what each instruction is taken to do.

The program also checks that no plan costs more than the figure for one byte at a time. That figure's
formula is only tested, against what a machine with only byte accesses spends on each field alone, at
every width and first bit.

### Proved

- Records and arrays are packed bit by bit, and only a number can begin or end inside a byte.
- A plan's fields are where the request's paths lead, and its indexes take just the values that keep
  every path in bounds.
- The remainders that are worked out for `p` include every one that it can have.
- A plan's cost is that of its worst case, and the total is the sum of the plans' costs, each counted
  as many times as it runs.
- If the advice says `packet align 4 saves 4`, giving that start that alignment lowers the total by
  just that much, and gets none of its requests refused. The new plans are checked only when you run the
  changed job.

### Only tested

- Tests check that a job's text is read into the right machine, layouts, starts and paths, and that only
  jobs with mistakes are refused. That includes each number's order, and the words `foreign` and `unsplit`.
- Tests check how plans and advice are written as text, and how each instruction's cost is looked up. They
  run the printed plans for random jobs on a separate emulator, at every permitted remainder and every index.
- Tests check that the search always finds a plan that passes, and how cheap it is. They compare shifts,
  masks and loads with exhaustive searches on small cases, and do the same for unsplit stores and for the
  loads that keep a store's other bits.
- Tests check that the search misses no unsplit plan of the kinds that it tries, and that the word changes
  no plan that was unsplit already. So a "split" refusal doesn't prove that the machine has no such plan.
- Tests check that a case reaches as far as is safe, and that no plan is dearer for it. They compare random
  jobs' costs with a model that walks every start and index.
- Tests check that narrowing a start never makes a plan dearer, or gets it refused. They price random jobs
  at every set of starting remainders.
- Tests check the rest of the advice: which alignments it lists and in what order, the line and amount in
  `(4 on line 11)`, and "no other starting alignment would cost less". They paste printed advice into
  random jobs of several requests, and plan those again.
- Tests check the total for one byte at a time.

## Writing a job

This longer job is examples/log.job.

```
# A data logger's packed records, on a 32-bit big-endian processor.
machine {
  registers: 32, endian: big
  load8: 3, load16: 3, load32: 3
  store8: 8, store16: 8, store32: 8
  shift: 1, and: 1, or: 1, branch: 2
}

record Sample { channel: u8, level: i24, gain: u16 }
record Frame { time: u32, samples: Sample[4] }
record Log { lock: foreign u8, count: u24, frames: Frame[100] }
record Packet { kind: u8, length: u24 }

start log: Log align 4
start packet: Packet

load log.frames[i].samples[j].{channel, level} times 400
store log.count
store packet.length times 50
```

The machine comes first, and a name is declared before it's used. `#` begins a comment.

- **`machine`** gives the bits in a register (8, 16, 32 or 64), the byte order, and each instruction's
  cost. Leave out any load or store of 16, 32 or 64 bits that the machine lacks. `branch` is the cost
  of testing one bit of a pointer and jumping. Leave it out to get only straight-line code.
- **`record`** lists fields, which are packed bit by bit without padding. A type is `u1` … `u64`,
  `i1` … `i64`, an earlier record, or an array such as `u16[3][5]`. `foreign` marks another thread's field.
  `big` or `little` may follow the record's name (see "Bit fields and order").
- **`start`** names a record in memory, and says what's known of its address: `align 4`, a list of
  remainders such as `at 2, 6 mod 8`, or nothing.
- **`load`** and **`store`** ask for one plan for all the fields listed, as in `load a.x, a.y` or
  `load a.{x, y}`. The fields have to lie at fixed distances from each other. A subscript is like `3`,
  `i` or `2*i+1`, and an index takes every value from 0 that keeps its subscripts in bounds. `times`
  weights the request in the advice. `unsplit` may come before it (see "Unsplit fields"). A request
  promises no order among its fields (see "Threads").

## Reading the output

The program prints this for that job:

```
line 17: load 2 fields, 400 times
  p = log             at 0 mod 4
    + 28*i, i < 100   at 0 mod 4
    + 6*j, j < 4      at 0, 2 mod 4
  cost 10 (one byte at a time: 17)
    r1 = load16 [p+8]
    r2 = shr r1, 8
    r2 is log.frames[i].samples[j].channel
    r3 = shl r1, 24
    r4 = sar r3, 8
    r5 = load16 [p+10]
    r6 = or r4, r5
    r6 is log.frames[i].samples[j].level

line 18: store 1 field
  p = log   at 0 mod 4
  cost 17 (one byte at a time: 26)
    r1 = new log.count
    r2 = shr r1, 16
    store8 [p+1], r2
    store16 [p+2], r1

line 19: store 1 field, 50 times
  p = packet   at 0, 1, 2, 3 mod 4
  cost 19 (one byte at a time: 26)
  when p is 0 mod 2: cost 19, with 1 branch
    r1 = new packet.length
    r2 = shr r1, 16
    store8 [p+1], r2
    store16 [p+2], r1
  when p is 1 mod 2: cost 19, with 1 branch
    r1 = new packet.length
    r2 = shr r1, 8
    store16 [p+1], r2
    store8 [p+3], r1

total cost 4967 (one byte at a time: 8126)
where starting alignment would help most:
  packet align 4 saves 250 (250 on line 19)
  packet align 2 saves 100 (100 on line 19)
```

`p` is the pointer that a plan works from, and each line of it shows the remainders that are possible
so far. A load fills the rest of its register with zeros, and `sar` is a signed shift. `r2 is …` names
a field that has been loaded, and `r1 = new …` the value to store.

Above, two fields share a load, and `log.count` takes two stores because its word holds another
thread's lock. `packet.length` has a harmless neighbor, so with `align 4` it would take just one.

## How far an access may reach

Each case reaches as far as is safe for the starts and indexes that take it. On a machine with `load32`
and no `load16`, an element of a `u16[100]` at `align 4` is read by `load32 [p+0]` when `p` is 0 mod 4,
and by `load32 [p-2]` when it's 2 mod 4. One start and index is enough to forbid an access, so neither
a `u16[101]` nor `align 2` gets that plan. An index has one value in all of its subscripts, so
`store m[i].a[i]` keeps away only from the `foreign` bytes that it can meet on that diagonal.

A store that covers other bits loads them first, in the cheapest of three ways: by one load no wider
than the store, by one wider load, or by several narrower ones. Ties go in that order, and then to the
narrower single load. Like the store, each load is aligned, inside the record and clear of `foreign` bytes.
The bits that are kept may include those of a listed field that another store writes.

## Bit fields and order

This job is examples/ipv4.job, and its output follows it.

```
# The first two words of an IPv4 header, on a 32-bit little-endian processor.
machine {
  registers: 32, endian: little
  load8: 3, load16: 3, load32: 3
  store8: 8, store16: 8, store32: 8
  shift: 1, and: 1, or: 1
}

record Ipv4 big {
  version: u4, ihl: u4, dscp: u6, ecn: u2, length: u16
  id: u16, flags: u3, offset: u13
}

start header: Ipv4 align 4

load header.{version, ihl, length}
store header.flags
```

```
line 16: load 3 fields
  p = header   at 0 mod 4
  cost 10 (one byte at a time: 16)
    r1 = load32 [p+0]
    r2 = shr r1, 4
    r3 = and r2, 0xf
    r3 is header.version
    r4 = and r1, 0xf
    r4 is header.ihl
    r5 = shr r1, 8
    r6 = and r5, 0xff00
    r7 = shr r1, 24
    r8 = or r6, r7
    r8 is header.length

line 17: store 1 field
  p = header   at 0 mod 4
  cost 14 (one byte at a time: 14)
    r1 = load8 [p+6]
    r2 = and r1, 0x1f
    r3 = new header.flags
    r4 = shl r3, 5
    r5 = or r2, r4
    store8 [p+6], r5

total cost 24 (one byte at a time: 30)
no other starting alignment would cost less
```

- A `big` record fills each byte from its most significant bit, beginning with a field's most significant.
  A `little` one fills from the least, beginning with the least. Without either word, a record has the
  machine's order, even inside another. The order covers its own numbers and arrays of numbers.
- Accesses keep the machine's order. Where a field's differs, each of its bytes is moved by itself, as
  those of `header.length` are.
- A field may cross bytes, and is too wide for a request only if it has more bits than a register.
- A record, an array's element and a start have to be whole bytes, so `u12[2]` is refused. A nested
  record or array has to begin at a whole byte.
- A byte is another thread's if any of its bits is `foreign`. A field with a bit there can be loaded,
  and not stored.
- "One byte at a time" prices each field alone, and each byte that it touches. A load takes a `load8`,
  the cheapest shifts and mask, and an `or` after the first byte. A store takes the cheapest shifts and
  mask and a `store8`, plus a `load8`, an `and` and an `or` where the field doesn't fill the byte.

## Unsplit fields

A field that another thread updates can be read half old and half new if it takes two loads, and two
stores do the same to a reader. Write `unsplit` after a request's paths, and before any `times`, to
have each of its fields moved by a single access.

This job is examples/queue.job, and its output follows it.

```
# A queue that two threads share, on a 32-bit little-endian processor.
machine {
  registers: 32, endian: little
  load8: 3, load16: 5, load32: 10
  store8: 8, store16: 8, store32: 8
  shift: 1, and: 1, or: 1
}

record Queue { kind: u8, head: foreign u24, flags: u8, tail: u24 }

start q: Queue align 4

load q.head unsplit times 50
store q.tail unsplit
```

```
line 13: load 1 field, unsplit, 50 times
  p = q   at 0 mod 4
  cost 11 (one byte at a time: 13)
    r1 = load32 [p+0]
    r2 = shr r1, 8
    r2 is q.head

line 14: store 1 field, unsplit
  p = q   at 0 mod 4
  cost 13 (one byte at a time: 26)
    r1 = load8 [p+4]
    r2 = new q.tail
    r3 = shl r2, 8
    r4 = or r1, r3
    store32 [p+4], r4

total cost 563 (one byte at a time: 676)
no other starting alignment would cost less
```

- In a load, all of a field's bits come from one load. In a store, one store writes all of its new bits.
- It applies to each listed field by itself, including bit fields, in either order. Fields may share an
  access or use different ones, so two fields needn't be from the same moment, or move in the order that
  they're listed. A wider store may also keep, by a load, a listed field that another store writes.
- The plan is the cheapest such plan that the search can make, and may branch to be one.
- It's a mistake in the job if the search has no such plan, or if the cheapest costs more than one byte
  at a time. That figure is the same with or without the word.
- Advice leaves out any alignment at which one of the record's requests would be such a mistake.

## Threads

Mark another thread's fields `foreign`, and no store will read or write their bytes. A field that takes
several accesses can be seen half old and half new, unless its request is `unsplit`. Even with both
words, these dangers remain.

- **A load or store promises no order among its fields,** with or without `unsplit`. `store s.value, s.ready`
  writes `ready` first if it lies first, so another thread can see the flag beside the old value. Where
  order matters, use separate requests, and run their plans in that order. **Plans contain no barriers,**
  so add any that your processor or compiler needs between them.
- **`unsplit` doesn't make a store's load and write one indivisible step.** In the queue above,
  `q.flags` is loaded and written back, so a change that another thread made to it in between would be
  lost. Mark such a neighbor `foreign`.
- **That doesn't work for the elements of one array.** With `start counts: u16[4] align 4`,
  `store counts[i] unsplit` may write back a neighboring counter, and lose another thread's update to it.
  `foreign` marks a whole array, and then no element can be stored. Instead, make one element a start of
  its own, such as `start count: u16 align 2`, and run the plan for `store count unsplit` with `p` at the
  element. No access leaves a start. Give it only the alignment that every element has.

## Limits of the search

Plans are cheap, but not always the cheapest possible. Each piece of a field is moved by its own shifts
and masks, and each store writes one run of the wanted bytes. The search doesn't try shifts by amounts
found at run time, or overlapping stores of unfinished values. Branches test no more of `p` than its
remainder by the machine's widest access.

## How long it takes

Time grows in step with the job, and not with an array's length. It depends on the fields' widths, and on
how many alignments the plans and the advice have to try. These times are for 100,000 requests for
`c[i].{a, b, c}`, with `start c: C[1000]`, on a little-endian machine that branches and has every access:

| Record `C` | `load` | `store` |
|-|-:|-:|
| `{ a: u8, b: u16, c: u32 }` | 9 s | 13 s |
| `{ a: u64, b: u64, c: u64, d: u8 }` | 33 s | 45 s |
| `big { w: u3, a: u64, x: u64, b: u64, y: u64, c: u64, z: u5 }` | 47 s | 90 s |

They're measurements from one computer, and another may well take twice as long.
`PROGRAM=tmp/alignplan slow/times.sh` measures them on yours. A store also takes longer the more deeply
its neighbors are nested, which shows only at hundreds of levels.

## Finding your way in the source

The modules in src/ form layers. Each imports only from its own layer and those before it in this list,
and no imports form a loop.

1. remainders and machine describe addresses and instructions.
2. layout, places, levels, pointer, regions, surroundings, access_path, indexing, request_error and request
   turn records and paths into a request. The top of surroundings.stet says how a store's reach is found.
3. plans and bytewise say what a plan is, what it costs and the most that it may cost.
4. moves, pieces, site, keeping, loads, stores and branch_search search for a plan.
5. execution, bit_lemmas, symbolic (with its part, tearing), safety and branching check one.
6. planner joins the search to the checks, and guarantees states what that gives a user.
7. tokens, machine_syntax, job, advice, report and main read the job and print the answer.

A module's tests are beside it. The tests of whole jobs are in src/rules/, with a file for each topic, and
the scripts in test/ run the built program on the examples and on large jobs. NOTES.md has the rules that
must always hold.

# Notes

## Open questions
- **May a load read another thread's bytes?** The spec forbids only stores to touch them. So a plan
  that loads fields may read such bytes and discard them. A plan that stores never even reads them.
- **Which record must an access stay inside?** The outermost one, whose starting address was given.
  An access may reach into the next element of an array, if that's safe at every index.
- **What if a machine has no byte loads or stores?** It's refused, since "one byte at a time" would
  have no cost to compare with, and a byte beside another thread's couldn't be stored at all.
- **Should a field that's wider than a register be planned?** It's refused, so a 32-bit machine can't
  load a `u64`, and the job has to declare two halves. A plan could instead fill several registers.
- **Should advice only strengthen an alignment?** The spec says "stronger". Advice also moves a record,
  as from `align 4` to `at 3 mod 4`, and leaves out a stronger alignment if an easier move saves as much.
- **Should each branch of a plan reach as far as its own indexes allow?** Today it reaches only as far
  as is safe at all of them. That's safe, but on a machine that has `load32` and no `load16`, a
  `u16[100] align 4` is read a byte at a time, unless its record goes on at both ends.

## Rules that must always hold
1. No access is misaligned, at any starting address that I permitted and any index.
2. No access reaches outside my record.
3. A load gives me exactly my field's value, and a store puts exactly my value in the field.
4. A store leaves every other byte as it was.
5. A store never touches a byte that I marked as another thread's, even to read it or write it back.
6. A plan never costs more than working one byte at a time.
7. If I align a record as advised, I save what the advice said.
8. A case's cost counts every branch that it takes to get there, and the total is the sum of the plans
   that I was shown.

## Other rules
- A field is a whole number of bytes, in the machine's byte order, and has to fit in a register to be
  loaded or stored.
- A loaded field fills its register, with zeros or its sign. A value to store may have anything above
  its field's bytes.
- Costs leave out working out `p`, and suppose that there are enough registers. Any constant shift or
  mask is one instruction.
- A plan costs as much as its worst case, and each branch has to lower the worst cost of the cases
  that it divides.
- A request to store another thread's field is refused, and so is one that lists a field twice.
- An index that can only be 0 moves no field, so a request's paths needn't agree on it.
- If an index is in several subscripts, a store also avoids bytes that would be another thread's if
  each subscript ranged over its whole array. That's safe, but may cost more than it has to.
- Advice may move a record to a remainder that it doesn't have now. An alignment is listed only if it
  saves more than every easier one, and a plain `align` counts as easier than an `at`.
- Advice names the line whose requests would save most in all. That may be more than the whole
  saving, if other lines would cost more.
- A cost or a `times` is at most 2^32 - 1, a record has from 1 to 2^56 bytes, and an index's step is at
  most 2^56 bytes.
- A job is UTF-8, with or without a byte-order mark, and its lines may end with LF, CR LF or CR.
- A job with a mistake prints no plans.

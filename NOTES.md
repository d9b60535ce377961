# Notes

## Open questions
None.

## Rules that must always hold
1. No access is misaligned, at any starting address that I permitted and any index.
2. No access reaches outside my record.
3. A load gives me exactly my field's value, and a store puts exactly my value in the field, in either
   order and on either kind of machine.
4. A store changes no bit outside the fields that I listed, even in a byte that they share, whatever
   memory and my values hold.
5. A store never touches another thread's byte, even to read it or write it back. A byte is another
   thread's if I marked any of its bits `foreign`.
6. A plan never costs more than working one byte at a time, even if I say `unsplit`.
7. If I align a record as advised, I save what the advice said.
8. A case's cost counts every branch that it takes to get there, and the total is the sum of the plans
   that I was shown.
9. No plan costs more than it would if each case reached only as far as is safe at every index.
10. If I say `unsplit`, every case of my plan moves each of my fields by a single access.
11. If I narrow a start's permitted addresses, no plan gets dearer, and no request gets refused.

## Other rules
- A permitted start, with indexes that keep the request's paths in bounds, takes a case when its `p`
  meets the case's `when`. A case may use any access, even one that begins before `p`, that's aligned
  and inside the record for all that take it. In a store, it also has to miss `foreign` bytes for all
  of those. Advice prices each alignment by this rule.
- Branches test no more of `p` than its remainder by the machine's widest access.
- Planning time doesn't grow with an array's length.
- A load or store promises no order among its fields, even if it's unsplit, and plans contain no barriers.
- A plan that loads may read and discard another thread's bytes. A plan that stores may not.
- The record that an access has to stay inside is the outermost one.
- A machine without byte loads or byte stores is refused.
- A field has from 1 to 64 bits, and may cross bytes. A request for one that has more bits than a
  register is refused.
- A record's order is the machine's, unless it says `big` or `little`. That covers its own numbers and
  arrays of numbers, and not the records in it.
- A record, an array's element and a start are whole bytes, and a nested record or array begins at a
  whole byte.
- A loaded field fills its register, with zeros or its sign. A value to store may have anything above
  its field's bits.
- Costs leave out working out `p`, and suppose that there are enough registers. Any constant shift or
  mask is one instruction.
- A plan costs as much as its worst case, and each branch has to lower the worst cost of the cases
  that it divides.
- Where a field's order isn't the machine's, each of its bytes is moved by its own shifts and mask.
- One store writes all of a request's bits in a byte.
- A store keeps its other bits by the cheapest of: one load no wider than it, one wider load, or several
  narrower loads within its bytes, in address order, each joined by an `or` to what came before. Ties go
  to the earlier of those, and then to the narrower single load. Among several loads, the bits in each
  aligned half are kept by the same rule.
- Each such load is masked to just its kept bits, unless it holds no others, and then shifted into place.
- A wider store may keep, by a load, listed bytes that another store writes, even in an unsplit request.
- An unsplit request is a mistake in the job if some permitted start and indexes leave it no unsplit plan,
  or if its cheapest costs more than one byte at a time. It's reported at the request's first path.
- Among unsplit plans, ties go as they do for other requests. So a field may still be moved in several
  pieces, so long as they share one access.
- "One byte at a time" prices each field alone, and each byte that it touches.
- A request to store a field with a bit in another thread's byte is refused, and so is one that lists a
  field twice.
- An index that can only be 0 moves no field, so a request's paths needn't agree on it.
- An index has one value in all of a request's subscripts. A store's case avoids a byte as another
  thread's only if it is one for some permitted start and index values that take that case.
- Advice may move a record to a remainder that it doesn't have now. An alignment is listed only if it
  saves more than every easier one, and a plain `align` counts as easier than an `at`.
- Advice never names an alignment at which one of the record's requests would be refused, and such an
  alignment doesn't count as an easier one.
- Advice names the line whose requests would save most in all. That may be more than the whole
  saving, if other lines would cost more.
- A cost or a `times` is at most 2^32 - 1, a record has from 1 to 2^56 bytes, and an index's step is at
  most 2^56 bytes.
- A job is UTF-8, with or without a byte-order mark, and its lines may end with LF, CR LF or CR.
- A job with a mistake prints no plans.

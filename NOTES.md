# Notes

## Open questions
None.

## Rules that must always hold
1. No access is misaligned, at any starting address that I permitted and any index.
2. No access reaches outside my record.
3. A load gives me exactly my field's value, and a store puts exactly my value in the field, in either
   order and on either kind of machine.
4. A store changes no bit outside the fields that I listed, even in a byte that they share, whatever
   memory and my values hold.
5. A store never touches another thread's byte, even to read it or write it back. A byte is another
   thread's if I marked any of its bits `foreign`.
6. A plan never costs more than working one byte at a time, even if I say `unsplit`.
7. If I align a record as advised, I save what the advice said.
8. A case's cost counts every branch that it takes to get there, and the total is the sum of the plans
   that I was shown.
9. No plan costs more than it would if each case reached only as far as is safe at every index.
10. If I say `unsplit`, every case of my plan moves each of my fields by a single access.
11. If I narrow a start's permitted addresses, no plan gets dearer, and no request gets refused.

## Other rules
- A permitted start, with index values that keep the request's paths in bounds, takes a case when its `p`
  meets the case's `when`. The case may use any access that's aligned and inside the outermost record for
  all that take it. If it stores, it also avoids each byte that's another thread's for any of those, and no
  others. If it only loads, it may read and discard such bytes. Advice prices each alignment by this rule.
- Each branch has to lower the worst cost of the cases that it divides.
- Costs leave out working out `p`, and suppose that there are enough registers. Any constant shift or
  mask is one instruction.
- A loaded field fills its register, with zeros or its sign. A value to store may have anything above
  its field's bits.
- One store writes all of a request's bits in a byte.
- Each load of a store's kept bits is masked to just those bits, unless it holds no others, and then
  shifted into place. If there are several, they lie within the store's bytes, and each is joined by an
  `or` in address order. The bits in each aligned half then follow README.md's rule for the whole, ties too.
- Among unsplit plans, ties go as they do for other requests. So a field may still be moved in several
  pieces, so long as they share one access.
- An index that can only be 0 moves no field, so a request's paths needn't agree on it.
- Advice may move a record to a remainder that it doesn't have now. An alignment is listed only if it
  saves more than every easier one at which no request is refused, and a plain `align` counts as easier
  than an `at`.
- Advice names the line whose requests would save most in all. That may be more than the whole
  saving, if other lines would cost more.
- A machine without byte loads or byte stores is refused, and so is a request that lists a field twice.
- A job with a mistake prints no plans. A refused unsplit request is reported at its first path.
- A cost or a `times` is at most 2^32 - 1, a record has from 1 to 2^56 bytes, and an index's step is at
  most 2^56 bytes.
- A job is UTF-8, with or without a byte-order mark, and its lines may end with LF, CR LF or CR.

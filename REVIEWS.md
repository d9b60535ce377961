# Reviews

## 2027-01-08, at dd07809

I found no unsafe or wrong plan, no wrong total or advice, and no panic. The one bug is a time that
README.md understates.

### What I tried
- 100,000 random jobs, against a separate model and emulator. They mixed bit fields, both orders, nested
  arrays, foreign fields, repeated indexes, missing accesses, `unsplit`, and costs from 0 to 2^32 - 1. About
  115,000 plans ran right at every permitted start, and at every index, or 30 with both ends if there were more.
- Each refusal, against that model. Of 29,000 "split" refusals, 102 had a safe single store for each field,
  all on machines with a store that has no load of its width (question 2).
- The advice for 25,000 jobs, by planning each again at all 14 alignments.
- The example job cut short at every byte, 15,000 copies with words changed, keywords as names, odd
  characters, a job with two machines, the program's own output, links, pipes and a full disk.
- The largest record, step and `times`, and 14 large shapes at two sizes. Time grew in step with each.

### Bugs
1. **Minor: 100,000 requests of three fields can take about two minutes.** The job is these two lines, and
   then `store c[i].{a, b, c}` 100,000 times:

       machine { registers: 64 endian: little shift: 1 and: 1 or: 1 branch: 2 load8: 3 load16: 3 load32: 3 load64: 3 store8: 9 store16: 9 store32: 9 store64: 9 }
       record C { a: u64, b: u64, c: u64, d: u8 } start c: C[1000]

   README.md says that so many "take up to about 20 seconds". This took 113 s, and succeeded. A slow
   machine doesn't explain it, since 100,000 of test/large.sh's `cells[i][…].{a, b, c}` requests took 27 s
   just before and just after.

### For the owner to decide
These are gaps that README.md or NOTES.md names. The first three refuse the whole job, although the
machine could move the field safely by one access.

1. **Should an unsplit plan be allowed to cost more than one byte at a time?** This is NOTES.md's open
   question. It doesn't take odd costs: on a 32-bit little-endian machine with every access, where each
   instruction costs 1, this is refused with "would cost 5, which is more than one byte at a time (4)".

       record Q big { x: u16 }  start q: Q align 4  load q.x unsplit

   Dropping the word gets a plan that can tear the field, so the user has no way to get the safe one.
   About 4% of my random requests that had an unsplit plan were refused for its cost.
2. **Should an unsplit store be able to keep its other bits by two loads, or by a wider one?** The search
   tries just one load, no wider than the store, and README.md's list of its limits doesn't say so.

       machine { registers: 32 endian: little load8: 3 load32: 3 store8: 8 store16: 8 shift: 1 and: 1 or: 1 }
       record Q { a: u2, x: u12, b: u2, c: u16 }  start q: Q align 4  store q.x unsplit

   This "can't be planned without splitting a field", though a `load32` and a `store16` would do it.
3. **Should an index in several subscripts be able to get an unsplit store refused?** NOTES.md says only
   that such a store "may cost more than it has to".

       machine { registers: 32 endian: little load8: 10 load32: 3 store8: 10 store32: 3 shift: 1 and: 1 or: 1 branch: 1 }
       record Row { a: u16[5], lock: foreign u16 }  start m: Row[2] align 4  store m[i].a[i] unsplit

   This gets the same message. Without `foreign` it has a plan of cost 10, which touches neither lock.
4. **Should a job be able to say that an array's elements belong to different threads?** On that machine,
   `start counts: u16[4] align 4  store counts[i] unsplit` loads the neighboring counter and writes it back,
   which loses an update that another thread makes in between. README.md says to mark such a neighbor
   `foreign`, but that marks the whole array, and then no element can be stored.

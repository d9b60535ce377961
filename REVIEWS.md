# Reviews

## 2027-01-08, at dd07809

I found no unsafe or wrong plan, no wrong total or advice, and no panic. The one bug is a time that
README.md understates.

### What I tried
- 100,000 random jobs, against a separate model and emulator. They mixed bit fields, both orders, nested
  arrays, foreign fields, repeated indexes, missing accesses, `unsplit`, and costs from 0 to 2^32 - 1. About
  115,000 plans ran right at every permitted start, and at every index, or 30 with both ends if there were more.
- Each refusal, against that model. Of 29,000 "split" refusals, 102 had a safe single store for each field,
  all on machines with a store that has no load of its width (question 2).
- The advice for 25,000 jobs, by planning each again at all 14 alignments.
- The example job cut short at every byte, 15,000 copies with words changed, keywords as names, odd
  characters, a job with two machines, the program's own output, links, pipes and a full disk.
- The largest record, step and `times`, and 14 large shapes at two sizes. Time grew in step with each.

### Bugs
1. **Minor: 100,000 requests of three fields can take about two minutes.** The job is these two lines, and
   then `store c[i].{a, b, c}` 100,000 times:

       machine { registers: 64 endian: little shift: 1 and: 1 or: 1 branch: 2 load8: 3 load16: 3 load32: 3 load64: 3 store8: 9 store16: 9 store32: 9 store64: 9 }
       record C { a: u64, b: u64, c: u64, d: u8 } start c: C[1000]

   README.md says that so many "take up to about 20 seconds". This took 113 s, and succeeded. A slow
   machine doesn't explain it, since 100,000 of test/large.sh's `cells[i][…].{a, b, c}` requests took 27 s
   just before and just after.

### For the owner to decide
These are gaps that README.md or NOTES.md names. The first three refuse the whole job, although the
machine could move the field safely by one access.

1. **Should an unsplit plan be allowed to cost more than one byte at a time?** This is NOTES.md's open
   question. It doesn't take odd costs: on a 32-bit little-endian machine with every access, where each
   instruction costs 1, this is refused with "would cost 5, which is more than one byte at a time (4)".

       record Q big { x: u16 }  start q: Q align 4  load q.x unsplit

   Dropping the word gets a plan that can tear the field, so the user has no way to get the safe one.
   About 4% of my random requests that had an unsplit plan were refused for its cost.
2. **Should an unsplit store be able to keep its other bits by two loads, or by a wider one?** The search
   tries just one load, no wider than the store, and README.md's list of its limits doesn't say so.

       machine { registers: 32 endian: little load8: 3 load32: 3 store8: 8 store16: 8 shift: 1 and: 1 or: 1 }
       record Q { a: u2, x: u12, b: u2, c: u16 }  start q: Q align 4  store q.x unsplit

   This "can't be planned without splitting a field", though a `load32` and a `store16` would do it.
3. **Should an index in several subscripts be able to get an unsplit store refused?** NOTES.md says only
   that such a store "may cost more than it has to".

       machine { registers: 32 endian: little load8: 10 load32: 3 store8: 10 store32: 3 shift: 1 and: 1 or: 1 branch: 1 }
       record Row { a: u16[5], lock: foreign u16 }  start m: Row[2] align 4  store m[i].a[i] unsplit

   This gets the same message. Without `foreign` it has a plan of cost 10, which touches neither lock.
4. **Should a job be able to say that an array's elements belong to different threads?** On that machine,
   `start counts: u16[4] align 4  store counts[i] unsplit` loads the neighboring counter and writes it back,
   which loses an update that another thread makes in between. README.md says to mark such a neighbor
   `foreign`, but that marks the whole array, and then no element can be stored.

## 2027-01-08, at 0326b81

I found no unsafe plan, no wrong value and no panic. The one bug is rare: a stronger alignment can make
a store dearer, or get it refused. The first review's bug and questions are still open.

### What I tried
The first review held each plan to a model, so I mostly compared the answers to related jobs.
- 81,000 random jobs, each again with a stronger and a weaker start, a better machine, its paths shuffled,
  its fields one by one, no `foreign` and no `unsplit`. No cost moved the wrong way.
- 80,000 stores beside a lock with an index in several subscripts, each at every alignment (the bug).
- About 60,000 jobs without `unsplit`, against the build from before that ticket. All printed the same.
- 100,000 stores of two or three bit fields, against storing each alone. Two cost more together, by 1 and 2.
- A load and a store of every width, first bit, sign and order, on 800 machines. None cost more than one
  byte at a time, and each cost just that on a machine with only byte accesses.
- 70 odd or nearly right jobs, such as `times 1,000`, `a[i-1]` and a misplaced `foreign`, for what they
  meant and where their mistakes were reported. Also bad command lines, and closed input and output.
- 18 large shapes at two sizes, for time and memory. Both grew in step with the job, apart from deeply
  nested neighbors and a very long name on many fields. The most memory was 445 MB, for 20,000 fields.

### Bugs
1. **Minor: a stronger alignment can make a store dearer or get it refused, and the advice is then to
   weaken it.** I saw it only where an index is in several subscripts and a `foreign` field is near.

       machine { registers: 64 endian: little load8: 1 load16: 1 load32: 1 load64: 1 store8: 8 store16: 8 store32: 8 shift: 1 and: 1 or: 1 branch: 2 }
       record Row { a: u24[4], lock: foreign u8 }  start m: Row[2] align 8  store m[i].a[i]

   | Start | As above | With `unsplit` |
   |-|-|-|
   | `align 8` | cost 17, and "m align 4 saves 3" | refused: "can't be planned without splitting a field" |
   | `align 4` | cost 14 | cost 14 |

   Every address that `align 8` permits is one that `align 4` permits. So it should be accepted and cost
   at most 14, and SPEC.md asks for advice on a *stronger* alignment, not one that the record has already.
   The `align 4` plan is odd too. It pays 2 to branch between two cases that have the same instructions,
   which would cost 12 with no branch. NOTES.md says that each branch has to lower the worst cost.

   NOTES.md lets such a store "cost more than it has to", and the first review's question 3 asks about
   its refusals. Neither covers a program that finds the plan only when it's told less.

### For the owner to decide
5. **Should an unsplit request keep its fields in the order that they're listed?** They go in the order
   of their addresses. README.md says that two fields "needn't be from the same moment", but neither it
   nor NOTES.md mentions order.

       machine { registers: 32 endian: little load8: 3 load32: 3 store8: 8 store32: 8 shift: 1 and: 1 or: 1 }
       record Slot { ready: u32, value: u32 }  start s: Slot align 4  store s.value, s.ready unsplit

   This stores `ready` first, so another thread can see the flag set beside the old value. Loads are
   reordered in the same way. A sentence in README.md that says to use two requests may be enough.

# Notes

## Open questions
- **May a load read another thread's bytes?** The spec forbids only stores to touch them. So a plan
  that loads fields may read such bytes and discard them. A plan that stores never even reads them.
- **Which record must an access stay inside?** The outermost one, whose starting address was given.
  An access may reach into the next element of an array, if that's safe at every index.
- **What if a machine has no byte loads or stores?** It's refused, since "one byte at a time" would
  have no cost to compare with, and a byte beside another thread's couldn't be stored at all.

## Rules that must always hold
1. No access is misaligned, at any starting address that I permitted and any index.
2. No access reaches outside my record.
3. A load gives me exactly my field's value, and a store puts exactly my value in the field.
4. A store leaves every other byte as it was.
5. A store never touches a byte that I marked as another thread's, even to write it back.
6. A plan never costs more than working one byte at a time.
7. If I align a record as advised, I save what the advice said.

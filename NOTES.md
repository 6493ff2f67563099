# Notes

## Open questions about the spec
- **Does a load take the files, or copy them?** The spec says "adopts … without rewriting them". A
  load moves them into the store, so that tomorrow's job can't overwrite live data by reusing a
  name. `--copy` leaves them where they are.
- **Is a write that's made while a load is running earlier or later?** It goes by which commits
  first. A load commits after it has checked its files, so a write that's made during that check is
  earlier, and the load overrides it.

## Rules that must always hold
1. I see all of a load or none of it, even if I read during it or the power fails.
2. A load overrides what was written before it, and gives way to what's written after it.
3. A loaded file is never placed beneath older data that it overlaps, and otherwise goes as deep as
   it can.
4. Replacing a range leaves nothing old inside it, and every key outside it exactly as it was.
5. A write or a load that was reported as done is never lost.
6. A file that's unsorted or damaged is refused, and is never served as data.
7. A preview changes nothing, and says what the load would do to the store as it is.

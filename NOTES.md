# Notes

## Open questions
- Who marks a reference essential? For now both the build machine, in its upload, and artists and leads. Only a lead takes a person's mark away.
- What is an exception to a budget? For now it's a number of extra bytes for one level, with a reason, and isn't tied to an asset.
- May a lead approve their own request? For now yes, since a studio may have one lead. Both names are recorded.

## Rules that must always hold
1. A level's total counts everything that the level loads, and each asset once, however many things refer to it.
2. The bytes promised for cutting a reference are exactly the drop in the level's total after that cut.
3. A reference marked essential is never suggested.
4. No cut that I'm not shown frees more than one that I am shown.
5. An asset is said to be held only through another just when every way to it goes through that other.
6. A level gets more than its budget only by an exception that a lead approved, and that still stands.
7. A build is kept whole or not at all, and never changes.

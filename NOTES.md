# Notes

## Open questions
- Who marks a reference essential? For now both the build machine, in its upload, and artists and leads. Only a lead takes a person's mark away.
- What is an exception to a budget? For now it's a number of extra bytes for one level, with a reason, and isn't tied to an asset.
- May a lead approve their own request? For now yes, since a studio may have one lead. Both names are recorded.
- Should a rename be noticed? For now a renamed level shows `no_budget`, however heavy it is, and a marked reference is suggested again once one of its assets is renamed. Nothing warns of either. `GET /levels` could list the budgets and marks that match nothing.
- Does "essential" protect a reference, or the asset that it loads? For now just that one reference. With forest → oak marked, cutting painting → forest is still suggested, though it unloads the oak. Such cuts could be flagged or left out.
- Is the latest build the last to be saved, or the newest version of the game? For now the last to be saved, so a slow or retried upload of an older version becomes the latest. An upload could carry a number to sort by.
- Are all accounts trusted not to flood the service? For now yes. Nothing limits how many builds, marks or requests for exceptions are kept, or how many uploads run at once, and each of the largest takes over 1 GB.

## Rules that must always hold
1. A level's total counts everything that the level loads, and each asset once, however many things refer to it.
2. The bytes promised for cutting a reference are exactly the drop in the level's total after that cut.
3. A reference marked essential is never suggested.
4. Of the cuts that may be suggested, none that I'm not shown frees more than one that I am shown.
5. An asset is said to be held only through another just when every way to it goes through that other.
6. A level gets more than its budget only by an exception that a lead approved, and that still stands.
7. A build is kept whole or not at all, and never changes.
8. An exception keeps its record of what was asked, who asked and who decided, even once it's revoked.
9. Once the admin is told that a token is revoked or replaced, nothing more is saved with it.

## Other rules
- One service holds one game, for one kind of headset. Uploads are saved one at a time, and the latest build is the one that was saved last.
- One account's writes take turns. Revoking or replacing its token waits for those that have reached the database, and the rest get 401. A read that's under way may still be answered.
- Paths and levels' names are compared byte for byte. Marks, budgets and exceptions go by those, so a rename leaves them behind.
- An empty `?build=` means the latest build, and a query's unknown names are ignored.
- An older build is shown with today's marks, budgets and exceptions.
- Suggestions use the build and the marks as they were at one moment.
- Builds are kept until the build machine deletes them.
- An upload that repeats an asset or a level, or names an asset that it doesn't list, is refused whole.
- A level's name has to fit in a URL, so it has no control characters, and no `.` or `..` as a part between `/`, `\` or `;`.
- All of one asset's mentions of another are one reference. It's essential if any of them is, and deferred only if all are.
- A deferred reference isn't kept, so it isn't counted, and can't be marked or previewed.
- A cut that frees nothing isn't suggested, and nor is dropping one of a level's roots. Ties keep the order of the upload.
- A preview may include an essential reference.
- A mark, a budget or an exception is refused unless the build has that reference or level.
- A level's approved exceptions add up, and stay when its budget changes. One that has expired is still listed as approved, but allows nothing.

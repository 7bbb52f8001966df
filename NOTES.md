# Notes

## Rules that must always hold
1. A level's total counts everything that the level loads, and each asset once, however many things refer to it.
2. The bytes promised for cutting a reference are exactly the drop in the level's total after that cut.
3. A reference marked essential is never suggested, and no step of a plan cuts it.
4. Of the cuts that may be suggested, none that I'm not shown frees more than one that I am shown.
5. An asset is said to be held only through another just when every way to it goes through that other.
6. A level gets more than its budget only by an exception that a lead approved, and that still stands.
7. A build is kept whole or not at all, and never changes.
8. An exception keeps its record of what was asked, who asked and who decided, even once it's revoked.
9. Once the admin is told that a token is revoked or replaced, nothing more is saved with it.
10. After any number of a plan's steps, taken in order after my own cuts, the level's total is exactly what the plan says remains. So the steps' bytes add up, and `reached` is true.
11. No step of a plan unloads an asset that I asked to keep.
12. No allowed step frees more than the one that a plan takes at that point.
13. A rename happens whole or not at all, and no answer shows it half done. Just after it, the new name is allowed exactly what the old one was, plus its own exceptions. No budget or exception ever counts for two levels, even after two renames at once.
14. A rename takes nothing from a level that its build still has, unless the lead says that the name was reused.
15. Removing a budget changes no exception. If the old name's is removed during a rename, it's either gone under both names, or moved, and the removal gets 404.
16. A valid upload isn't refused for a slow link to the database, down to 20 Mbit/s.

## Other rules
Builds and names:
- One service holds one game, for one kind of headset. The latest build is the one that was saved last, even if that's a slow or retried upload of an older version.
- An empty `?build=` means the latest build, and a query's unknown names are ignored.
- Paths and levels' names are compared byte for byte. Marks, budgets and exceptions go by those, so even an older build is shown with today's. Nothing warns when a new name leaves them behind, and a marked reference is suggested again once one of its assets is renamed.
- A new mark, budget or exception is refused unless the build has that reference or level.
- A level's name has to fit in a URL, so it has no control characters, and no `.` or `..` as a part between `/`, `\` or `;`.
- A deferred reference isn't kept, so it isn't counted, and can't be marked or previewed.

Suggestions and plans:
- Suggestions use the build and the marks as they were at one moment. A plan uses the budget and the exceptions of that moment too.
- A cut that frees nothing isn't suggested, and nor is dropping one of a level's roots. Ties keep the order of the upload.
- "Essential" protects only its one reference, so a cut further up may still unload its asset. A preview may include an essential reference, and so may the `cuts` that a plan starts from.
- If a plan's own `cuts` unload several kept assets, the 400 names the first of them in `keep`.

Budgets, exceptions and renames:
- A level's approved exceptions add up, aren't tied to any asset, and stay when its budget changes. One that has expired is still listed as approved, but allows nothing.
- A lead may approve their own request. Both names are recorded.
- Nothing records who removed a budget, or what it was.
- A rename takes along exceptions of every status, even rejected, revoked and expired ones. Renaming back also takes those that the new name had of its own.
- An exception or a budget that's sent for the old name during a rename is either moved with the rest, or is saved afterwards and starts that name afresh.
- A rename goes by the two names alone, and looks for them only in its own build. So one with an older `?build=` can take from a level of the latest.

Accounts and the server:
- All accounts are trusted not to flood the service. Builds stay until the build machine deletes them, and nothing limits how many builds, marks or requests for exceptions are kept, or how many uploads run at once.
- One account's writes take turns. Revoking or replacing its token waits for those that have reached the database, and the rest get 401. A deletion that waits over 30 s for its account's upload gets 503. A read that's under way may still be answered.
- The health check asks the database twice a second, and counts it as lost if that fails or takes over 8 s. If the check has no connection, as after an outage, a database with no room for one counts as lost too.

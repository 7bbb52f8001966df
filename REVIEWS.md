# Reviews

## 2027-01-08, of 4340f52
**No bug found.**

### What was tried
All of it ran against two copies of the built server, on one database.
- **Answers.** Totals, suggestions and holders on 700 drawn builds, and over 1,900 plans, matched a brute-force model written for this review. The builds had cycles, ties, empty assets, several roots, marks, and repeated, essential and deferred mentions.
- **Odd input.** About 50 awkward names, as levels and as paths, were uploaded, asked about, marked and renamed. Also tried: expiry dates up to the year 10000, bad queries and numbers, and strangers and wrong roles.
- **Renames.** Renames there and back, with an expiry, with paging, repeated under one key, and killed halfway through 100,000 exceptions. While renames raced each other and up to 12 writers, none of about 89,000 reads showed one half done.
- **Tokens.** In 100 revocations during writes to the other server, nothing was saved afterwards.
- **Size.** Seven shapes of 250,000 assets, with up to a million references, 500 levels or 182 MiB. The slowest upload took 16 s, and the slowest plan 3 s. Four large uploads at once, 30 plans at once, and 80 callers who hung up did no harm.

With ten clients writing flat out while 100,000 exceptions were moved again and again, 2 of about 5,800 writes got 503 and saved nothing. That isn't counted as a bug.

### For the owner to decide
Each of these is as the ticket or NOTES.md says, but could hurt a user. In the examples, every level totals 6,250 bytes.

1. **A mistaken rename can't be undone, and can let a heavy level pass.** hall has a budget of 1,000, and is `over_budget`. yard has no budget, and an approved exception of 6,000. A lead renames hall to yard by mistake, though the build has both, and then renames it back. Now hall is `within_exceptions`, on an exception that was approved for yard, and yard has none. The lead has to revoke it, and someone has to ask again. Should a rename be refused, or need confirming, while the build still has the old name?
2. **Setting the new name's budget first strands the old name's exceptions.** crypt has a budget of 1,000 and an approved exception of 6,000, and the next build calls it vault. A lead sees `no_budget`, and sets vault's to 1,000. Renaming crypt to vault now gets 409, and vault is `over_budget`. No route removes a budget, so the artists have to ask again. In the same way, two levels with budgets that swap names get 409 both ways, and each is judged by the other's budget. Budgets can be set again by hand, but the exceptions stay where they were. Should a lead be able to remove a budget?
3. **A new level that takes an old name before the rename loses its exceptions.** A build renames den to lair, and adds a new den. An exception is approved for the new den, and then a lead renames den to lair. That exception now counts for lair. Should a rename's answer list what it moved?

One gap that the owner has already settled was seen again: a marked reference is suggested once one of its assets is renamed, with no warning.

## 2027-01-08, of 96635b6
**One bug found.** It loses nothing, and no wrong answer was seen. The code is the same as in the review above, so this one looked elsewhere.

### The bug: large uploads are often refused if the link to the database is slow
- **Input.** Start the built server on an empty database, with `DATABASE_URL` going through a TCP relay that carries a steady 100 Mbit/s each way. The relay passes on up to 64 KiB, after sleeping for as long as that takes at 12.5 MB/s, and drops nothing. With no other callers, upload one valid build 20 times in a row, under new labels. It has 250,000 assets with paths of about 65 bytes, a million references and 5 levels, in 166 MiB. Its shape is that of `Game` in test/large_build.py.
- **Right answer.** 201 each time. The build is within README.md's limits, which ask for no speed of link. The database is up and otherwise idle, and the uploads that are taken need under 6 s.
- **What it did.** The first got 201, but 8 of the 20 got 503, `{"error":"it can't be done now"}`, after about 4 s. The log says "the transaction was idle for too long between statements, and was rolled back". Nothing of those builds was saved, so unless the build machine tries again, levels go on being judged by the build before.
- **How far it goes.** With an `Idempotency-Key`, 7 of 8 further uploads were refused at the first try. At 100 Mbit/s, every retry was taken. A build of 60,000 assets and 240,000 references was refused 3 times in 10 at 20 Mbit/s, and never at 100. The large one was never refused at 200 Mbit/s, or with no relay.

### What else was tried
- **A failing database.** One of two servers lost about 5,400 connections at random, and its database for 10 s, while callers uploaded, deleted, asked and approved, and retried under their keys. Each write was saved just once, and all of about 88,000 totals that were read were those of the build that they named.
- **An upgrade.** Three servers started at once on a database that 56ff37e had filled. They answered as it had, and its budget and exceptions could be renamed, approved and revoked.
- **Bodies and keys.** Repeated and misspelled fields, other encodings, NUL, odd numbers, chunked and cut-off bodies, and odd forms of `expires_at`. Keys were used again with another body, by another account, and after a deletion.
- **Other kinds of size.** Up to 22 million roots, paths of 1,000 bytes that all need escapes, 3,000 builds of 500 levels, and 200,000 marks and approved exceptions. The slowest of those uploads took 10 s. Two of the largest uploads beside six large questions at a time all went through, even on one core.

### For the owner to decide
In the examples, every level totals 6,250 bytes.

1. **A dropped level's exceptions pass to any later level of its name.** vault has a budget of 1,000 and an approved exception of 6,000 with no expiry. One build drops vault, and a later one has a new level of that name. It's `within_exceptions` at once, though no lead has seen it. Should the budgets and exceptions that match no level be listed, or lapse?
2. **An older server that's left running can pass a heavy level.** README.md says to replace them all together, but nothing enforces that. crypt, with the same budget and exception, is renamed to vault, and a new crypt gets a budget of 1,000. Today's server says that crypt is `over_budget`. One built from 56ff37e, still running, says that crypt is `within_exceptions` and vault is `over_budget`. Is the warning enough?
3. **`GET /healthz` answers 200 while the database can't be reached,** so a load balancer would keep sending callers to that server. Should it check the database?

# Reviews

## 2027-01-08, of 4340f52
**No bug found.**

### What was tried
All of it ran against two copies of the built server, on one database.
- **Answers.** Totals, suggestions and holders on 700 drawn builds, and over 1,900 plans, matched a brute-force model written for this review. The builds had cycles, ties, empty assets, several roots, marks, and repeated, essential and deferred mentions.
- **Odd input.** About 50 awkward names, as levels and as paths, were uploaded, asked about, marked and renamed. Also tried: expiry dates up to the year 10000, bad queries and numbers, and strangers and wrong roles.
- **Renames.** Renames there and back, with an expiry, with paging, repeated under one key, and killed halfway through 100,000 exceptions. While renames raced each other and up to 12 writers, none of about 89,000 reads showed one half done.
- **Tokens.** In 100 revocations during writes to the other server, nothing was saved afterwards.
- **Size.** Seven shapes of 250,000 assets, with up to a million references, 500 levels or 182 MiB. The slowest upload took 16 s, and the slowest plan 3 s. Four large uploads at once, 30 plans at once, and 80 callers who hung up did no harm.

With ten clients writing flat out while 100,000 exceptions were moved again and again, 2 of about 5,800 writes got 503 and saved nothing. That isn't counted as a bug.

### For the owner to decide
Each of these is as the ticket or NOTES.md says, but could hurt a user. In the examples, every level totals 6,250 bytes.

1. **A mistaken rename can't be undone, and can let a heavy level pass.** hall has a budget of 1,000, and is `over_budget`. yard has no budget, and an approved exception of 6,000. A lead renames hall to yard by mistake, though the build has both, and then renames it back. Now hall is `within_exceptions`, on an exception that was approved for yard, and yard has none. The lead has to revoke it, and someone has to ask again. Should a rename be refused, or need confirming, while the build still has the old name?
2. **Setting the new name's budget first strands the old name's exceptions.** crypt has a budget of 1,000 and an approved exception of 6,000, and the next build calls it vault. A lead sees `no_budget`, and sets vault's to 1,000. Renaming crypt to vault now gets 409, and vault is `over_budget`. No route removes a budget, so the artists have to ask again. In the same way, two levels with budgets that swap names get 409 both ways, and each is judged by the other's budget. Budgets can be set again by hand, but the exceptions stay where they were. Should a lead be able to remove a budget?
3. **A new level that takes an old name before the rename loses its exceptions.** A build renames den to lair, and adds a new den. An exception is approved for the new den, and then a lead renames den to lair. That exception now counts for lair. Should a rename's answer list what it moved?

One gap that the owner has already settled was seen again: a marked reference is suggested once one of its assets is renamed, with no warning.

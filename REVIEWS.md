# Reviews

## 2027-01-07, of 4d3d1e5
One small bug. Otherwise I saw no wrong result, lost upload or panic.

### Bug: a failure whose reason has a NUL character is refused
- **Input:** with a trap's key, `PUT /nights/2020-06-02` with `{"counts": {}}`, and then with `{"failure": "dead bulb\u0000"}`. A controller could send that from a padded buffer.
- **Right answer:** 204, and the night leaves the results. NOTES.md says that a reason is "any text of 1 to 1,000 characters", and that a failure replaces a night's counts.
- **What it did:** 400 `{"error":"a value is invalid"}`, which names no field, and a Postgres error in the log. The failure isn't recorded, so nights.csv keeps `2020-06-02,1,0,0,0.00,0`, a night with no catch. Other control characters are accepted. A site named `a\u0000b` gets the same reply.

### For the owner to decide
README.md or NOTES.md names each of these, and I saw each happen.
1. **A removed member's key can erase a trap's past.** After the ecologist who made a key was removed, it replaced the counts for a night in 2020 with a failure. No route shows or restores the old counts. Should keys end with their maker, or replaced reports be kept?
2. **A controller with a wrong clock is believed.** Counts for 1970-01-01 were accepted and went into the results. Only that trap's key can take them out, so no member can without replacing it.
3. **A change made directly in the database leaves results that disagree.** After I deleted a report there, estimate.csv still had 15 moths, while nights.csv and species.csv, not asked for before, had 14. Restart the servers after such a change.
4. **A build from before corrections still starts, and ignores them.** On one database it gave 2 species and 4 moths, where this build gave 1 and 1. Nothing warns of that after a rollback.
5. **Two spellings of one name lose the whole night.** An upload with `Noctua pronuba` and `noctua pronuba` gets 400, which doesn't say which name. An unattended controller would be refused on each retry.
6. **One trap can make its site's species list fail.** 80 uploads of 5,000 new 200-byte names gave 507 for any range that had them all. 60 didn't, and richness and nights.csv still worked after 130.

Also, NOTES.md says that names are stored in lower case, but they're changed a little more: `Weißes Ordensband` is listed as `weisses ordensband`.

### What I tried
All of it was on the built program, with two copies sharing one database.
- 2,500 random uploads, failures and corrections, each followed by comparing nights.csv, the species, Chao1 and its log-normal interval with a model of my own.
- Malformed and repeated JSON, the edges of dates and counts, odd names in the sheets and in corrections, odd queries and cursors, and reused idempotency keys.
- Strangers, trap keys and each role on routes that aren't theirs, and removing members and owners.
- 40 callers uploading, correcting and reading at once, and a caller hanging up while others waited for the same result. An upload took 17 ms while 60 long ranges were asked for.
- Cutting the database's connections and killing a server during uploads. All 18,614 that were accepted were kept.
- A site of 73,000 reports, whose results took about a second, and were then kept.

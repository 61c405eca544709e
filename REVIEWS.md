# Reviews

## 2027-01-07, of 4d3d1e5
One small bug. Otherwise I saw no wrong result, lost upload or panic.

### Bug: a failure whose reason has a NUL character is refused
- **Input:** with a trap's key, `PUT /nights/2020-06-02` with `{"counts": {}}`, and then with `{"failure": "dead bulb\u0000"}`. A controller could send that from a padded buffer.
- **Right answer:** 204, and the night leaves the results. NOTES.md says that a reason is "any text of 1 to 1,000 characters", and that a failure replaces a night's counts.
- **What it did:** 400 `{"error":"a value is invalid"}`, which names no field, and a Postgres error in the log. The failure isn't recorded, so nights.csv keeps `2020-06-02,1,0,0,0.00,0`, a night with no catch. Other control characters are accepted. A site named `a\u0000b` gets the same reply.

### For the owner to decide
README.md or NOTES.md names each of these, and I saw each happen.
1. **A removed member's key can erase a trap's past.** After the ecologist who made a key was removed, it replaced the counts for a night in 2020 with a failure. No route shows or restores the old counts. Should keys end with their maker, or replaced reports be kept?
2. **A controller with a wrong clock is believed.** Counts for 1970-01-01 were accepted and went into the results. Only that trap's key can take them out, so no member can without replacing it.
3. **A change made directly in the database leaves results that disagree.** After I deleted a report there, estimate.csv still had 15 moths, while nights.csv and species.csv, not asked for before, had 14. Restart the servers after such a change.
4. **A build from before corrections still starts, and ignores them.** On one database it gave 2 species and 4 moths, where this build gave 1 and 1. Nothing warns of that after a rollback.
5. **Two spellings of one name lose the whole night.** An upload with `Noctua pronuba` and `noctua pronuba` gets 400, which doesn't say which name. An unattended controller would be refused on each retry.
6. **One trap can make its site's species list fail.** 80 uploads of 5,000 new 200-byte names gave 507 for any range that had them all. 60 didn't, and richness and nights.csv still worked after 130.

Also, NOTES.md says that names are stored in lower case, but they're changed a little more: `Weißes Ordensband` is listed as `weisses ordensband`.

### What I tried
All of it was on the built program, with two copies sharing one database.
- 2,500 random uploads, failures and corrections, each followed by comparing nights.csv, the species, Chao1 and its log-normal interval with a model of my own.
- Malformed and repeated JSON, the edges of dates and counts, odd names in the sheets and in corrections, odd queries and cursors, and reused idempotency keys.
- Strangers, trap keys and each role on routes that aren't theirs, and removing members and owners.
- 40 callers uploading, correcting and reading at once, and a caller hanging up while others waited for the same result. An upload took 17 ms while 60 long ranges were asked for.
- Cutting the database's connections and killing a server during uploads. All 18,614 that were accepted were kept.
- A site of 73,000 reports, whose results took about a second, and were then kept.

## 2027-01-07, a second review, of 921c4f9
No new bug. The code is as it was for the review above, and a NUL in a failure's reason is still refused.

### For the owner to decide
These are besides the six above, and I saw each happen.
1. **Set up as README.md says, a stranger can keep a member from logging in.** It says to put HTTPS in front and to set `HOSTS`, but doesn't mention `STET_BEHIND_PROXY`, without which all of a proxy's callers count as one. I sent a proxy's headers for two addresses. While one kept guessing at `root`'s password, the other got 429 for the right one. Sessions and uploads went on. With `STET_BEHIND_PROXY=https`, it logged in at once. That's the library's way of holding off callers, and its log names the setting, so I don't count it as a bug. Should README.md give the setting?
2. **An invisible character loses the whole night, and no member is told.** An upload of `Arctia caja` 40 and `\ufeffNoctua pronuba` 1 gets 400, which doesn't say which name. A controller could send that if its species list was saved with a byte-order mark. A soft hyphen, or `♀️` typed as an emoji, is refused in the same way. The list of reports shows nothing for that night, and a correction can't help. It's like the fifth gap above, but would drop every night on which that species came.
3. **Punctuation that looks the same makes another species.** One moth each of `Blair's Shoulder-knot`, the same with a curly apostrophe, and the same with a non-breaking hyphen gave 3 species and an estimate of 6.00. Corrections can join them, once someone notices. Should they be matched, as case and spacing are?
4. **A correction can match nothing, with no warning.** species.csv shows a species that's uploaded as a checklist number, `73.342`, as `'73.342`. A correction of the name as it's shown there got 201 and changed no result.

### What I tried
I used the built program and the release, and looked where the review above didn't.
- README.md's commands as they're written, and its host names behind a proxy's headers.
- Four first starts at once, an upgrade from fc16158 with both builds running, and starting with a member's or a removed owner's name.
- Restoring a backup under two running servers, which then showed no old results, and a database with another date style, time zone, client encoding and isolation level.
- Pools of 1 to 4 connections under mixed requests, a server on one core, and one that was frozen during corrections, which held up another's for 3 s.
- 300 traps uploading at once, 365 nights from one trap at once, and uploads beside a revoked key's retries.
- Uploads that were chunked, cut short, sent at 100 bytes a second, or had their key revoked partway through the body.
- Removing an admin 40 times while they added members, keys and corrections on another server. Nothing was saved after the removal was answered.
- 78,000 letters, marks and signs in species' names. Each name that was listed stayed the same when it was uploaded again.
- The interval for one species of 700 to 749 moths, where its terms underflow, and for 200,000 singletons.
- Whether time grows faster than the data, with old and new database statistics. It didn't: 292,000 reports took 5 s. With a chain of 10,000 corrections built from its far end, one took about 20 ms.

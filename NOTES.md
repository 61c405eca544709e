# Notes

## Open questions
None.

## Rules that must always hold
1. A failed night adds nothing to any estimate, to any point on the curve, to the count of nights or to nights.csv. It's never read as a night with no catch.
2. The Chao1 estimate is never below the number of species observed.
3. The curve never decreases, and its last point is the number of species observed.
4. A second upload for the same trap and night replaces the first, and is never added to it.
5. Once an upload, or the adding or removing of a correction, has been accepted, nobody is shown results from before it, for any site that it affects.
6. A trap's key uploads for its own trap, and can ask which trap that is. It learns nothing about members, and does nothing else. Only the project's members see the data.
7. Requests for results never take all of the database's connections, so uploads go on however many there are.
8. Only a later owner can remove an owner, so the newest one always remains.
9. A route that takes query parameters never answers as if one that it doesn't know weren't there.
10. Each moth in an accepted upload is counted exactly once in a range that has its night, either under one species or as excluded. So a range's results agree: the species list has `observed_species` items, its moths and those in nights.csv each add up to `individuals`, and the excluded moths in nights.csv add up to `excluded`.
11. A night's row in nights.csv is the same in every range that includes it.
12. A name has at most one correction, none leads a name back to itself, and there are at most 10,000.
13. A correction never changes a report, or whether an upload is accepted.
14. No failure report is refused for which characters its reason has.
15. Names that differ only in case, spacing, invisible characters or the apostrophes and hyphens that README.md lists are one species, whenever they were uploaded.

## Other rules

### Uploads
- An upload has counts or a failure, and one with both or neither is refused. Either kind replaces the other, and the one that arrives last is kept. No report is ever deleted, so a night that was sent by mistake is taken out by uploading a failure for it.
- A night has to be from 1900 until tomorrow in UTC.
- An upload is refused whole if it repeats a JSON key exactly, or has a name that's refused, more than 5,000 names as they're sent, or over a billion moths under names that match. That last error names the species.
- A failure's reason is any text of 1 to 1,000 characters, in a body that's JSON in UTF-8, so a control character has to be escaped. A NUL, or half of a surrogate pair, counts as one character and is listed as U+FFFD.

### Species' names
- A name is stored in lower case, which also turns `ß` into `ss`, and with single spaces. Any of Unicode's white space is a space, and other control characters and those that Unicode calls default ignorable are dropped. A report stores the names that then match as one, and keeps apart those that a correction joins.
- In an upload or a correction, a name is refused if it's left blank, has half of a surrogate pair, or is over 200 bytes as it's sent, when the error quotes its first 100. So the rare name that grows past 200 in lower case has to be corrected in the spelling that was uploaded.
- Names aren't checked against a taxonomy, so a synonym or a misspelling is another species until it's corrected.

### Corrections
- A correction with a null in it is refused.
- One that could be refused for several reasons is given the first of these: its name has one, it would make a loop, there are 10,000.

### Results
- A species with a count of 0 is stored, but wasn't observed. A trap whose whole catch is excluded still worked that night.
- In a spreadsheet, a site's or a species' name that would run as a formula or be changed as a number has a `'` before it.
- Results are those of one moment during their request. So one that was already being worked out when an upload or a correction was answered may be without it.
- Results are kept in memory, so they're worked out again after a restart, or if they were evicted to make room. A report or a correction that's changed directly in the database doesn't end them.
- With 16 connections, a server answers 10 requests for results at once, and 7 for one member. The others wait their turn, even for results that are kept, and fail with 503 or 504 after two minutes in all.
- A range gets 507 if its distinct species' names fill a request's 256 MiB, which takes over 300,000 of them. Its species list fills that sooner than its richness does.

### Queries
- A query's names are matched exactly, after percent-decoding. An unknown name is refused even with no value, but only once the caller has been let in. A `?` with no name or value after it is skipped, but `??from=` is refused as the unknown name `?from`.
- An empty `from`, `to` or `after` is as if left out. An empty `limit` is refused, and so is a range that ends before it begins.

### Sites, traps and members
- One database is one project, and each member sees all of its sites.
- The names of sites and traps are 1 to 100 characters, with no NUL. A site's is unique, and a trap's is unique at its site. They're compared exactly, so `Wytham` and `wytham` are two sites.
- A trap stays at its site. One that's moved is added again at the new site, with a new key.
- The list of traps shows no part of a key. A key's maker who has been removed is null there, even if their name is used again.
- A member's name is up to 64 bytes, and is unique whatever its case.
- A password has at least 8 characters. A common one, such as `12345678`, is refused even so.
- To change a member's role or replace a forgotten password, an admin removes the member and adds them again.
- The database records the order in which owners are added, whatever a server's clock says. Those from before it did so are in the order of the clocks that added them.

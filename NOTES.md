# Notes

## Open questions
None.

## Rules that must always hold
1. A failed night adds nothing to any estimate, to any point on the curve or to the count of nights. It's never read as a night with no catch, so it adds nothing to nights.csv either.
2. The Chao1 estimate is never below the number of species observed.
3. The curve never decreases, and its last point is the number of species observed.
4. A second upload for the same trap and night replaces the first, and is never added to it.
5. Once an upload has been accepted, nobody is shown results from before it.
6. A trap's key uploads for its own trap, and can ask which trap that is. It learns nothing about members, and does nothing else. Only the project's members see the data.
7. Requests for results never take all of the database's connections, so uploads go on however many there are.
8. Only a later owner can remove an owner, so the newest one always remains.
9. A route that takes query parameters never answers as if one that it doesn't know weren't there.
10. Each moth in an accepted upload is counted exactly once in a range that has its night, either under one species or as excluded.
11. The species list has `observed_species` items, and their moths add up to `individuals`.
12. Once adding or removing a correction has been answered, nobody is shown results from before it, for any site.
13. A name has at most one correction, none leads a name back to itself, and there are at most 10,000.
14. A correction never changes a report, or whether an upload is accepted.
15. The `individuals` in nights.csv add up to those of the richness for the same range, and so do its `excluded`.
16. A night's row in nights.csv is the same in every range that includes it.
17. No failure report is refused for which characters its reason has.
18. Names that differ only in case, spacing, invisible characters or the apostrophes and hyphens that README.md lists are one species, whenever they were uploaded.

## Other rules
- One database is one project, and each member sees all of its sites.
- A night counts once if any of the site's traps worked, with the catch of those that did. A trap that failed adds nothing, not even to `trap_nights`.
- In nights.csv, a trap that failed isn't in `traps` or `per_trap`, a date with only failures has no row, and failures get no column.
- The curve is the collector's, in date order. It isn't smoothed by rarefaction.
- Chao1 is `S + f1(f1 - 1) / (2(f2 + 1))`, with no `(n - 1) / n` factor.
- A trap has no quota and no first night. Nights that were sent by mistake are taken out of the results by uploading a failure for each.
- A failure report replaces a night's counts, and counts replace a failure. The upload that arrives last is kept, and there's no other way to delete a report.
- An upload with both counts and a failure, or neither, is refused.
- A night has to be from 1900 until tomorrow in UTC.
- Species' names are matched and stored in lower case with single spaces. Any of Unicode's white space is a space, and other control characters and those that Unicode calls default ignorable are dropped. Names aren't checked against a taxonomy, so a synonym or a misspelling is another species until it's corrected.
- The counts of an upload's names that match are added together, and stored as one. Those that a correction joins are kept apart.
- An upload is refused whole if it repeats a JSON key exactly, if a name is too long or is left blank, or if the counts of names that match add up to over a billion. A name with half of a surrogate pair isn't text, and is refused too. The error quotes a long name's first 100 bytes, or names the species that has too many.
- A correction's names are matched, stored and refused as an upload's are. So the 200 bytes are those sent, and the rare name that grows past that in lower case has to be corrected in the spelling that was uploaded.
- A correction with a null in it is in neither form, and is refused.
- A correction that could be refused for several reasons is given the first of these: its name has one, it would make a loop, there are 10,000.
- A species with a count of 0 is stored, but wasn't observed.
- An upload can have 5,000 names of 200 bytes, both counted as they're sent, and a billion moths of each species.
- A failure's reason is any text of 1 to 1,000 characters. A NUL, or half of a surrogate pair, counts as one and is listed as U+FFFD. The body still has to be JSON in UTF-8, so a control character has to be escaped.
- A trap whose whole catch is excluded still worked that night.
- If no moth was caught in the range, or all were excluded, there's no estimate: `chao1` is null, and its cells in the spreadsheet are empty.
- The interval is Chao's log-normal one. That's undefined with fewer than two singletons, and it then runs from the number observed up to Chao's bound for that case.
- A query's names are matched exactly, after percent-decoding. An empty `from`, `to` or `after` is as if left out, and an empty `limit` is refused. An unknown name is refused even with no value, but only once the caller has been let in. A `?` with no name or value after it is skipped, but `??from=` is refused as the unknown name `?from`.
- A range that ends before it begins is refused.
- Results are kept in memory, so they're worked out again after a restart, or if they were evicted to make room. A report or a correction that's changed directly in the database doesn't end them.
- Results are those of one moment during their request. So one that was already being worked out when an upload or a correction was answered may be without it.
- With 16 connections, a server answers 10 requests for results at once, and 7 for one member. The others wait their turn, even for results that are kept, and fail with 503 or 504 after two minutes in all.
- A range gets 507 if its distinct species' names fill a request's 256 MiB, which takes over 300,000 of them. Its species list fills that sooner than its richness does.
- In a spreadsheet, a site's or a species' name that would run as a formula or be changed as a number has a `'` before it.
- A trap stays at its site. One that's moved is added again at the new site, with a new key.
- A trap's key goes on working after the member who made it is removed. The list of traps says when each working key was made and by whom, and shows no part of it. A maker who has been removed is null, even if their name is used again.
- The names of sites and traps are 1 to 100 characters, with no NUL. A site's is unique, and a trap's is unique at its site. They're compared exactly, so `Wytham` and `wytham` are two sites.
- A member's name is up to 64 bytes, and is unique whatever its case. A password has at least 8 characters.
- To change a member's role or replace a forgotten password, an admin removes the member and adds them again. Only an owner can remove an admin.
- Starting the server with a new `ADMIN_NAME` adds another owner, who can remove those who were added before them. Starting it with a removed owner's name doesn't bring them back.
- The database records the order in which owners are added, whatever a server's clock says. Those from before it did so are in the order of the clocks that added them.

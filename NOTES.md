# Notes

## Open questions
- **Is there one project, or several?** SPEC.md only speaks of "project members". One database is one project, and each member sees all of its sites.
- **What if one of a site's traps fails while another works?** The night counts once, with the catch of the traps that worked. The failed trap adds nothing, not even to `trap_nights`.
- **Which accumulation curve?** The collector's curve, in date order, with a point for each night. It isn't smoothed by rarefaction.
- **Which bias-corrected Chao1?** `S + f1(f1 - 1) / (2(f2 + 1))`, with a 95% interval. Some programs multiply the second term by `(n - 1) / n`, and so give slightly less for a small catch.
- **May a key ask which trap it's for?** Rule 6 says that it does nothing but upload, yet `GET /trap` shows a key its own trap's name, id and site's id. It shows no counts, and nothing of another trap.
- **Should a trap's key end when the member who made it is removed?** It goes on working, so that traps in the field don't go silent. But someone who kept a copy can still overwrite every night of that trap, and no earlier version of a report is kept. No route says who made a key, so after a removal, replace any that they may have seen.
- **Should there be a way to remove an owner?** There's none, so an owner who leaves, or whose password is stolen, keeps their access until the database is edited by hand. Letting owners remove each other would let a thief remove the real one.
- **Should a trap have a quota, or a first night?** A key may store a megabyte or more for each night since 1900. About 70 reports full of long, invented names make its site's results fail with 507, and a controller whose clock has reset files its catch under the wrong year. Uploading a failure for those nights takes them out of the results.
- **Should a misspelled `from` or `to` be refused?** Unknown query parameters are ignored, so `?form=2026-06-01` gives the results for all nights. Only estimate.csv shows which range was used.

## Rules that must always hold
1. A failed night adds nothing to any estimate, to any point on the curve or to the count of nights. It's never read as a night with no catch.
2. The Chao1 estimate is never below the number of species observed.
3. The curve never decreases, and its last point is the number of species observed.
4. A second upload for the same trap and night replaces the first, and is never added to it.
5. Once an upload has been accepted, nobody is shown results from before it.
6. A controller's key uploads for its own trap and does nothing else, and only the project's members see the data.
7. Requests for results never take all of the database's connections, so uploads go on however many there are.

## Other rules
- A failure report replaces a night's counts, and counts replace a failure. The upload that arrives last is kept, and there's no other way to delete a report.
- An upload with both counts and a failure, or neither, is refused.
- A night has to be from 1900 until tomorrow in UTC.
- Species' names are matched and stored in lower case with single spaces. They aren't checked against a taxonomy, so a synonym or a misspelling is another species.
- An upload is refused whole if it lists a species twice, or if a name is blank or has an invisible character.
- A species with a count of 0 is stored, but wasn't observed.
- A report can have 5,000 species, with names of 200 bytes as they're sent, and a billion moths of each. A failure's reason is any text of 1 to 1,000 characters.
- If no moth was caught in the range, there's no estimate: `chao1` is null, and its cells in the spreadsheet are empty.
- The interval is Chao's log-normal one. That's undefined with fewer than two singletons, and it then runs from the number observed up to Chao's bound for that case.
- A range that ends before it begins is refused.
- Results are kept in memory, so they're worked out again after a restart, or if they were evicted to make room. A report that's changed directly in the database doesn't end them.
- With 16 connections, a server answers 10 requests for results at once, and 7 for one member. The others wait their turn, even for results that are kept, and fail with 503 or 504 after two minutes in all.
- A range gets 507 if its distinct species' names fill a request's 256 MiB, which takes over 300,000 of them.
- A trap stays at its site. One that's moved is added again at the new site, with a new key.
- A trap's key goes on working after the member who made it is removed.
- The names of sites and traps are 1 to 100 characters. A site's is unique, and a trap's is unique at its site. They're compared exactly, so `Wytham` and `wytham` are two sites.
- A member's name is up to 64 bytes, and is unique whatever its case. A password has at least 8 characters.
- To change a member's role or replace a forgotten password, an admin removes the member and adds them again. Only the owner can remove an admin, and an owner can't be removed. Starting the server with a new `ADMIN_NAME` adds another owner.

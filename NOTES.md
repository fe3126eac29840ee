# Notes

## Open questions
None.

## Rules that must always hold
1. My bill is in whole units, and its lines add up to exactly its total, fees for leaving early included. Every report gives its exact amounts or says that they're too large.
2. The cheapest cost in hindsight is never more than I was charged, and no schedule beats it.
3. A file that I marked as needing instant access never enters a class with a retrieval delay.
4. An idle file moves down once the extra rent that I've paid would have covered bringing it back. It moves sooner only when one of my rules is in force and sends it, and then as soon as it may.
5. What I was charged for a past day never changes, whatever I replay or reprice, and even when I upgrade the program. Setting or removing rules, or renaming a file, doesn't change today's charges either.
6. A file that the service accepted comes back byte for byte until I delete it, and only to me. I'm never told to wait longer than its longest delay.
7. A request that's refused changes neither a file's name nor its mark. One with a query name that its route doesn't take is always refused, and changes nothing: no file, use, charge, price, rule or date.
8. A replay that changes nothing gives exactly my bill.
9. A rename is never a use, and never changes a file's contents.
10. A download that gets 304, 412 or 416 changes nothing about the file or its bill.
11. Lack of room never keeps me from a file that the service accepted, with two limits that I accept. A server whose memory is full can send only so many files at once, and a retrieval that began today still takes its time.

## Other rules
### Requests
- Every route but `/healthz` refuses a query name or a JSON field that it doesn't take, with 400, `unknown_name`, and the first such name in `field`. Names are compared exactly, after percent-decoding. An empty piece, as in `&&`, is no name, but `=5` is refused, with no `field`.
- An unknown query name is refused after an unknown path (404), a wrong method (405) and a stranger (401), and before an unknown id, a bad value or a bad body. A bad body is refused before an unknown id.
- An empty value in a query gets 400, except for `cursor`. A date that's left out leaves that end of a bill open.
- A `PATCH` with neither `name` nor `instant` gets 400 with the `field` `instant`. In a replay's body, `classes` and `rules` may be left out, but not null.

### Files and names
- The store holds up to a million files at once. While many are being deleted, an upload may wait for them to be freed. After 20 s it gets 503, with nothing saved.
- A name is 1 to 255 bytes and needn't be unique. A file can be renamed in any class, as often as I like, until it's deleted. That's free, and the file keeps its id, prices and mark, and any retrieval ends when it would have.
- Every reply shows a file's latest name, even a report for earlier dates. The store also keeps its first name, and the last that it was given on each day, even once it's deleted.
- A file's details show the class that it's billed in today. If it has been used today, they show the first class, though it pays for the one that it began the day in.
- A file can't be marked as instant while it's in a class with a delay or on its way back from one. That gets 409 `not_ready`.

### Uses and downloads
- A use is an upload, a change to the instant mark, or a download that calls for any of the file, even one that gets 202, breaks off or finds damaged bytes. Looking at a file's details isn't one, and several on one day cost the same as one.
- A file's `ETag` stays the same for its life. A 304, 412 or 416 is sent at once, from any class.
- A `Range` counts only if `If-Range` or `If-Match` names the file's `ETag`. Otherwise the whole file is sent, as it is for a list of ranges. Dates in conditions are ignored, and a download can't be asked for with `HEAD`.
- A delayed retrieval is charged on the day that it's asked for, and the file counts as back in the first class from then. Asking again doesn't move its end.

### Lack of room
- A download whose use can't be saved for lack of room, in memory or on disk, gets the file at once, whatever its class. It isn't a use and costs nothing. Its reply has the header `Use-Saved: false`, which no other reply has. A file that has been used today has nothing more to save, so its reply never has that header.
- On a full disk, downloads and deletes use the store's reserve, so downloads are charged for as long as that lasts. Uploads, marks, renames and new rules get 507. If the disk has failed, a download whose use can't be saved is refused.
- The memory limit is the container's or the machine's, unless `STET_MEMORY` sets one. A file takes about 500 bytes, and each day on which it's used or renamed adds a row. Those stay for good, and the little that a delete frees may not show until a restart. Downloads stop being saved as uses soon after uploads get 507.

### Prices and moves
- A price list has 1 to 16 classes, each with a lower rent than the last, and with different names of 1 to 40 bytes. The first has rent and nothing else, since files are served from it. Rent is at most 1,000,000, a fee 1,000,000,000, a minimum stay 3,650 days and a delay 720 hours.
- Moving down is free, a delete pays no retrieval fee, and an empty file is charged as 1 KiB.
- The cost of bringing a file back, which the extra rent has to cover, is the retrieval fee, and the fee for leaving early that it would owe had it spent its idle days in the colder class.
- After any use, a file stays in the first class for the longest delay among the classes that it may be kept in, rounded up to days, and one day more. If none has a delay, as for an instant file, it can move down that night.

### My rules
- A rule's `idle_days` is from 0 to 3,650, its `prefix` has up to 255 bytes, and its `min_size` is up to 1,073,741,824. A prefix has to match exactly. Idle days from before the rule was set, or before the file got the prefix, count.
- A rule's class has to be in the current prices or in some file's, even a deleted one's. In a replay that has `classes`, it has to be one of those. It's checked only when the list is sent, and a rule that names a first class, or repeats another, is accepted.
- A rule is passed over for a file whose prices have no class of that name, and for an instant file if the class has a delay.
- A rule only sends a file to a colder class. The file then goes on moving by the rent that it has really paid since its last use.
- Removing a rule, or renaming a file out of its prefix, leaves the file where it is. If the file was still seeing out a minimum stay, or the days that follow a use, the rule doesn't move it afterwards.

### Reports
- Bills run through today, and a fee for leaving early is charged only on leaving. The summary puts classes of the same name on one line, even from different price lists.
- A report gets 422 `total_too_large` if an amount that it would send is over 2^63 - 1, and so does a page that such a file is on. A bill for fewer dates of the same file is still exact.
- A total has ten minutes, and gets 503 or 504 after that. Four are worked out at once, and the wait for a turn counts. Other requests are answered meanwhile. A total stops if its caller hangs up, and gets 503 as soon as the server is told to stop.
- Hindsight moves a file only at midnight, and never serves it straight from a colder class. It puts a file that's still idle in the coldest class, and may choose another for those days once it's used again.
- Hindsight and replays keep the days of use as they were, including the retries that a delay caused. Either may have a file in a class with a delay on the day that it was downloaded at once, or marked as instant.
- `waits` goes by the `actual` schedule. A mark counts in it if a replay has the file in a class with a delay that day, and a delete doesn't.
- A replay's own rules go by the name that a file had at each midnight. So to see what a rule would have done to a renamed file, replay it with the old prefix too.

### The clock
- A day is past once a change or a bill has saved a later date. The first bill of a day waits to save its date, and hindsight saves none. A bill whose date can't be saved, as when the disk has failed, is still sent, and its latest days could then change if the clock were also set back.
- If the clock is set back, the date stays at that of the latest change or bill until the clock catches up. Uses, renames and lists of rules are all given that date.
- A retrieval is timed by the clock, even while the date stands still. Setting the clock back can lengthen or reopen a recent one, but the file is still ready within its longest delay of the next download.

### Older versions
- Once any rule has been saved, even one that was later removed, a version from before rules refuses to open the store. Once any file has been renamed, so does a version from before renames.

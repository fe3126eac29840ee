# Notes

## Open questions
None.

## Rules that must always hold
1. My bill is in whole units, and its lines add up to exactly its total, fees for leaving early included. Every report gives its exact amounts or says that they're too large.
2. The cheapest cost in hindsight is never more than I was charged, and no schedule beats it.
3. A file that I marked as needing instant access never enters a class with a retrieval delay.
4. An idle file moves down once the extra rent that I've paid would have covered bringing it back. It moves sooner only when one of my rules is in force and sends it, and then as soon as it may.
5. What I was charged for a past day never changes, whatever I replay or reprice, and even when I upgrade the program. Setting or removing rules, or renaming a file, doesn't change today's charges either.
6. A file that the service accepted comes back byte for byte until I delete it, and only to me. I'm never told to wait longer than its longest delay.
7. A request that's refused changes neither a file's name nor its mark. One with a query name that its route doesn't take is always refused, and changes nothing: no file, use, charge, price, rule or date.
8. A replay that changes nothing gives exactly my bill.
9. A rename is never a use, and never changes a file's contents.
10. A download that gets 304, 412 or 416 changes nothing about the file or its bill.
11. Lack of room never keeps me from a file that the service accepted, with two limits that I accept. A server whose memory is full can send only so many files at once, and a retrieval that began today still takes its time.

## Other rules
- An unknown query name is refused after an unknown path (404), a wrong method (405) and a stranger (401), and before an unknown id, a bad value or a bad body. In a name, as in a value, `+` is a space. An empty piece, as in `&&`, is no name, but `=5` is refused, with no `field`.
- A use is an upload, a download that calls for any of the file and has room to be saved (even one that gets 202), or a change to the instant mark. Looking at a file's details or renaming it isn't one, and several on one day cost the same as one.
- A `Range` counts only if `If-Range` or `If-Match` names the file's `ETag`. Otherwise the whole file is sent, and that's a use. Dates in conditions are ignored.
- Bringing a file back costs the retrieval fee, and the fee for leaving early that it would owe had it spent its idle days in the colder class. It doesn't move down during a minimum stay.
- The first class has rent and nothing else, since files are served from it.
- A file can't be marked as instant while it's in a class with a delay or on its way back from one. That gets 409 `not_ready`.
- After any use, a file stays in the first class for the longest delay among its classes, rounded up to days, and one day more. So a retrieved file can be collected for at least a day. After that it may move down again. If none of its classes has a delay, there's no such wait.
- A delayed retrieval is charged on the day that it's asked for, and the file counts as back in the first class from then.
- Moving down is free, a delete pays no retrieval fee, and an empty file is charged as 1 KiB.
- Bills run through today, and a fee for leaving early is charged only on leaving. Hindsight may choose another class for an idle file's past days once it's used again.
- Hindsight chooses among the schedules in which a file moves at midnight, and every use brings it back to the first class. It never serves a file straight from a colder one.
- Hindsight doesn't count a minimum stay that's still running, as the bill doesn't. So it puts a file that's still idle in the coldest class.
- Hindsight and replays don't wait for retrievals. Either may have a file in a class with a delay on the day that it was downloaded at once, or marked as instant.
- A replay keeps the days of use as they were, including the retries that a delay caused.
- A mark is a use, so it counts in `waits` if a replay has the file in a class with a delay that day. A delete doesn't.
- A list of rules or a rename is dated as a use is, so while the clock is behind, it first counts at the midnight that ends the latest saved date.
- A prefix goes by the name at each midnight even in a replay with `rules` of its own. So to see what a rule would have done to a renamed file, replay it with the old prefix too.
- A rule that's removed while a file sees out a minimum stay, or the days that follow a use, doesn't move it afterwards. Nor does one whose prefix the file loses meanwhile.
- A `PATCH` with neither `name` nor `instant` gets 400 with the `field` `instant`. A bad body is refused before an unknown id.
- A rule's class is checked only when its list is sent. A rule that names a first class, or repeats another, is accepted.
- In a replay's body, `classes` and `rules` may be left out, but not null.
- On a full disk, downloads and deletes use the store's reserve, so downloads are charged for as long as that lasts. Uploads, marks, renames and new rules get 507. If the disk has failed, a download whose use can't be saved is refused.
- A file that has been used today has no more use to save, so even with no room its download has no `Use-Saved` header, and waits for a retrieval that has begun.
- A day is past once a change or a bill has saved a later date, even by a clock that's wrongly ahead. No jump needs confirming. A bill whose date can't be saved, as when the disk has failed, is still sent, and its latest days could then change if the clock were also set back.
- If the clock is set back, the date stays at that of the latest change or bill until the clock catches up. The first bill of a day waits to save its date. Hindsight and replays save nothing.
- A retrieval is timed by the clock, even while the date stands still. Setting the clock back can lengthen or reopen a recent one, but the file is still ready within its longest delay of the next download.
- A price list has 1 to 16 classes with different names, each with a lower rent than the last. Rent is at most 1,000,000, a fee 1,000,000,000, a minimum stay 3,650 days and a delay 720 hours.
- Four totals are worked out at once. Any more wait their turn, which counts toward their ten minutes. A total stops if its caller hangs up, and gets 503 as soon as the server is told to stop.
- The summary puts classes of the same name on one line, even from different price lists.
- Once any rule has been saved, even one that was later removed, a version from before rules refuses to open the store. Once any file has been renamed, so does a version from before renames.
- The store keeps a file's first name, and the last that it was given on each day, even once it's deleted. Only the latest is ever shown.
- A name is 1 to 255 bytes and needn't be unique. The store holds up to a million files at once.

# Reviews

## 2027-01-09, at 185fa11
One bug, which needs prices near their limits. I found no lost file and no wrong amount.

### Bug: one file's charges over 2^63 - 1 panic every bill that includes the file
**Input.** In a new store, with `ALLOW_SKIP=true`:
1. `PUT /prices` with `{"classes": [{"name": "hot", "rent_per_kib_day": 1000000}, {"name": "cold", "rent_per_kib_day": 999999, "retrieval_per_kib": 1000000000, "min_days": 3650}]}`.
2. `PUT /rules` with `{"rules": [{"class": "cold", "idle_days": 0}]}`.
3. Upload a file of 1 GiB.
4. 1,892 times, skip a day and use the file. I marked and unmarked it in turn.

**Right answer.** `GET /bill` gets 422 `total_too_large`, since README.md says that "a total over 2^63 - 1 gets 422", and every value here is within the limits. `GET /bill?through=` the day of the upload still gets 200, since that total is small and a past day's charges never change (rule 5).

**What it did.** After 1,891 days, `/bill` gets 200. From the next day on it gets 500, and the log has a panic, `Overflow`. So do `/bill/files`, `/bill/files/ID` and `/hindsight`, and the bill for just the first day. After the file is deleted, even the bill for a later day, on which it owes nothing, gets 500. So the store never sends a total bill again.

A store at the standard prices gets the same 500 from `POST /replay` with those `classes` and `rules`. With two such files, that replay gets 422 after 1,000 days, as it should, and 500 after 1,892.

### For the owner to decide
These follow README.md and NOTES.md, or come from the server library, but could hurt. Amounts are for a small file at the standard prices.
- **Should a replay's own rules go by a file's latest name?** This is the open question in NOTES.md. Upload `tmp/a`, skip 50 days and rename it to `logs/a`. A replay of cold 7 with the prefix `logs/` lists it as `logs/a` but shows no saving: 920, against 332 with the prefix `tmp/`. So after tidying your folders, you can't try a rule on the new ones.
- **Should a mistaken rename be cheaper to undo?** With archive 30 for `logs/`, rename a file that has been idle for 35 days into `logs/`, and back the next day. A download then waits 12 hours, and its bill is 3,900, against 740.
- **Should a retrieved file stay until it's collected?** With archive 0, ask for an archived file every third day. Each request gets 202 and adds 3,220, and the file is never sent.
- **Should a download that fails be charged?** One that gets 503 because the stored bytes are damaged, or 412 for its `If-Match`, still takes the file out of cool for 600.
- **Should a wrong clock need confirming?** You've said no. One bill that was read ten years ahead took a file from 3,240 to 6,928, which stayed once the clock was put right.
- **Should a journal that was cut short stop the server after a kill too?** I uploaded 50 files, killed the server and cut `state.1` in half, as a bad copy might. It started with 22 files, and logged only that about 200 bytes were incomplete. After a clean stop, it refuses to start.
- **Should a bad `cursor` be refused?** `cursor=null`, or a file's id, gets the first page with 200. A script that sends `null` after the last page would go round forever.
- **Should README.md warn about `+`?** `POST /files?name=C++.pdf` stores the name with two spaces. It warns only about `&`, though NOTES.md has this.

### What I tried, and found right
- 400 random stores, of 150 steps each, against my own day-by-day model and a search of every schedule. They mixed prices, rules, renames, marks, downloads, deletes and kills, and I compared bills for any dates, pages, hindsight, replays and `waits`.
- 32 callers at once through six kills: none of 1,798 files was lost, and none of 2,758 past bills changed.
- Odd names, queries, dates, JSON and headers, wrong tokens, repeats with an idempotency key, uploads that were slow, cut short or too large, and a rename and a delete during a download.
- Stored bytes that were cut short, changed, removed or replaced by a link, and a second server on the same folder. No wrong bytes were sent.
- 200 files that were each downloaded on 3,650 days, 2,000 files under 3,650 lists of rules, a million skipped days, and 117,000 files at the memory limit. Each report that I timed took under a second. I didn't try a million files.
- In a scene, since I couldn't move the built server's clock: a rename during a retrieval, a clock that was ten years ahead, and a full disk.

### What's called proved
In a copy, I made six slips at once, and `stet prove` still passed: a rule was given the wrong size and first name for a file, every minimum stay was 0, a skipped day was 23 hours, a reply swapped `actual` and `cheapest`, a rename also unmarked the file, and the route marked an archived file as instant. So those parts rest on the tests, as README.md now says. It also said that a used file always stays in the first class for a day longer than any delay. That holds only if it may be in a class with a delay: under cool 0, an instant file moves that night.

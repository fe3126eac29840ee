# Reviews

## 2027-01-09, at 185fa11
One bug, which needs prices near their limits. I found no lost file and no wrong amount.

### Bug: one file's charges over 2^63 - 1 panic every bill that includes the file
**Input.** In a new store, with `ALLOW_SKIP=true`:
1. `PUT /prices` with `{"classes": [{"name": "hot", "rent_per_kib_day": 1000000}, {"name": "cold", "rent_per_kib_day": 999999, "retrieval_per_kib": 1000000000, "min_days": 3650}]}`.
2. `PUT /rules` with `{"rules": [{"class": "cold", "idle_days": 0}]}`.
3. Upload a file of 1 GiB.
4. 1,892 times, skip a day and use the file. I marked and unmarked it in turn.

**Right answer.** `GET /bill` gets 422 `total_too_large`, since README.md says that "a total over 2^63 - 1 gets 422", and every value here is within the limits. `GET /bill?through=` the day of the upload still gets 200, since that total is small and a past day's charges never change (rule 5).

**What it did.** After 1,891 days, `/bill` gets 200. From the next day on it gets 500, and the log has a panic, `Overflow`. So do `/bill/files`, `/bill/files/ID` and `/hindsight`, and the bill for just the first day. After the file is deleted, even the bill for a later day, on which it owes nothing, gets 500. So the store never sends a total bill again.

A store at the standard prices gets the same 500 from `POST /replay` with those `classes` and `rules`. With two such files, that replay gets 422 after 1,000 days, as it should, and 500 after 1,892.

### For the owner to decide
These follow README.md and NOTES.md, or come from the server library, but could hurt. Amounts are for a small file at the standard prices.
- **Should a replay's own rules go by a file's latest name?** This is the open question in NOTES.md. Upload `tmp/a`, skip 50 days and rename it to `logs/a`. A replay of cold 7 with the prefix `logs/` lists it as `logs/a` but shows no saving: 920, against 332 with the prefix `tmp/`. So after tidying your folders, you can't try a rule on the new ones.
- **Should a mistaken rename be cheaper to undo?** With archive 30 for `logs/`, rename a file that has been idle for 35 days into `logs/`, and back the next day. A download then waits 12 hours, and its bill is 3,900, against 740.
- **Should a retrieved file stay until it's collected?** With archive 0, ask for an archived file every third day. Each request gets 202 and adds 3,220, and the file is never sent.
- **Should a download that fails be charged?** One that gets 503 because the stored bytes are damaged, or 412 for its `If-Match`, still takes the file out of cool for 600.
- **Should a wrong clock need confirming?** You've said no. One bill that was read ten years ahead took a file from 3,240 to 6,928, which stayed once the clock was put right.
- **Should a journal that was cut short stop the server after a kill too?** I uploaded 50 files, killed the server and cut `state.1` in half, as a bad copy might. It started with 22 files, and logged only that about 200 bytes were incomplete. After a clean stop, it refuses to start.
- **Should a bad `cursor` be refused?** `cursor=null`, or a file's id, gets the first page with 200. A script that sends `null` after the last page would go round forever.
- **Should README.md warn about `+`?** `POST /files?name=C++.pdf` stores the name with two spaces. It warns only about `&`, though NOTES.md has this.

### What I tried, and found right
- 400 random stores, of 150 steps each, against my own day-by-day model and a search of every schedule. They mixed prices, rules, renames, marks, downloads, deletes and kills, and I compared bills for any dates, pages, hindsight, replays and `waits`.
- 32 callers at once through six kills: none of 1,798 files was lost, and none of 2,758 past bills changed.
- Odd names, queries, dates, JSON and headers, wrong tokens, repeats with an idempotency key, uploads that were slow, cut short or too large, and a rename and a delete during a download.
- Stored bytes that were cut short, changed, removed or replaced by a link, and a second server on the same folder. No wrong bytes were sent.
- 200 files that were each downloaded on 3,650 days, 2,000 files under 3,650 lists of rules, a million skipped days, and 117,000 files at the memory limit. Each report that I timed took under a second. I didn't try a million files.
- In a scene, since I couldn't move the built server's clock: a rename during a retrieval, a clock that was ten years ahead, and a full disk.

### What's called proved
In a copy, I made six slips at once, and `stet prove` still passed: a rule was given the wrong size and first name for a file, every minimum stay was 0, a skipped day was 23 hours, a reply swapped `actual` and `cheapest`, a rename also unmarked the file, and the route marked an archived file as instant. So those parts rest on the tests, as README.md now says. It also said that a used file always stays in the first class for a day longer than any delay. That holds only if it may be in a class with a delay: under cool 0, an instant file moves that night.

## 2027-01-09, at 10a0a17
A second review of the same code, which looks where the first didn't. One small bug, which loses nothing. The bug above is still open. I found no lost file and no wrong amount.

### Bug: uploads get 500 while many files are being deleted
**Input.** In a new store, on four cores:
1. Upload 100,000 files that each hold `hello`.
2. Delete them all, from 16 callers at once. That takes about 10 s.
3. Meanwhile, send `POST /files?name=a` with `hello`, again and again, from one more caller.

**Right answer.** 201, since the upload is valid and the store has room. The server library may hold an upload back while deleted files are freed, and give it 503 after 20 s (`stet doc attachments.receive`). I wouldn't have counted that, but this is neither.

**What it did.** In each of four runs, two or three uploads in a row waited 3 to 5 s and then got 500 `unsure`: "this needs more CPU time than a request's limit of 250 ms: it may have been done, so check before you try again". None of those was saved. Only the upload that outlasted the deletes got 201. It also happened when 64 callers deleted 400,000 files of a million, but not with 4 callers, or with 20,000 files. With 64 callers and 200,000 files, an upload waited 16 s and got 201.

### For the owner to decide
These follow NOTES.md, or come from the server library, but could hurt. Amounts are for a small file at the standard prices.
- **Should a file still be sent when memory is full?** Each day's download saves a row, which is kept in memory for good. With `STET_MEMORY=128M`, the store accepted 168,822 files, and the next day 142,324 of their downloads got 507. With just 5,000 files that were downloaded daily, the 507s began on day 518. A restart made some room. NOTES.md says this only of a full disk, and README.md doesn't mention the memory limit.
- **Should README.md also warn about a clock that's behind?** An upload is then dated too early, and pays for days before it existed. If a new store's clock says 1970, as it can after a boot, a file uploaded then is in archive and owes 23,848 once the clock is put right. In a store whose last change or bill was 200 days ago, it's in cold and owes 2,024. The right amount is 20.
- **Should `curl -C -` be able to resume a download?** Downloads say `accept-ranges: bytes`, but a `Range` without `If-Range` gets the whole file. So curl stops with "Cannot resume".
- **Should a download that gets 304 be charged?** With a matching `If-None-Match`, nothing is sent, but the file still leaves cool for 600. So a script that checks for changes keeps every file warm.
- **Should `/healthz` fail when nothing can be saved?** It gave 200 while downloads got 507 for memory, and while uploads got 503 because the data folder had been replaced.
- **Should an empty date be refused?** `GET /bill?from=&through=`, as from a script's unset variables, gets the bill for all time with 200.

### What I tried, and found right
- A million files: the next upload gets 507, a restart takes 3 s and a total under 1 s, the pages add up to the total, and 64 replays at once with an unknown class held up no other request.
- 120 random stores, each taken through three earlier versions and this one, with stops and kills. No bill, hindsight or detail changed. Older versions refuse a store with rules or renames, as NOTES.md says, and leave it unharmed.
- The built server under a moved clock, in 60 random stores, with midnights, kills, and in half of them jumps of up to 400 days either way. None of 778 past bills changed, no instant file waited, and one `Retry-After` was enough. While the clock was right, no file was sent early.
- Writes, syncs, opens, reads and removals that failed at random under eight callers, and then a kill. No accepted file, name or mark was lost, and no deleted file came back.
- A data folder or journal that was replaced while in use, an older journal over a newer one, no journal, and a `blobs` folder that was missing or linked. No stored bytes were removed.
- Six 1 GiB uploads at once, chunked uploads at the limit and a byte over it, one-byte chunks, and resumed downloads of damaged bytes.
- An idempotency key that was reused for other bytes, another name or another file, repeated query names, and encoded, partial and multipart uploads. Each is refused.
- 200 files that a rule sent down, and a download brought back, on each of 3,650 days. A page then holds just one file, and the pages still add up.

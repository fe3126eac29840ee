# coldbill

An HTTP file store for attachments that are rarely reopened. It keeps them in simulated storage classes, moves idle ones down, sooner if its owner's rules say so, and gives its owner an itemized bill, the cheapest schedule possible in hindsight, and a replay of the same history under other prices or rules.

## Try it

    stet build
    OWNER_TOKEN=[REDACTED] ALLOW_SKIP=true DATA=tmp/trial tmp/main

In another terminal, store a file, let 50 days go by, and download it:

    api() { curl -s -H 'Authorization: Bearer [REDACTED]' "127.0.0.1:8080$@"; echo; }
    id=$(api '/files?name=hello.txt' --data-binary hello -H 'Content-Type: text/plain' | cut -d'"' -f4)
    api /skip --json '{"days": 50}'
    api /files/$id              # "class":"cool"
    api /files/$id/contents     # hello
    api /bill/files/$id         # 1520: rent 820 and 100, leaving early 200, retrieval 400
    api /hindsight              # the cheapest was 920, by moving to cool at once
    api /replay --json '{"classes": [{"name": "flat", "rent_per_kib_day": 15}]}'    # 765
    api /replay --json '{"rules": [{"class": "cold", "idle_days": 7}]}'             # 1720

`OWNER_TOKEN` is required. `HOST`, `PORT` and `DATA` default to 127.0.0.1, 8080 and data/. Leave `ALLOW_SKIP` off for real data, since skipped days can't be taken back.

## Routes
All but `GET /healthz` need the owner's token. Lists take `limit` (up to 200) and `cursor`, which is the last page's `next`.

| Route | What it does |
|-|-|
| `POST /files?name=NAME` | Stores the body, of up to 1 GiB. Add `&instant=true` if it needs instant access |
| `GET /files`, `GET /files/ID` | Shows files and their classes |
| `GET /files/ID/contents` | Downloads it. From a class with a delay, it answers 202 and `Retry-After` until the file is ready |
| `PATCH /files/ID` | Renames it, with `{"name": "logs/march.txt"}`, marks or unmarks it, with `{"instant": true}` or `false`, or does both. If either is refused, neither is done |
| `DELETE /files/ID` | Deletes its contents. Its last name and its charges stay on the bill |
| `GET /prices`, `PUT /prices` | Shows or sets the prices for new uploads. A file keeps those that it was uploaded under |
| `GET /rules`, `PUT /rules` | Shows or replaces the rules that send files down early, stored ones included |
| `GET /bill` | The bill so far, by class and kind of charge. `from` and `through` limit it to some dates. Leave one out to leave that end open, since an empty one gets 400 |
| `GET /hindsight` | The `actual` bill beside the `cheapest`. `waits` counts the days of use that a file began in a class with a delay, on the `actual` schedule |
| `POST /replay` | The same, had the body's `classes` applied to every file, and its `rules` alone always been in force. Leave either out to keep the real ones. It saves nothing |
| `POST /skip` | Skips `{"days": N}`, if `ALLOW_SKIP` is set |

Add `/files` or `/files/ID` to `/bill`, `/hindsight` or `/replay` for each file's dated charges. Its lines of rent are its schedule.

While many files are being deleted, an upload may wait for them to be freed. After 20 s it gets 503, with nothing saved.

A report gets 422 `total_too_large` if an amount that it would send is over 2^63 - 1, and so does a page. Every other report is exact, including a bill for fewer dates of the same file.

The totals of `/bill`, `/hindsight` and `/replay` read every file, so each has ten minutes, and gets 503 or 504 after that. Meanwhile other requests are answered, and the server can be stopped.

Every route but `/healthz` refuses a query name that it doesn't take, as it does an unknown JSON field: 400, `unknown_name`, and the first such name in `field`. Names are compared exactly, after percent-decoding. Write an `&` in a file's name as `%26`.

## How files are charged
Prices are whole units, for each KiB that a file has started. A new store has these:

| `name` | `rent_per_kib_day` | `retrieval_per_kib` | `retrieval_per_file` | `min_days` | `delay_hours` |
|-|-|-|-|-|-|
| hot | 20 | 0 | 0 | 0 | 0 |
| cool | 10 | 300 | 100 | 30 | 0 |
| cold | 4 | 900 | 300 | 90 | 0 |
| archive | 1 | 2000 | 1000 | 180 | 12 |

- A file arrives in the first class, and each use brings it back there, for the retrieval fee of the class that it was in.
- It pays rent for every UTC day on which it exists, in the class that it begins the day in.
- If it leaves a class before `min_days`, even by being deleted, it pays the rent for the days that are left.
- At midnight, it moves to the coldest class for which the extra rent paid since its last use covers that class's retrieval fee, and the fee for leaving early had it spent those days there, or that one of your rules makes due. It first sees out any minimum stay, and the time that a delayed retrieval needs.

## Downloads
- A file's `ETag` stays the same for its life.
- A download whose conditions or range call for 304, 412 or 416 gets that answer at once, from any class. It isn't a use, and starts no retrieval, so checking your copies with `If-None-Match` is free.
- One that sends part of the file is a use, as is one that breaks off or finds damaged bytes.
- One whose use can't be saved for lack of room, in memory or on disk, gets the file at once, whatever its class. It isn't a use and costs nothing. Its reply has the header `Use-Saved: false`, which no other reply has. If the disk has failed, it's refused instead.

## Memory
The files' bytes are on disk, but everything else that's saved is kept in memory too. Each file takes about 500 bytes, and each day on which it's used or renamed adds a row. Those rows stay for good, as does the file's own, since its bills are worked out from them. So deleting files frees only a little, and that may not show until a restart.

At three quarters of the limit, uploads and other changes that add data get 507, and soon after, downloads stop being saved as uses. The limit is the container's or the machine's memory, unless you set one. To raise it, restart with a larger `STET_MEMORY`, as in `STET_MEMORY=2G`. 128M holds about 180,000 files.

A download needs some memory while it runs, so a full server can send only so many at once: about 30 with 128M, and fewer with less. Beyond that, some get 503 or 500, and work if you ask again with fewer.

## Rules
A store starts with none. `PUT /rules` takes up to 20, whose order doesn't matter:

    {"rules": [{"class": "cold", "idle_days": 7, "prefix": "logs/", "min_size": 0}]}

| Field | What it is |
|-|-|
| `class` | Required. A class of the current prices, or of some file's, even a deleted one. In a replay that has `classes`, one of those |
| `idle_days` | Required, from 0 to 3,650. With 7, a file that's used on day 0 pays that class's rent from day 8. Idle days from before the rule was set count |
| `prefix` | Up to 255 bytes, which a file's name at that midnight must begin with exactly. Empty by default |
| `min_size` | The bytes that a file must have, from 0, the default, to 1,073,741,824 |

- Each midnight goes by the last list that was set before it, so new rules first change tomorrow's charges.
- A rule is passed over for a file whose prices have no class of that name, and for an instant file if the class has a delay.
- A rule only sends a file to a colder class, and removing one leaves files where they are. After its move, the file goes on moving by the rent that it has really paid since its last use.

## Renaming
    api /files/$id -X PATCH --json '{"name": "logs/march.txt"}'

- A name is 1 to 255 bytes and needn't be unique. You can rename a file in any class, as often as you like, until it's deleted.
- Renaming is free, and isn't a use. The file keeps its id, contents, prices, mark and `last_used`, and a retrieval ends when it would have.
- Details, lists and downloads show the new name at once, as do bills, hindsight and replays for any dates.
- A rule's `prefix` goes by the name that the file has at each midnight, in a replay too. So a rename first changes tomorrow's charges. Renaming a file into a prefix can send it down that night, since its idle days count, and renaming it out of one leaves it where it is.

## Warnings
- **Rules can cost more.** "Never sooner" and "never more than twice the cost" hold from each use only until a rule moves the file. With archive after 7 days, a small file that's downloaded on day 9 costs 3,340, against 200 with no rules, and takes 12 hours to come back. Try a list with `POST /replay` first, and look at `waits` too.
- **The service trusts the machine's clock.** Days that are billed or saved while it's wrongly ahead stay charged, even once it's put right. One bill that's read ten years ahead charges all ten years, and nothing more until they've passed.
- **Marking or unmarking a file is a use.** It pays the fees for leaving its class, as a download does, and starts the file again in the first class.
- **Hindsight overstates the saving on young files,** because it leaves out minimum stays that are still running. After three days it shows 22 against a bill of 60 for a small file, but deleting the file then would make it 60 against 60.

## What's proved
The proofs start from what's saved: each file's uses, marks and names, and your rules. They cover the requests that don't panic, and rely on the store and the server library working as documented. Three things that most of them depend on are only tested:
- working out today's date from the clock
- working out a file's rent, fees and minimum stays from the price list, and giving the rules its real size and its name at upload
- that a route hands the proved code the right file and just what you asked for, and puts each amount in the right field of its reply

**Charges**
- A bill's lines add up to exactly its total, for a file and for the summary. A file's total is the exact cost of its schedule, fees included. Splitting a period in two neither loses a unit nor adds one.
- A file's bill, or a total, is refused as too large just when it comes to more than 2^63 - 1. That no sum overflows on the way there, and that a page is refused only for a file that's on it, are only tested.
- Each line has the dates and the class that the schedule gives it, and the summary counts it under that class and kind of charge. A file pays rent once for each day of its life, and nothing for any other day.
- The hindsight cost never exceeds the actual cost, for a file or in total, under any prices and rules.
- Hindsight finds the cheapest schedule that begins in the first class, comes back there at each use, and respects the instant mark. That schedule is charged as a real one is, but doesn't wait for retrievals, so the service couldn't always have followed it.
- Once the store has saved a later date, a day's charges never change, whatever time passes and whatever a route saves. That a bill saves its date, and that an upgrade keeps past charges, are only tested. NOTES.md says what happens if the date can't be saved.
- Setting rules or renaming a file changes no charge for that day or an earlier one.
- A replay that keeps your real rules and a file's own prices has exactly the lines of that file's bill.

**Classes**
- Each day, a file is billed in the class that "How files are charged" and "Rules" give, going by the rules and the name that it had at each midnight. So it sees out any minimum stay, and goes to the coldest class that's due. It moves before the extra rent covers a return only when a rule sends it, and then as soon as it may.
- A file that's left alone pays only rent. From each use until a rule moves it early, it never costs more than twice as much as staying in the first class would.
- If a file may be kept in a class with a delay, then after each use it stays in the first class for at least that delay and one day more, whatever the rules. Other files, such as instant ones, can move down that same night.
- From the day after a file is marked as instant through the day that it's unmarked, no bill, hindsight or replay has it in a class with a delay. The check on a new mark refuses a file that's in such a class, or on its way back. That `PATCH` makes this check is only tested.
- A retrieval is set to take its class's delay, and asking again doesn't move its end. Even if the clock was wrong before, a file is ready once its longest delay has gone by since you asked for it.
- A file's details show the class that it's billed in today. If it has been used today, they show the first class, though it pays for the one that it began the day in.
- A file's `waits` is the number of its days of use that begin in a class with a delay. A total's is the sum of its files'.

**Renaming**
- Saving a new name changes no file's contents, uses, mark, prices or retrieval. If a mark is refused, a name that came with it isn't saved.

**Every route**
- Every route but `GET /healthz` needs a signed-in caller.
- No route changes a file's prices, its earlier uses or names, or an earlier day's rules. None renames a deleted file.
- No route replaces a file's contents, or drops them without recording the file as deleted.
- A new file gets the current prices and its real size, and an instant file is never given a time to wait for.
- A file's details have its own id, latest name, size, checksum, mark and dates. Its entry in a bill, hindsight or a replay has its id, latest name and size.

## What's checked at run time
- The limits on what a route may save are checked again on each change.
- A file isn't billed if its saved uses leave out a day or repeat one.
- Arithmetic is checked for overflow.

## What's only tested
- That each download, delete, mark, rename and list of rules is saved, including a mark given at upload, that a mark is accepted or refused when it should be, what a class's prices come to for a file's size, and that a file isn't sent before it has arrived, unless there's no room to save its use. These are compared with a day-by-day model, directly and through the server, and hindsight with a search of every schedule.
- That a download is a use just when its conditions and range call for bytes, and that one which gets 304, 412 or 416 saves nothing.
- That with no room in memory or on disk, a download gets its file, says that its use wasn't saved, and costs nothing.
- That a list of rules is accepted or refused when it should be, and that `GET /rules` shows the latest.
- That a bad name is refused, that a `PATCH` with only a name does nothing else, that details and downloads are given the new name, and that a name and a mark are saved together or not at all through crashes, a full disk and requests at the same time.
- That each route goes by the saved rules unless a replay has its own, that it reports on the files, dates and prices that were asked for, that it puts each amount in the right field, and that a total goes through every file.
- That each route refuses every query name but its own, and an empty value for any but `cursor`, and then saves nothing.
- That an upgrade keeps past charges. test/old_stores has a store from before there were rules, one with rules and one with renames too, each with 20 files under four price lists, and the bills that were sent for them. Every version has to open them and send the same bills. A change that affects none of those files would get by.
- That a billed day stays closed when the clock is set back, or a download, a rename or a list of rules is being saved at midnight.
- That a download works after one `Retry-After`, however the clock was moved before it.
- That only the owner's token signs in, and that a stranger's replies don't depend on what's stored.
- That files come back byte for byte through crashes, power losses, retries and requests at the same time, and can be downloaded and deleted on a full disk.
- That while 100,000 files are being deleted, uploads and the other routes get their usual answers. slow/full_size.sh, which the gate doesn't run, tries 600,000, and fills 128M of memory.
- That a total that's held up is still sent, and that totals hold up neither other requests nor a stop.
- The built server, with a 1 GiB file and a thousand small ones. In a trial with a million files, 16 classes and 7 million downloads, each total took about 9 s, or 45 to 72 s on one busy core, and the server used about 1 GB. Rules add to that, since a total reads each list that was in force during each file's life. With 100,000 files, a total took 0.5 s with no rules, 1.7 s with 20, and 19 s after two years of a different 20 each day. With a million, replaying 20 rules took 10 s, and looking for a class that isn't in the current prices took 1 s. With 100,000 files that had each been renamed twice, a total took 0.6 s, and a file that had been renamed on 10,000 days took 0.01 s to rename or to bill.

# coldbill

coldbill is an HTTP file store for attachments that are rarely reopened. It keeps them in simulated storage classes, and moves idle files to cheaper ones. It gives you an itemized bill, the cheapest schedule that was possible in hindsight, and a replay of the same history under other prices or rules.

## Try it
Build the server and start it:

    stet build
    OWNER_TOKEN=[REDACTED] ALLOW_SKIP=true DATA=tmp/trial tmp/main

In another terminal, store a file, let 50 days go by, and download it:

    api() { curl -s -H 'Authorization: Bearer [REDACTED]' "127.0.0.1:8080$@"; echo; }
    id=$(api '/files?name=hello.txt' --data-binary hello -H 'Content-Type: text/plain' | cut -d'"' -f4)
    api /skip --json '{"days": 50}'
    api /files/$id              # "class":"cool"
    api /files/$id/contents     # hello
    api /bill/files/$id         # "total":1520

The file paid 820 for 41 days in hot and 100 for 10 days in cool. The download then cost 200 for leaving cool early, and 400 for the retrieval. Now see what else it could have cost:

    api /hindsight              # the cheapest was 920, by moving to cool at once
    api /replay --json '{"classes": [{"name": "flat", "rent_per_kib_day": 15}]}'    # 765
    api /replay --json '{"rules": [{"class": "cold", "idle_days": 7}]}'             # 1720

`OWNER_TOKEN` is required. `HOST`, `PORT` and `DATA` default to 127.0.0.1, 8080 and data/. Leave `ALLOW_SKIP` off for real data, since skipped days can't be taken back.

## Routes
Every route but `GET /healthz` needs the owner's token. [NOTES.md](NOTES.md) has the finer rules and the limits.

| Route | What it does |
|-|-|
| `POST /files?name=NAME` | Stores the body, of up to 1 GiB. Add `&instant=true` if the file must never wait for a retrieval. |
| `GET /files`, `GET /files/ID` | Shows files and their classes. |
| `GET /files/ID/contents` | Downloads a file. From a class with a delay, it answers 202 and `Retry-After` until the file is ready. |
| `PATCH /files/ID` | Renames a file with `{"name": "logs/a"}`, marks or unmarks it with `{"instant": true}` or `false`, or does both. |
| `DELETE /files/ID` | Deletes its contents. Its last name and its charges stay on the bill. |
| `GET /prices`, `PUT /prices` | Shows or sets the prices for new uploads. A file keeps those that it was uploaded under. |
| `GET /rules`, `PUT /rules` | Shows or replaces your rules, which apply to stored files too. |
| `GET /bill` | Adds up the charges by class and kind. `from` and `through` limit it to some dates, as in `?from=2027-03-01`. |
| `GET /hindsight` | Shows the `actual` bill beside the `cheapest`. `waits` counts the days of use that a file began in a class with a delay. |
| `POST /replay` | Shows the same, had the body's `classes` applied to every file, and only its `rules` always been in force. Leave either out to keep the real ones. It saves nothing. |
| `POST /skip` | Skips `{"days": N}`, if `ALLOW_SKIP` is set. |

Add `/files` or `/files/ID` to `/bill`, `/hindsight` or `/replay` for each file's dated charges. Lists come in pages, and take a `limit` from 1 to 200 and a `cursor`, which is the last page's `next`.

## How files are charged
Prices are whole units, for each KiB that a file has started. A new store has these `classes`:

| `name` | `rent_per_kib_day` | `retrieval_per_kib` | `retrieval_per_file` | `min_days` | `delay_hours` |
|-|-|-|-|-|-|
| hot | 20 | 0 | 0 | 0 | 0 |
| cool | 10 | 300 | 100 | 30 | 0 |
| cold | 4 | 900 | 300 | 90 | 0 |
| archive | 1 | 2000 | 1000 | 180 | 12 |

A file arrives in the first class, and pays rent for every UTC day on which it exists, in the class that it begins the day in. Each use, such as a download, brings it back to the first class for the retrieval fee of the one that it was in. If it leaves a class before `min_days`, even by being deleted, it pays the rent for the days that are left.

A colder class is due once the extra rent paid since the file's last use would cover bringing it back from there, or once one of your rules says so. At midnight, the file moves to the coldest class that's due. It first sees out any minimum stay, and the time that a delayed retrieval needs.

## Rules
A rule sends files down sooner. A store starts with none, and you can set up to 20, in any order:

    api /rules -X PUT --json '{"rules": [{"class": "cold", "idle_days": 7, "prefix": "logs/", "min_size": 0}]}'

With this rule, a file whose name begins with `logs/` and that's used on day 0 pays cold's rent from day 8. `prefix` and `min_size`, which is in bytes, may be left out. Each midnight goes by the rules and the names as they are then, so new rules and renames first change tomorrow's charges.

## Warnings
- **Rules can cost more.** "Never sooner" and "never more than twice the cost" hold from each use only until a rule moves the file. With archive after 7 days, a small file that's downloaded on day 9 costs 3,340, against 200 with no rules, and takes 12 hours to come back. Try a list with `POST /replay` first, and look at `waits` too.
- **Collect a retrieved file within a day of its arrival.** After that it may move down again, and then costs another retrieval.
- **Marking or unmarking a file is a use.** It pays the fees for leaving its class, as a download does, and starts the file again in the first class.
- **Hindsight overstates the saving on young files,** because it leaves out minimum stays that are still running. After three days it shows 22 against a bill of 60 for a small file, but deleting the file then would make it 60 against 60.
- **The service trusts the machine's clock.** Days that are billed or saved while it's wrongly ahead stay charged, even once it's put right. One bill that's read ten years ahead charges all ten years, and nothing more until they've passed. A clock that's behind dates an upload too early, so the file pays for days before it existed.
- **A `+` in a query is a space.** Write one in a file's name as `%2B`, and write an `&` as `%26`.
- **A bad cursor gets the first page.** Stop when `next` is null, or your script will go round forever.
- **`curl -C -` can't resume a download** unless it also sends `If-Range` with the file's `ETag`.
- **Memory can fill up.** All but the files' bytes is kept in memory, and deleting files frees little of it. 128M holds about 180,000 files. At three quarters of the limit, uploads and other changes that add data get 507. To raise the limit, restart with a setting such as `STET_MEMORY=2G`.
- **A server whose memory is full can send only so many files at once.** That's about 30 with 128M, and fewer with less. Beyond that, some downloads get 503 or 500, and work if you ask again with fewer.

## What's proved
`stet prove` proves the statements below. They start from what's saved, which is each file's uses, marks and names, and your rules. They cover the requests that don't panic, and rely on the store and the server library working as documented.

About your bill:
- Its lines add up to exactly its total, and a file pays rent once for each day of its life.
- Once the store has saved a later date, a day's charges never change. Setting rules or renaming a file doesn't change that day's charges either.
- The hindsight cost never exceeds the actual cost, under any prices and rules.
- Hindsight finds the cheapest schedule that begins in the first class, comes back there at each use, and respects the instant mark. It doesn't wait for retrievals, so the service couldn't always have followed it.
- A replay that keeps your rules and a file's own prices has exactly the lines of that file's bill.

About a file's class:
- Each day, a file is billed in the class that this page describes. It moves early only when a rule sends it, and then as soon as it may.
- From each use until a rule moves it early, a file never costs more than twice as much as staying in the first class would.
- From the day after a file is marked as instant through the day that it's unmarked, no bill, hindsight or replay has it in a class with a delay.
- A file is ready once its longest delay has gone by since you asked for it, even if the clock was wrong before.

About the routes:
- Every route but `GET /healthz` needs a signed-in caller.
- No route changes a file's prices or its earlier uses, replaces its contents, or drops them without recording it as deleted.
- Saving a new name changes no file's contents, uses or mark.

As it runs, the server also checks each change against the limits on what may be saved, and checks its arithmetic for overflow.

## What's only tested
`stet test --thorough --scripts` runs the tests. Most of the proofs depend on these first three things:
- Today's date is worked out from the clock, and a bill saves that date.
- A file's rent, fees and minimum stays are worked out from the price list.
- Each route saves what you did, hands the proved code the right file, dates, prices and rules, and puts each amount in the right field of its reply. The tests compare this with a slow model that lives through each day.

These are only tested too:
- Files come back byte for byte through crashes, power losses, retries and requests at the same time, and when the disk or the memory is full.
- A file isn't sent before it has arrived, unless there's no room to save its use.
- A download is a use just when it calls for some of the file.
- Only the owner's token signs in, and a stranger learns nothing about what's stored.
- Bad names, marks, prices, rules and queries are refused.
- No sum overflows on the way to a report.
- An upgrade keeps past charges. Every version has to send the same bills for the three stores in test/old_stores, so a change that affects none of their files would get by.
- The built server copes with a 1 GiB file, with 100,000 deletes from many callers, and with totals that are held up. slow/full_size.sh, which you run by hand, tries 600,000 deletes and fills 128M of memory.

In a trial with a million files, 16 classes and 7 million downloads, each total took about 9 s, and the server used about 1 GB. Totals take longer if you've changed your rules often.

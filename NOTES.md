# Notes

## Open questions
- **What does "bringing it back" cost?** We count the retrieval fee, and also the fee for leaving early that the file would owe had it spent its idle days in the colder class. Counting the retrieval fee alone would move a file at once into a class with free retrieval and a long minimum stay, and charge that whole stay at every download.
- **Does a file move down during a minimum stay?** No, it waits for the stay to end. Those days are charged anyway, so leaving sooner would pay for them twice.
- **Which schedules may hindsight choose from?** Those that the service could have followed: a file moves at midnight, and every use brings it back to the first class. Serving a file straight from a colder class isn't among them.
- **Can the first class have fees?** No. Files are served from it, so it has rent and nothing else.

## Rules that must always hold
1. My bill is in whole units, and its lines add up to exactly its total, fees for leaving early included.
2. The cheapest cost in hindsight is never more than I was charged, and no schedule beats it.
3. A file that I marked as needing instant access never enters a class with a retrieval delay.
4. An idle file moves down once the extra rent that I've paid would have covered bringing it back, and never sooner.
5. What I was charged for a past day never changes, whatever I replay or reprice.
6. A file that the service accepted comes back byte for byte until I delete it, and only to me.

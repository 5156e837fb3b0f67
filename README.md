# Gauge Memory Rescue
A UDP server that retrieves stream gauges' stored readings during their short calls. A gauge says what its circular memory holds and how fast it's recording. The server predicts when each missing page will be overwritten, and asks for what the call has time for, in this order:

1. wanted flood pages that are endangered
2. other flood pages that are endangered
3. other wanted flood pages
4. wanted routine pages that are endangered
5. other wanted routine pages
6. other flood pages
7. other routine pages that are endangered
8. other routine pages

Within each line, the highest flood peak comes first, and then the oldest page. A page is wanted only if it's been [marked](#marking-a-stretch-as-wanted), so most gauges have just lines 2, 6, 7 and 8.

A call is a series of requests, and nothing says how long their answers will take, so any of them may be its last. Each has just the missing pages that come first in that order. A page that may vanish during the call can pass others in its own line, but only within its request. **So a lower flood may be lost while higher ones are fetched,** even if the call would have had time for them all.

PROTOCOL.md is for whoever programs a gauge, and NOTES.md has the finer rules.

## Try it
Build the server and a simulated gauge, and start the server:

    stet build -o tmp/gauge-rescue
    stet build demo/main.stet -o tmp/demo-gauge
    tmp/gauge-rescue --calls 127.0.0.1:7700 --queries 127.0.0.1:7701 --gauges demo/gauges.json --data data

In another bash shell, have the gauge call after a 20-day outage with two floods, and see what was rescued:

    $ tmp/demo-gauge --server 127.0.0.1:7700 --days 20 --pages 18
    recorded 2382 readings, and was asked for pages: 28 27 29 26 30 25 59 31 58 24 60 57 32 61 23 56 11 12
    $ exec 3<> /dev/tcp/127.0.0.1/7701
    $ echo 'COVERAGE ash-bridge' >&3; sed '/^END/q' <&3
    0-351 lost
    352-415 saved
    416-735 retrievable until 2027-01-08T05:11:05Z
    736-1055 saved
    1056-1791 retrievable until 2027-01-14T21:11:05Z
    1792-1983 saved
    1984-2381 retrievable until 2027-01-24T13:11:05Z
    END
    $ echo 'FLOODS ash-bridge' >&3; sed '/^END/q' <&3
    0-351 unknown before 2026-12-04T16:00:00Z
    736-1055 crest 3400 saved 898 2026-12-09T00:00:00Z
    1792-1983 crest 2500 saved 1896 2026-12-17T00:00:00Z
    END

## Running it
The file in `--gauges` lists the gauges, as demo/gauges.json does, and is read at startup. Each has the `id` that it sends, the `name` that its record is kept under, a random `key` of at least 16 bytes, and a `flood_level` in millimeters. A page is a flood page if its peak is at that level or above. It's endangered if it may vanish within `--horizon` (48h by default) of the call's end.

Records are saved in `--data`, and are also all held in memory, at about 7 bytes a reading or more. Each page's latest peak is kept for good, at about 20 bytes. Data from before peaks were kept opens with the peaks of each gauge's latest summary, but once an overwritten page's peak has been kept, those older builds refuse the data. Queries need no sign-in, so give `--queries` an address that only those who may read the records can reach.

The memory limit is `STET_MEMORY`, or by default the container's or the machine's memory. **The least limit is 96M,** and with less the server says so and exits with code 2. It does the same if the limit has been lowered so far that the saved records take over five sixths of it. Once three quarters of the limit is in use, no more pages are saved, and only the log says so. A lone client's queries are still answered then, and a good summary gets a request or code 4. Only `FLOODS` alone needs more room as the list grows, and 96M is enough for 10,000 gauges.

### Replacing a logger
**A replaced logger needs a new name,** which begins a new record. A record belongs to the `id` that began it, and any other `id` under that name is treated as another memory: its summaries get code 1, its pages are refused, the log says `other_memory`, and the record doesn't change. A new `key` alone changes nothing.

**A replacement that keeps the `id` can't be told apart,** if it also has the old one's memory id and shape. Under the old name it's merged into the old record once its count passes the old one's, and its earlier readings are never fetched.

Data from before ids were kept still opens, and each of its records belongs to the `id` of the next summary that it accepts. After that, older builds refuse the data.

### Marking a stretch as wanted
To get particular readings soon, add `wanted` to the gauge's entry, and restart the server:

    {"id": 1, "name": "ash-bridge", "key": "…", "flood_level": 2000, "wanted": {"first": 1100, "last": 1150}}

These are reading numbers, as COVERAGE shows them, and both are included. They may take in readings that are saved, lost or not yet recorded. Both are needed, from 0 to 4294967295, and `first` can't be above `last`, or the server says what's wrong and exits with code 2. The stretch applies from the gauge's next summary, until it's changed or removed.

A page is **wanted** while it has a retrievable reading in the stretch, so the order goes back to normal once those are saved. Wanted pages go ahead of all others, except that **every endangered flood page goes first,** with the wanted ones leading. A call gets no longer, so the pages that they pass may be overwritten first. That includes a higher endangered flood, if the wanted page is an endangered flood too.

### The log
The log goes to standard error. A signed datagram gets a line if it's malformed or refused, disagrees with saved readings, or can't be saved. Anyone can replay one that they overheard, so **each gauge gets at most 10 lines a minute for each reason.** The first is written at once and begins the minute, and the first after that minute begins the next. If any were left out, the next line that's written for that gauge and reason says how many, though a restart forgets the count:

    "ash-bridge": a signed datagram is malformed (90 like it were left out)

The reasons are `malformed`, `disagreed`, a failure to save, and each of the refusals: `other_memory`, `went_back`, `wrong_peaks`, `no_summary`, `not_held` and `wrong_size`. Slots, trips and other details don't make a new reason. Only the log is limited, so every datagram is still filed and answered.

## Queries
Hydrologists send one-line queries by TCP, which QUERIES.md describes.

## What's proved
The proofs take a gauge's signed word for its trips, counts, peaks and rate. They assume that Stet's store keeps the rows that it's given. Where a rule says that the store may fail, that includes a full disk or a full memory. The proofs don't show that every datagram or query gets an answer: a panic or a lack of memory can end its work with none.

**Filing**
- **No page is filed as the one it replaced.** A page is saved only under the slot and trip that came with it, and only if the slot still held that trip after the gauge had read it.
- **A good page leaves none of its readings unsaved,** unless the store fails. A page is good if it's from the `id` and memory on record, and by its own count, its slot still held it and its readings had been recorded and fit in it. Readings that were already saved stay as they are, even if the page disagrees with them, and the rest are saved as the gauge gave them. Any other page is refused whole. A page's higher count is kept even if the page is refused, unless it's from another `id` or memory.
- **Once a record belongs to an `id`, no other changes it.** A summary that gets a request leaves the record belonging to the `id` in its datagram, and any other `id`'s summaries and pages are then refused as another memory's.
- No change to the store alters or drops a saved reading, turns a gauge's count back, or takes a record from its `id`. The store also checks those at run time.

**Requests.** These start from the summary's bytes and what's saved, and end at the slots and trips in the datagram that's sent. They're about one request's order, and don't promise that a page is fetched before it's overwritten, even a wanted page or a flood.
- Each page is judged by the peak that the gauge reported for it on that trip, and by when it will be overwritten at the latest rate.
- A page counts as wanted just when it has a retrievable reading in the stretch.
- **Every endangered flood page comes before any other page,** whatever is wanted.
- **A wanted page goes ahead of every page that isn't wanted,** except that it waits for endangered flood pages unless it's one itself.
- Among wanted pages, and among the others, every missing flood page comes before any routine page, and an endangered page before one of its own kind that can wait.
- **No page is asked for while one that comes before it, in the order at the top of this page, is left out of that request.**
- Within a request that order holds too, with one exception. A page that may vanish during the call can pass longer-lasting pages in its own line of that list. It does so only if each page that it passes is predicted to last for as long as this request keeps it waiting.
- With or without a stretch, a request names only pages that the gauge holds and we lack, names each once, and fits in the time that the gauge gave. It has half of the pages that there's time for, rounded up, unless that's over 16 or fewer are missing.
- A new, complete summary from the `id` and memory on record is refused only if the store fails, or saving it is stopped, as by a lack of memory. A copy of the latest one is recognized and changes nothing, whatever pages have come since.

**Records**
- **Every reading number is exactly one of saved, retrievable or lost.** The runs that a reply is written from have no gap or overlap, even after COVERAGE has joined them, and each reading's status matches the saved pages and the gauge's count. They cover the range that was asked for, or stop just where `MORE` says to go on. **Each of COVERAGE's runs is whole, as far as the range goes,** and they stop early only at the limit on lines. A long reply is worked out in pieces of up to 256 lines, and that's proved of each. Reading the query, putting the pieces together and writing the runs out as text, with their `until` times, are only tested.

**Peaks**
- **A reported peak is kept, even after its page is overwritten.** A summary that gets a request leaves each held page with its reported peak, covering its readings as of that summary, and every other page with the peak that it had. Filing a page changes no peak. No change to the store alters or drops a peak once a summary has shown its page to be gone, which the store also checks at run time.
- In RECORD's runs, each unsaved reading has the peak that covers it, or none if none does.

**Floods.** These are about the lines that each piece of a reply is written from. They go by the flood level as of the gauge's latest summary, so a new level in the list doesn't count until the gauge calls.
- **`FLOODS name` never hides a flood.** Each reading in the range, up to where `MORE` says to go on, is in exactly one line, or else its saved level, or failing that the peak that covers it, is below the flood level.
- Each line is a whole flood or unknown run as defined above, whatever the range. Lines are in order, and `MORE` goes on from beyond all of them.
- Each crest has its flood's greatest height, is at the reading that ties go to, and has that reading's status.
- The flood that's chosen for `FLOODS` alone is the gauge's first with a retrievable crest, and one is found whenever there is one. A flood whose crest is saved or lost isn't chosen, even if the rest of it can still be fetched.

**Keys**
- A record is changed only by a message that's signed with that gauge's key, and each of its numbers is read from where PROTOCOL.md puts it. That doesn't say who sent it, so a copy of a signed datagram counts too (see NOTES.md on wiped gauges). Signatures use Stet's own HMAC, which no cryptographer has reviewed.
- Once the keys are loaded, they're read only to check or make a signature, and the rest of an answer doesn't depend on them.

**The log**
- **A line is left out just when its gauge and reason have had 10 in the current minute,** and each one that's left out is counted once, for the next that's written. However the datagrams are timed, no 60 seconds have more than 20 lines for one gauge and reason. That's the end of one minute and the start of the next.
- The code that handles datagrams has no other way to write to the log. That leaves out the lines that Stet's own libraries write, such as those about the disk, the memory, an oversized datagram or a panic.

## What's only tested
- That each datagram's line is counted under the right gauge and reason, by a clock that doesn't go back, and what the line says. Also that a failing disk doesn't make the store log each datagram.
- That a well-formed datagram is accepted, which code a refusal has, that a copy gets no answer, and that an answer goes back to its sender with the gauge's id.
- That a page which arrives just ahead of a summary isn't asked for again.
- That a gauge with no wanted page gets exactly the requests that it would with no stretch. The rules above are proved of both, but they leave some freedom.
- That a whole call fetches all that it has time for.
- That a flood page which is about to vanish is moved ahead within its request, and that over a whole call, with a slow link or slow answers, the highest floods aren't lost to lower ones.
- That a burst of noise or of overheard datagrams doesn't hold up a gauge's call. Traffic that arrives faster than one core can check it still would.
- That the operator's keys, flood levels, stretches and horizon are the ones used, that a bad list stops the server, that predicted times start from when the gauge was heard, and that no key reaches the log or the disk.
- The text of FLOODS, with all of its times, and that `FLOODS` alone goes through just the gauges on the list and puts them in order. Also that neither the longest flood nor a long run in COVERAGE holds up a gauge's call.
- That with the memory full, summaries are still saved while the store's reserve lasts, each good one gets a request or code 4, and the longest replies are still given.
- That saved pages and peaks survive crashes, power failures and a failing disk, that a record's `id` outlasts a restart, and that data from before ids were kept opens.

The whole server is compared with a plain model: each request's exact order, with and without a stretch, and every line of COVERAGE, RECORD and FLOODS, by range and in parts. The built one is run with the largest memory and a stretch of it, with 100 gauges at once, with its memory full (also with 10,000 gauges), with a run of 100,000 saved pages, and with a flood of two million pages.

## The code
| In src/ | |
|-|-|
| ring, gauges | a circular memory's arithmetic, and what's known of each gauge |
| plan, request | which pages to ask for, and the claims from a summary to its request |
| state, record | the saved tables, filing pages, keeping peaks, and each reading's status |
| floods | floods, their crests, and unknown runs |
| wire, calls, arrivals | the gauges' datagrams, the UDP loop, and the order that they came in |
| troubles | the log's lines about datagrams, and their limit |
| queries | the hydrologists' side |
| stations, main | the list of gauges, and startup |

demo/ has the simulated gauge, which the tests also use. test/ has the scripts that run the built server, and test/before-ids/ is a small store that an older build wrote.

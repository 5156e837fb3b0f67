# Gauge Memory Rescue
This server rescues the readings that river gauges have stored, before they're overwritten.

A gauge records the water's level in a circular memory, which overwrites its oldest page of readings when it's full. After an outage, the gauge makes a short call by UDP, and sends a summary of the pages that it holds. There's seldom time to send them all, so the server asks first for floods and for pages that are about to vanish. Hydrologists can then ask which readings are saved, which are still retrievable, and which are lost.

## Try it
Build the server and a simulated gauge, and start the server with a new folder for its data:

    stet build -o tmp/gauge-rescue
    stet build demo/main.stet -o tmp/demo-gauge
    tmp/gauge-rescue --calls 127.0.0.1:7700 --queries 127.0.0.1:7701 --gauges demo/gauges.json --data data

In another bash shell, have the gauge call after a 20-day outage with two floods, and see what was rescued:

    $ tmp/demo-gauge --server 127.0.0.1:7700 --days 20 --pages 18
    recorded 2382 readings, and was asked for pages: 28 27 29 26 30 25 59 31 58 24 60 57 32 61 23 56 11 12
    $ exec 3<> /dev/tcp/127.0.0.1/7701
    $ echo 'COVERAGE ash-bridge' >&3; sed '/^END/q' <&3
    0-351 lost
    352-415 saved
    416-735 retrievable until 2027-01-08T05:11:05Z
    736-1055 saved
    1056-1791 retrievable until 2027-01-14T21:11:05Z
    1792-1983 saved
    1984-2381 retrievable until 2027-01-24T13:11:05Z
    END
    $ echo 'FLOODS ash-bridge' >&3; sed '/^END/q' <&3
    0-351 unknown before 2026-12-04T16:00:00Z
    736-1055 crest 3400 saved 898 2026-12-09T00:00:00Z
    1792-1983 crest 2500 saved 1896 2026-12-17T00:00:00Z
    END

Your three `until` times will differ, since they're predicted from the moment of the call. The rest will be as shown. Each line begins with a range of reading numbers, and the call had time for both floods and the two oldest pages.

QUERIES.md describes all of the queries, PROTOCOL.md is for whoever programs a gauge, and NOTES.md has the finer rules.

## Running it
The file in `--gauges` lists the gauges, as demo/gauges.json does, and is read at startup. Each gauge has the `id` that it sends, the `name` that its record is kept under, a random `key` of at least 16 bytes, and a `flood_level` in millimeters.

Records are saved in the `--data` folder, and are also all held in memory. A reading takes about 7 bytes or more, and each page's peak, which is its highest level, takes about 20. The memory limit is `STET_MEMORY`, or by default the container's or the machine's memory. It has to be at least 96M, and the saved records can't take over five sixths of it at startup.

| Exit code | Meaning |
|-|-|
| 0 | The server was told to stop. |
| 2 | A flag, the list of gauges or the memory limit is wrong, and the server says which. |
| 3 | Another server is using the data. |
| 4 | The data is damaged. |
| 1 | Something else failed. |

**To replace a logger, give it a new name,** which begins a new record. A record belongs to the `id` that began it, and any other `id` under that name is refused. A new `key` alone changes nothing.

**To get particular readings soon,** add a `wanted` stretch to the gauge's entry, and restart the server:

    {"id": 1, "name": "ash-bridge", "key": "…", "flood_level": 2000, "wanted": {"first": 1100, "last": 1150}}

These are reading numbers, and both are included. The stretch applies from the gauge's next summary, until it's changed or removed.

**The log** goes to standard error. A signed datagram gets a line if it's malformed or refused, disagrees with saved readings, or can't be saved. Anyone can replay one, so each gauge gets at most 10 lines a minute for each reason, and the next line that's written says how many were left out.

## Which pages come first
A page is **missing** if the gauge holds a reading in it that isn't saved. It's a **flood** page if its peak is at the flood level or above, and otherwise it's routine. It's **endangered** if, at the gauge's current rate, it may vanish within `--horizon` (48h by default) of the call's end. It's **wanted** while it has a retrievable reading in the gauge's stretch.

Missing pages are asked for in this order, so a gauge with no stretch has just lines 2, 6, 7 and 8:

1. wanted flood pages that are endangered
2. other flood pages that are endangered
3. other wanted flood pages
4. wanted routine pages that are endangered
5. other wanted routine pages
6. other flood pages
7. other routine pages that are endangered
8. other routine pages

Within each line, the highest flood comes first, and then the oldest page. A call is a series of requests, and any of them may be its last, so each has just the pages that come first in this order. A page that may vanish during the call can pass others in its own line, but only within its request.

## Limits
- A lower flood may be lost while higher ones are fetched, even if the call would have had time for them all.
- A stretch makes a call no longer, so the pages that it passes may be overwritten first. A wanted endangered flood can even cost a higher one.
- A page that never arrives keeps its place in each request until it's overwritten, and the log doesn't show it.
- A replacement logger that keeps the old one's `id`, memory id and shape can't be told apart. Under the old name, it's merged into the old record once its count passes the old one's, and its earlier readings are never fetched.
- Once three quarters of the memory limit is in use, no more pages are saved, and only the log says so. A lone client's queries are still answered. Only `FLOODS` alone needs more room as the list grows, and 96M is enough for 10,000 gauges.
- With the memory full, summaries are saved from a small reserve, which runs out in the end. They're then refused with code 4, and their peaks aren't kept.
- The log's limit covers only the program's own lines, and not those of Stet's libraries. When writes fail and the disk isn't full, the store's lines pass it: 100 copies of a page added about 300.
- Queries need no sign-in, so give `--queries` an address that only those who may read the records can reach.
- An `until` counts from when the gauge's datagram arrived, so a delay on the way makes it that much too late.
- Two rises in neighboring pages are listed as one flood, with only the higher crest. A reply can take about half a second for each million pages of flood.
- Traffic that arrives faster than one core can check it would hold up the gauges' calls.

## What's proved
The proofs take a gauge's signed word for its trips around the memory, its counts, its peaks and its rate. They assume that Stet's store keeps the rows that it's given. They don't show that every datagram or query gets an answer, since a panic or a lack of memory can end its work. The names in brackets say where to find each claim.

**Filing**
- No page is filed as the one it replaced. It's saved only under the slot and trip that came with it, and only if the slot still held that trip after the gauge had read it. (`State.take_upload`)
- A good page leaves none of its readings unsaved, unless the store fails, as with a full disk or memory. It's good if it's from the `id` and memory on record, its slot still held it, and its readings had been recorded and fit in it. Any other page is refused whole. (`State.take_upload`)
- A summary that gets a request gives the record to its `id`, and no other `id` can then change it. (`State.take_summary`, `State.take_upload`)
- That summary also leaves each held page with its reported peak, and every other page with the peak that it had. Filing a page changes no peak. (the same two)
- No change alters or drops a saved reading, turns a gauge's count back, or takes a record from its `id`. Nor does any alter or drop a peak, once a summary has shown its page to be gone. The store also checks these as it runs. (`State.rules`)

**Requests.** These hold from the summary's bytes to the datagram that's sent (`calls.respond`, `request.for_summary`). They're about one request, and don't promise that a page is fetched before it's overwritten.
- A new, complete summary from the `id` and memory on record gets a request, unless saving it fails or is stopped. A copy of the latest one changes nothing. (`Gauge.take_summary`, `calls.answer_summary`)
- Each page is judged by the peak that was reported for it on its own trip, by the gauge's latest rate, and by whether it's wanted as defined above. (`Report.page`)
- A request names only missing pages, each once. It has half of the pages that there's time for, rounded up, unless that's over 16 or fewer are missing. (`Request.has_its_share`)
- No page is asked for while one that comes before it in the order above is left out. (`Request.leaves_out_nothing_better`)
- A request is in that order, except that a page which may vanish during the call can pass longer-lasting ones in its own line. Each page that it passes is predicted to last for as long as this request keeps it waiting. (`Request.passes_only_to_hurry`, `Request.hurries_at_no_cost`)
- It follows that a request fits in the call, that endangered floods come before every other page, and that wanted pages come next. Among wanted pages, and among the others, floods come before routine pages, and an endangered page before one of its kind that can wait. (the lemmas at the end of order.stet)

**Replies.** A reply is worked out in pieces of up to 256 lines, and these are proved of each piece before it's put into words.
- Every reading number is exactly one of saved, retrievable or lost. The runs cover the range with no gap or overlap, up to where the next piece begins, and each of COVERAGE's is whole as far as the range goes. In RECORD, each unsaved reading has just the peak that covers it. (`record.listing`)
- `FLOODS name` never hides a flood. Each reading that the piece reaches is in exactly one line, or else its saved level, or failing that the peak that covers it, is below the flood level of the gauge's latest summary. Each line is a whole flood or unknown run, in order, and each crest is as QUERIES.md defines it. (`floods.listing`)
- For `FLOODS` alone, a gauge's first flood with a retrievable crest is found whenever it has one. (`floods.first_retrievable`)

**Keys and the log**
- A record is changed only by a message that's signed with its gauge's key, and is read as PROTOCOL.md says. A copy of a signed datagram counts too, whoever sends it. Signatures use Stet's own HMAC, which no cryptographer has reviewed. (`calls.Authentic`, `calls.respond`, main.stet)
- Once the keys are loaded, they're read only to check or make a signature, and the rest of an answer doesn't depend on them. (`calls.sign_answer`, main.stet)
- One of the program's own lines about a datagram is left out just when its gauge and reason have had 10 in the current minute, and it's then counted once. No 60 seconds have more than 20 for one gauge and reason. (`troubles.Tally`, `calls.serve`)

## What's only tested
- A well-formed datagram is accepted, each refusal has the right code, a copy gets no answer, and an answer goes back to its sender.
- A whole call fetches all that it has time for, and doesn't ask again for a page that arrived just ahead of a summary.
- A flood page that's about to vanish is moved ahead within its request. Even on a slow link, the highest floods aren't lost to lower ones.
- A gauge with no wanted page gets exactly the requests that it would with no stretch.
- Queries are read correctly, and a reply's pieces are joined and worded correctly, with all of their times. `FLOODS` alone goes through just the listed gauges, in order.
- Neither a burst of noise nor a long reply holds up a gauge's call.
- The operator's keys, flood levels, stretches and horizon are the ones used, a bad list or a second server is turned away, and no key reaches the log or the disk.
- Each log line has the right words, and is counted under the right gauge and reason. While the disk is full or its syncs fail, the store doesn't log each datagram.
- With the memory full, each good summary gets a request or code 4, and the longest replies are still given.
- Saved pages and peaks survive crashes, power failures and a failing disk. A record's `id` outlasts a restart, and older data still opens.

The whole server is also compared with a plain model, for each request's exact order and every line of COVERAGE, RECORD and FLOODS. The built server is run with the largest gauge memory, with 100 gauges at once, with its own memory full, and with a flood of two million pages.

## The code
| In src/ | Its job |
|-|-|
| ring, gauges | a circular memory's arithmetic, and what's known of each gauge |
| state | the saved tables, and the rules for filing pages and keeping peaks |
| order, plan, request | the rule for a request, the code that follows it, and the way there from a summary |
| wire, calls, arrivals | the gauges' datagrams, the UDP loop, and the order that they came in |
| troubles | the log's lines about datagrams, and their limit |
| record, floods, nearest | each reading's status, the floods, and the search for the nearest known page |
| connections, queries, replies, wording | serving a hydrologist, reading a query, replying in pieces, and wording each line |
| stations, main | the list of gauges, and startup |
| scenes/ | tests of the whole server on a simulated machine, and the plain model |

demo/ has the simulated gauge, which the tests also use. test/ has the scripts that run the built server, and a small store that an older build wrote. To check a change, run `stet prove --thorough` and `stet test --thorough --scripts`.

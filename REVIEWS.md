# Reviews

## 2027-01-07, at f124fb4
Two small bugs, which both need a full memory and a low `STET_MEMORY`. I found none in filing, in the order of requests, in wanted stretches or in the text of replies.

### What I tried
All of it was on the built server, with a gauge written from PROTOCOL.md alone.
- The ticket's eight cases, 30 odd lists and stretches, odd horizons and queries, and datagrams of 0 to 65,507 bytes.
- A separate model of README.md, on 150 random gauges: 4,324 requests and 18,000 queries agreed with it. It had late and repeated pages, tied peaks, changed stretches and flood levels, and 13 kills.
- The smallest and largest memories at a count of 4294967295, and a summary of 8,192 rising floods that all vanish during the call, which took 0.3 s.
- 39 gauges calling through a kill, replayed and forged pages, and calls beside 50 long FLOODS, 300 clients that don't read or 900 idle ones.
- The data's files cut short, emptied, changed or removed, its folder linked or replaced while in use, and a second server on it. Wherever readings were missing, the server said so or didn't start.
- A full memory, with `STET_MEMORY` from 32M to 512MB.

### Bugs
To fill the memory, have a gauge with 32 slots of 256 readings record a whole trip and send it, over and over, until its pages are discarded. At 48M that's about 690 trips, and takes a few seconds.

**1. With the memory full, no query is answered.**
- Input: `STET_MEMORY=48M`, as in test/run.stet, or 64M. Fill the memory, and send `GAUGES`, or `RECORD g1 0 0` for a reading that's saved.
- Right answer: the gauges' lines or that reading, and `END`. README.md says that with the memory full, "no more pages are saved, and only the log says so". These replies are a few hundred bytes at most, and there's no other client.
- What it did: it waited 30 s, and closed the connection with no reply. The log had `a large read or reply failed with :full`. It's the same after a restart, so no saved reading can be read until the limit is raised. At 96M and above, queries were answered.

**2. With the memory full, a gauge with the largest memory may get no answer to its summaries.**
- Input: `STET_MEMORY=32M`. A second gauge, with 8,192 slots of 4 readings, sends a summary at a count of 32768, and no pages. Fill the memory. The second gauge then sends a summary at 32772, with all of its peaks and time for four pages.
- Right answer: a request for pages 1 and 2, as at 48M. NOTES.md says that summaries are still saved, and that a gauge gets code 4 only if its newly overwritten pages' peaks don't fit. Here there's one.
- What it did: it sent neither a request nor code 4, for that summary or any of the next 17. The log had `task stopped: Memory`, with no line that names the gauge. PROTOCOL.md has the gauge keep sending summaries, so that uses up its call. The same happened, in place of code 4, at 48M with 2,000 pages newly overwritten and at 64M with 8,192. It didn't at 96M.

### For the owner to decide
README.md or NOTES.md allows each of these, but they could hurt a user. Unless it says otherwise, the gauge is the ticket's `w`, with 32 readings.
1. **Marking a low flood can cost a higher one.** Reading 1 is 5000 and reading 29 is 2100, and the call has time for one page. With no stretch, the 5000 is saved. With 28 to 31 wanted, page 7 is fetched though it had six days left, and FLOODS then has `0-3 crest 5000 lost`. A call with time for every page can lose it too, if it vanishes while the wanted ones are sent. This is the second open question in NOTES.md.
2. **Wanted low water can be lost to a flood that had longer.** With 0 to 3 wanted and reading 5 at 3000, a one-page call fetches page 1, and the next reading erases 0 to 3. This is the first open question.
3. **A stretch can reorder the pages that aren't wanted,** though the ticket says that they keep today's order. Readings 0, 4 and 28 are 2100, 3000 and 2050, the gauge records every 60 s, and the call has time for eight pages of 200 s. It's asked for 0, 1, 7, 2, but with 28 to 31 wanted, for 7, 1, 0, 2. Page 0 is gone by its turn, and is still asked for.
4. **A wanted page that's still growing can take half of a call.** A gauge has 230 readings in 8 slots of 32, and records one in the time that a page takes. An eight-page call fetches pages 0 to 7. With 224 onward wanted, it fetches 7, 0, 1, 2, 7, 3, 7, 7.
5. **A lower flood level doesn't show until the gauge calls.** With a peak of 1800 still retrievable, and the level lowered from 2000 to 1500, both forms of FLOODS give only `END`. For a gauge that has stopped calling, that's for good.
6. **A lost crest hides a retrievable one beside it.** Pages 0 to 2 have peaks of 3000, 2900 and 2800, and page 0 is overwritten. `FLOODS w` gives `0-11 crest 3000 lost`, and `FLOODS` alone doesn't list the gauge.
7. **One false count shuts a gauge out.** After one signed page with its count's top bit set, COVERAGE has `0-2147483647 lost`, and the gauge's true summaries get code 2.
8. **A replay shuts out a wiped gauge that kept its key.** One old summary begins the new name's record. The gauge gets code 1, and FLOODS lists a crest from the wiped memory as retrievable.
9. **With the memory full, gauges spend their calls on pages that are discarded,** and only the log says so. At 128MB, a gauge with 500 newly overwritten pages got code 4, so its new peaks weren't kept either.

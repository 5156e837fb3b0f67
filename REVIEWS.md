# Reviews

## 2027-01-07, at f124fb4
Two small bugs, which both need a full memory and a low `STET_MEMORY`. I found none in filing, in the order of requests, in wanted stretches or in the text of replies.

### What I tried
All of it was on the built server, with a gauge written from PROTOCOL.md alone.
- The ticket's eight cases, 30 odd lists and stretches, odd horizons and queries, and datagrams of 0 to 65,507 bytes.
- A separate model of README.md, on 150 random gauges: 4,324 requests and 18,000 queries agreed with it. It had late and repeated pages, tied peaks, changed stretches and flood levels, and 13 kills.
- The smallest and largest memories at a count of 4294967295, and a summary of 8,192 rising floods that all vanish during the call, which took 0.3 s.
- 39 gauges calling through a kill, replayed and forged pages, and calls beside 50 long FLOODS, 300 clients that don't read or 900 idle ones.
- The data's files cut short, emptied, changed or removed, its folder linked or replaced while in use, and a second server on it. Wherever readings were missing, the server said so or didn't start.
- A full memory, with `STET_MEMORY` from 32M to 512MB.

### Bugs
To fill the memory, have a gauge with 32 slots of 256 readings record a whole trip and send it, over and over, until its pages are discarded. At 48M that's about 690 trips, and takes a few seconds.

**1. With the memory full, no query is answered.**
- Input: `STET_MEMORY=48M`, as in test/run.stet, or 64M. Fill the memory, and send `GAUGES`, or `RECORD g1 0 0` for a reading that's saved.
- Right answer: the gauges' lines or that reading, and `END`. README.md says that with the memory full, "no more pages are saved, and only the log says so". These replies are a few hundred bytes at most, and there's no other client.
- What it did: it waited 30 s, and closed the connection with no reply. The log had `a large read or reply failed with :full`. It's the same after a restart, so no saved reading can be read until the limit is raised. At 96M and above, queries were answered.

**2. With the memory full, a gauge with the largest memory may get no answer to its summaries.**
- Input: `STET_MEMORY=32M`. A second gauge, with 8,192 slots of 4 readings, sends a summary at a count of 32768, and no pages. Fill the memory. The second gauge then sends a summary at 32772, with all of its peaks and time for four pages.
- Right answer: a request for pages 1 and 2, as at 48M. NOTES.md says that summaries are still saved, and that a gauge gets code 4 only if its newly overwritten pages' peaks don't fit. Here there's one.
- What it did: it sent neither a request nor code 4, for that summary or any of the next 17. The log had `task stopped: Memory`, with no line that names the gauge. PROTOCOL.md has the gauge keep sending summaries, so that uses up its call. The same happened, in place of code 4, at 48M with 2,000 pages newly overwritten and at 64M with 8,192. It didn't at 96M.

### For the owner to decide
README.md or NOTES.md allows each of these, but they could hurt a user. Unless it says otherwise, the gauge is the ticket's `w`, with 32 readings.
1. **Marking a low flood can cost a higher one.** Reading 1 is 5000 and reading 29 is 2100, and the call has time for one page. With no stretch, the 5000 is saved. With 28 to 31 wanted, page 7 is fetched though it had six days left, and FLOODS then has `0-3 crest 5000 lost`. A call with time for every page can lose it too, if it vanishes while the wanted ones are sent. This is the second open question in NOTES.md.
2. **Wanted low water can be lost to a flood that had longer.** With 0 to 3 wanted and reading 5 at 3000, a one-page call fetches page 1, and the next reading erases 0 to 3. This is the first open question.
3. **A stretch can reorder the pages that aren't wanted,** though the ticket says that they keep today's order. Readings 0, 4 and 28 are 2100, 3000 and 2050, the gauge records every 60 s, and the call has time for eight pages of 200 s. It's asked for 0, 1, 7, 2, but with 28 to 31 wanted, for 7, 1, 0, 2. Page 0 is gone by its turn, and is still asked for.
4. **A wanted page that's still growing can take half of a call.** A gauge has 230 readings in 8 slots of 32, and records one in the time that a page takes. An eight-page call fetches pages 0 to 7. With 224 onward wanted, it fetches 7, 0, 1, 2, 7, 3, 7, 7.
5. **A lower flood level doesn't show until the gauge calls.** With a peak of 1800 still retrievable, and the level lowered from 2000 to 1500, both forms of FLOODS give only `END`. For a gauge that has stopped calling, that's for good.
6. **A lost crest hides a retrievable one beside it.** Pages 0 to 2 have peaks of 3000, 2900 and 2800, and page 0 is overwritten. `FLOODS w` gives `0-11 crest 3000 lost`, and `FLOODS` alone doesn't list the gauge.
7. **One false count shuts a gauge out.** After one signed page with its count's top bit set, COVERAGE has `0-2147483647 lost`, and the gauge's true summaries get code 2.
8. **A replay shuts out a wiped gauge that kept its key.** One old summary begins the new name's record. The gauge gets code 1, and FLOODS lists a crest from the wiped memory as retrievable.
9. **With the memory full, gauges spend their calls on pages that are discarded,** and only the log says so. At 128MB, a gauge with 500 newly overwritten pages got code 4, so its new peaks weren't kept either.

## 2027-01-07, at 1525be6
One bug: a call that's timed by a real clock can save a lower flood in place of a higher one. The two bugs above are still open, and I didn't try them again.

### What I tried
All of it was on the built server, in places that the review above doesn't mention.
- Whole calls by a real clock, with a delay on each answer, pages that never arrive, and a page that follows its summary at once.
- A disk that's full, read-only or slow, or whose writes or syncs fail, and then its recovery. No page that was shown as saved was lost.
- 25 stops and kills while 93 million readings came in, a kill while the journal was being rewritten, and calls during a rewrite.
- Data from the build before peaks were kept, and a rollback to that build. Both go as README.md says, and so does its demo.
- Calls beside a client that sends up to 200,000 queries without waiting. No summary waited over 30 ms. Also CRLF, tabs, half-closed connections, and lines of 256 and 257 bytes.
- IPv6, a sender that has gone or has port 0, 20,000 oversized datagrams, a second server on the same UDP port, a limit of 128 open files, and a log that's full or isn't read.
- Lists of up to 50,000 gauges, odd keys, and a key in the wrong place in the list, which no error printed. Also a logger that's replaced under the same name.
- Summaries long after the memory has filled.

### Bugs
**1. A lower flood takes the place of a higher one, when an answer takes time to arrive.**
- Input: a gauge has 8 slots of 4 readings and a flood level of 2000, and records every 3,600 s. It has 32 readings, of which reading 1 is 2100 and reading 9 is 5000. A page takes 1 s to send, and each answer takes 300 ms to arrive. The call lasts 2.5 s, so its first summary gives 2,200 ms for pages. The gauge sends what it's asked for, and next calls a day later.
- Right answer: page 2, with the 5000, is saved. SPEC.md values flood peaks most. NOTES.md says that a page which may vanish during the call "never takes the place of a higher peak", and README.md that over a whole call "the highest floods aren't lost to lower ones". A shorter call, of 1.5 s, does save it.
- What it did: it asked for page 0 alone. The second summary had 899 ms left, and got an empty request. The next day, FLOODS had `0-3 crest 2100 saved` and `8-11 crest 5000 lost`.
- It's the same with no added delay, if the first summary gives just 2,000 ms and the second 999. Longer calls do it too. With 2100 in page 0, 4100 to 4700 in pages 1 to 7, and 8,500 ms, it fetched 0, 7, 6, 5, 4, 3, 2, and left the 4100. With low water in page 0, it fetched 7 down to 1.

### For the owner to decide
These could hurt a user, but I didn't count them as bugs. Unless it says otherwise, the gauge is the ticket's `w`.
1. **A replacement logger can be merged into the old one's record, and hide a flood.** `w` had 20 readings saved. I gave its entry a new `id` and `key`, for a new logger with the same shape and the same memory id, 1. PROTOCOL.md doesn't say that memory ids differ between gauges. The new logger got code 2 at a count of 8, but was accepted at 30, with nothing in the log. Its first 20 readings were never asked for, and they included a 5000 that its summary reported. COVERAGE gave `0-29 saved`, and FLOODS only `END`. The notes ask for a new name only after a wipe.
2. **A page that never arrives keeps its place in every request,** as when a gauge can't read one slot. One such flood page took all of three one-page calls, and 4 pages of a ten-page call. With the 16 oldest of 64 pages like that, a 200-page call asked for nothing else, and saved nothing. The log doesn't show it.
3. **A crest that's already saved can cost one that isn't.** Readings 0 to 6 are saved, and reading 5 is 5000. At a count of 36, reading 13 is 3000, and `FLOODS` alone lists the gauge for it. A one-page call fetches page 1 again, for its last reading of 500, since that page's peak is higher. By a count of 48 the 3000 is lost. That's README.md's order.
4. **With the memory full, the reserve for summaries runs out.** At 128M, that took about 155,000 more overwritten pages. A small gauge then got code 4 for just one overwritten page, so the 5000 that it reported isn't in FLOODS. NOTES.md's "more than about 50" holds only until then.
5. **When the disk's writes fail but it isn't full, replays grow the log past its limit.** With I/O errors, or a limit on a file's size, 100 copies of a page in 10 s added over 300 lines. More copies added no more, so that's about 230 MB a day. These are the store library's own lines. But README.md says that "a failing disk doesn't make the store log each datagram", and NOTES.md has rule 8. Both held for a disk that's full or read-only, or whose syncs fail.
6. **A true summary can get code 2, "hang up", from a page that arrived after it.** The gauge sent a page, a summary, and then, without waiting for the answer, a page with one more reading. 199 of 200 such summaries were refused. A gauge that waits, as in PROTOCOL.md, isn't affected, but NOTES.md allows pages that weren't asked for.
7. **COVERAGE can split one run, and end a one-line reply with `MORE`.** With 9,216 pages all saved, it gives `0-32767 saved` and `MORE 32768`. README.md says that only a long reply does that, and its example waits for `END`.
8. **A very long list is slow to start.** It took 0.2 s for 3,000 gauges, 4 s for 12,000 and 78 s for 50,000. No call is answered meanwhile, and marking a stretch needs a restart.

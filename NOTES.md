# Notes

## Rules that must always hold
1. A page from a later trip around the memory is never filed as the earlier page it replaced.
2. Every reading number is exactly one of saved, retrievable or lost.
3. No page is asked for while one that comes before it in README.md's order is left out of that request. Endangered flood pages are always requested before every other page, even a wanted one.
4. A gauge is asked only for missing pages, once each in a request, and for no more than its call has time for. A wanted stretch changes only which of them come first.
5. Once a good page has been filed, every reading that it brought is saved. A saved reading is never changed or dropped, even by a crash.
6. Nobody but the gauge itself can add to its record, or have its readings marked as lost. Once a record belongs to an `id`, no other changes it.
7. No stream of datagrams makes the program's own lines in the log pass the limit in README.md. The lines that Stet's store and its other libraries write aren't covered.
8. A gauge's FLOODS never hides a flood. Every reading is in exactly one listed flood or unknown run, or else its saved level, or failing that the peak that covers it, is below the flood level.
9. A reported peak outlasts overwriting and crashes, and is never shown for another trip's page, or for readings that it doesn't cover.
10. Each line of COVERAGE is a whole run, as far as the range goes, and a long one doesn't hold up a gauge's call.

## Other rules
These add to README.md, PROTOCOL.md and QUERIES.md.

**Requests**
- A page is lost only once the gauge shows it. Till then it's retrievable, even with a time that's in the past, and it's requested even if it's predicted to be gone before its turn.
- A flood page or a wanted page that's still growing may be fetched more than once in a call, whenever it has a new reading.
- A summary is answered only after the pages that arrived ahead of it have been filed. A page that the network delays past the summary may be asked for again.
- When a page that may vanish passes others, the time that wanted pages take counts toward their wait.

**Filing**
- A page is filed even if it wasn't asked for. So a lost reading becomes saved if its page was read in time and arrives late, but it never becomes retrievable again.
- A page that was only partly saved when it was overwritten keeps that part, and the rest is lost.
- A page that disagrees with its saved readings, in times or in levels, is still a good page. The readings beyond them are saved as the gauge gave them, and the log names the gauge, slot and trip.
- A signed count is believed, however far it jumps, and even if its page is refused, unless it's from another `id` or memory. So one false count marks readings as lost, and later calls are refused until the gauge gets a new name.
- A page's latest peak is saved before its summary gets a request, and is kept for good, even if it's low or the page is saved. A summary that's refused leaves no peaks.
- A reading's time is kept as the gauge gave it, even if its clock was wrong. Predicted times use the server's clock.
- With the memory full, a gauge goes on being asked for the pages that are discarded. Even while the reserve lasts, it gets code 4 if the peaks of its newly overwritten pages don't fit there, as when there are more than about 50.

**Replies**
- Retrievable readings that no summary has covered yet are listed without a peak, so a page that has grown since the latest summary may take two lines of RECORD.
- A flood is made of whole pages, as far as their readings are known, so it can include saved readings that are below the flood level.

**The list of gauges**
- A stretch needs both `first` and `last`, from 0 to 4294967295, and `first` can't be above `last`. It may take in readings that are saved, lost or not yet recorded. A `wanted` of `null` is the same as none, and JSON's `-0` is reading 0.
- A new flood level applies to a gauge's whole record, from its next summary on.
- A name that's taken off the list can't call, and `FLOODS` alone leaves it out. Every other query shows its record as its last call left it, even the part that's retrievable.
- A wiped gauge is refused as another memory until it has a new name, and so is another `id` under an old name. A wiped gauge should also have a new key. With the old one, a late or replayed summary could begin the new record with the old memory, and the gauge would be refused again.

**The log**
- The reasons are `malformed`, `disagreed`, a failure to save, and each of the refusals: `other_memory`, `went_back`, `wrong_peaks`, `no_summary`, `not_held` and `wrong_size`. Slots, trips and other details don't make a new reason, and a summary and a page that fail in the same way share one.
- A reason's first line is written at once and begins its minute, and the first after that minute begins the next. A restart forgets how many were left out. A datagram whose line is left out is still filed and answered.

**Older data**
- Data from before peaks were kept opens with the peaks of each gauge's latest summary. Once an overwritten page's peak has been kept, those older builds refuse the data.
- A record from before ids were kept belongs to the `id` of the next summary that it accepts, and those older builds then refuse the data. Till then, its pages are filed from whichever `id` has its name.

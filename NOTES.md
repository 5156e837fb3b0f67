# Notes

## Rules that must always hold
1. A page from a later trip around the memory is never filed as the earlier page it replaced.
2. Every reading number is exactly one of saved, retrievable or lost.
3. No page is asked for while one that comes before it in README.md's order is left out of that request. Endangered flood pages are always requested before every other page, even a wanted one.
4. A gauge is asked only for missing pages, once each in a request, and for no more than its call has time for. A wanted stretch changes only which of them come first, and changes nothing while no page is wanted.
5. Once a good page has been filed, every reading that it brought is saved. A saved reading is never changed or dropped, even by a crash.
6. Nobody but the gauge itself can add to its record, or have its readings marked as lost. Once a record belongs to an `id`, no other changes it.
7. No stream of datagrams makes the program's own lines in the log pass the limit in README.md. The lines that Stet's store and its other libraries write aren't covered.
8. A gauge's FLOODS never hides a flood. Every reading is in exactly one listed flood or unknown run, or else its saved level, or failing that the peak that covers it, is below the flood level.
9. A reported peak outlasts overwriting and crashes, and is never shown for another trip's page, or for readings that it doesn't cover.
10. Each line of COVERAGE is a whole run, as far as the range goes, and a long one doesn't hold up a gauge's call.

## Other rules
- A flood page or a wanted page that can wait goes before an endangered routine page that isn't wanted, even if that page is lost by it.
- A page is wanted only while it has a retrievable reading in its gauge's stretch. Saved, lost and unrecorded readings don't count, even in a page that has others which we lack.
- A `wanted` of `null` is the same as none, and JSON's `-0` is reading 0.
- A page is endangered if, at the current rate, it may be gone within the horizon of the call's end. The horizon is 48 hours by default.
- A page is lost only once the gauge shows it. Till then it's retrievable, even with a time that's in the past, and it's requested even if it's predicted to be gone before its turn.
- A flood page or a wanted page that's still growing may be fetched more than once in a call, whenever it has a new reading.
- A signed count is believed, however far it jumps. So one false count marks readings as lost, and later calls are refused until the gauge gets a new name.
- For now, a wiped gauge needs a new name, which begins a new record, and its calls are refused until it has one. The old record stays as its last call left it, even the part that's retrievable.
- A record from before ids were kept belongs to nobody until it accepts a summary. Neither a page nor a refused summary gives it an `id`, and till then its pages are filed from whichever `id` has its name.
- A wiped gauge should also have a new key. With the old one, a late or replayed summary from before the wipe could begin the new record with the old memory, and the gauge would be refused again.
- With the server's memory full, pages are discarded and logged, as README.md warns. Summaries are still saved, from the store's small reserve, so a gauge goes on being asked for those pages. It gets code 4 only if the peaks of its newly overwritten pages don't fit in that reserve, as when there are more than about 50, or once earlier summaries have used it up.
- A lost reading becomes saved if its page was read in time and arrives late. It never becomes retrievable again.
- A page that was only partly saved when it was overwritten keeps that part, and the rest is lost.
- A page is filed even if it wasn't asked for.
- A page that disagrees with its saved readings, in times or in levels, is still a good page. The saved readings stay, those beyond them are saved as the gauge gave them, and the log names the gauge, slot and trip. Like any other page, it's requested again only when the gauge holds readings in it that we lack.
- A page that's refused is refused whole.
- A summary is answered only after the pages that arrived ahead of it have been filed, so it doesn't ask again for what they brought. A page that the network delays past the summary may be asked for again.
- A page that may vanish during the call is sent ahead of equally urgent ones in the same request, but never makes one wait past its predicted time. A wanted page and one that isn't are never equally urgent, and the time that wanted pages take counts toward the others' wait.
- One request takes at most half of the call's remaining pages, rounded up, so that there's time to ask again for a flood page that's lost on the way.
- A reading's time is kept as the gauge gave it, even if its clock was wrong. Predicted times use the server's clock.
- A new flood level applies to a gauge's whole record, from its next summary on.
- A gauge that's taken off the list can't call, and `FLOODS` alone leaves it out. Every other query still shows it. That goes by name, so it's the same for a wiped gauge's old record.
- Retrievable readings that no summary has covered yet are listed without a peak, so a page that has grown since the latest summary may take two lines.
- A page's latest peak is saved before its summary gets a request, and is kept even if it's low or the page is saved. A summary that's refused leaves no peaks.
- A flood is made of whole pages, as far as their readings are known, so it can include saved readings that are below the flood level. An unknown reading ends it.
- A summary and a page that fail in the same way share one reason in the log's limit.

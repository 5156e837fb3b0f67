# The gauges' protocol

## The memory
A gauge numbers its readings from 0, and never starts again. Its memory has `slots` slots, each for a page of `page size` readings. So reading n is in page p = n / `page size`, which is written to **slot** p % `slots` on **trip** p / `slots`. A slot's old page is erased whole, as the first reading of its new page is recorded.

A memory has an id. **Draw it at random,** for a new logger and whenever its memory is wiped, so that the server can tell one memory from another.

A reading is a time, in seconds since 1970, and a level, in millimeters above a zero that's below the river's bed.

## A call
1. The gauge sends a **summary**.
2. The server answers with a **request** for up to 16 pages.
3. The gauge sends a **page** for each, in that order, and goes back to step 1.

The call is over when a request is empty. A page gets no answer: if it's lost, a later request names it again. If a summary gets no answer, the gauge sends a new one. It ignores any answer that isn't to its latest summary.

## Datagrams
Numbers are unsigned and big-endian. Every datagram, in either direction, is:

| Bytes | Field |
|-|-|
| 4 | `GMR1` |
| 1 | kind |
| 4 | the gauge's id |
| any | body |
| 32 | HMAC-SHA-256 of all of the above, with the gauge's key |

The server ignores a datagram that's malformed or wrongly signed.

### Summary (kind 1)
| Bytes | Field |
|-|-|
| 4 | memory id, which is random, and changes only if the memory is wiped |
| 2 | slots, from 1 to 8,192 |
| 2 | page size, from 1 to 256 |
| 4 | count of the readings recorded so far |
| 4 | serial number: 1 for the first summary, and higher for each one after it |
| 4 | seconds between readings at present, from 1 to 86,400 |
| 4 | milliseconds that the call has left for sending pages |
| 4 | milliseconds that a page takes to send, at least 1 |
| 2 each | the highest level in each page that's held, oldest first |

The peaks end with the page of the newest reading. They may leave out the oldest pages, if those were already full in a summary that got a request. So within a call, only the first summary is long. One of over 565 peaks takes more than 1,200 bytes, and may be fragmented on the way.

A summary with the same count as the last, and no higher a serial number, is a copy, and is ignored.

### Page (kind 2)
| Bytes | Field |
|-|-|
| 8 | memory id, slots and page size, as in a summary |
| 4 | count of the readings recorded so far, **taken after the slot was read** |
| 2 | slot |
| 4 | the trip of the page that was in the slot when the gauge began to read it |
| 6 each | its readings, oldest first: 4 bytes of time and 2 of level |

If the page that was asked for has been overwritten, the gauge may send the one that replaced it, with that one's trip. If the slot was reused while it was being read, the count shows it, and the server discards the readings. The newest page may be partly full.

A saved reading can't be corrected. If a page disagrees with what the server has saved of it, only the readings beyond those are saved.

### Request (kind 3)
| Bytes | Field |
|-|-|
| 4 | the summary's serial number |
| 6 each | the pages to send: 2 bytes of slot and 4 of trip |

### Refusal (kind 4)
It takes the place of a request, and has the summary's serial number (4 bytes) and a code (1 byte).

| Code | Meaning | The gauge should |
|-|-|-|
| 1 | The gauge's id, or the memory's id or shape, isn't the one on record | hang up |
| 2 | The gauge has already reported a higher count | hang up |
| 3 | The peaks leave a gap, or there are too many | send a summary with all of its peaks |
| 4 | The server can't save anything just now | call again later |

# The hydrologists' queries
A query is one line, by TCP, and a connection may carry any number of them. The line ends with LF or CRLF. One that's over 256 bytes, or has no line ending, gets no reply, and its connection is closed. The first and last reading numbers are optional, and both are included.

| Query | Its reply has a line for each |
|-|-|
| `GAUGES` | gauge that has called: `ash-bridge recorded 2382 every 900s heard TIME` |
| `COVERAGE name first last` | run of readings with one status: `0-351 lost`, `352-415 saved` or `416-735 retrievable until TIME` |
| `RECORD name first last` | saved reading: `900 saved TIME 3380 flood`<br>retrievable page: `416-447 retrievable until TIME peak 600` (without the peak, for readings that came after the latest summary)<br>lost page, as far as its peak covers it: `12-15 lost peak 2600 flood`<br>run of other lost readings: `0-351 lost` |
| `FLOODS name first last` | flood: `12-19 crest 3400 saved 17 TIME`, `24-27 crest 2000 retrievable until TIME` or `36-37 crest 2400 lost`<br>run of unknown readings, where a flood may have passed unseen: `38-43 unknown` |
| `FLOODS` | gauge that's on the list and has a retrievable crest, with its first such flood: `ash-bridge 24-27 crest 2000 retrievable until TIME` |

Lines are in the order of the readings' numbers, or for `FLOODS` alone, the soonest `until` first and then by name. The last is `END`. A long reply ends with `MORE n` instead, so ask again from reading n. COVERAGE does that only after 8,192 lines, and its parts never split a run. `FLOODS` alone is never sent in parts, and compares times as they're printed, to the second.

An `until` is the earliest that the line's first reading, or a flood's crest, will be overwritten, if the gauge keeps its latest rate. It counts from when the gauge's datagram arrived, so any delay on the way makes it that much too late.

The errors are `ERR unknown gauge`, and `ERR bad query`, which closes the connection.

## Floods
A page's peak **covers** its readings as of the summary that gave it, and a reading is **known** if it's saved or covered. A page's **height** is the highest of its saved levels and its peak, but the peak counts only while it covers a reading that isn't saved.

A **flood** is a longest run of known readings whose pages' heights are at the flood level or above. **So two rises in neighboring pages are one flood,** and only the higher crest is listed. The **crest** is the flood's greatest height. It's saved if a saved reading has that level, and the line gives the first such reading's number and time. Otherwise it lies in the unsaved readings that such a peak covers, and has their status. Among equal peaks, a retrievable one is taken before a lost one, and then the first.

Every line but a saved crest's ends with `after TIME` and `before TIME`. These are the times of the nearest saved readings on each side of the unknown run, or of the unsaved readings where the crest lies, and either is left out if there's no such reading.

A flood or run that overlaps the range is given whole, and parts never split or repeat a line. So a reply can take as long as its floods, about half a second for a million pages, but gauges' calls go on meanwhile. Each part shows the record as it is when that part is asked for.

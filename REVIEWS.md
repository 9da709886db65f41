# Reviews

## 2027-01-09, of b6590ff
One small bug, at a size that few depots will reach. No wrong advice, panic or breach of rule 2 was
seen.

### Bug: a code can't be changed in a building of the size that NOTES.md allows
- **Input.** One building has 10,000 flats behind 10 entrances, and every name is 200 bytes. Four
  drivers each send the same entry instructions, of 1,000 bytes, for every flat. The dispatcher
  publishes those for the building, which works, and then publishes `"new"` there.
- **Right answer.** 200, and the flats get the new code. NOTES.md says that with the longest texts a
  decision "has room for about 10,000 doors with four tips each", and fails only "far past that".
- **What it did.** 413 `too_large` in one run, and 422 `over_cpu` in another. The flats kept the old
  code. Withdrawing the note and dismissing its advice got 413 too. At 8,500 and 9,000 flats
  publishing got 422, and at 8,000 it worked. At 10,000 it worked with short texts, with the longest
  desk hours, or with the four tips on four topics.

### For the owner to decide
NOTES.md allows each of these, but each could hurt a user. All were seen in the built program.
1. **A driver can find the standing code behind a temporary one.** A building has the standing code
   "0731" and a temporary code for today, so the sheet of a driver with a flat there has only the
   temporary one. That driver sent "0000" to "9999" as tips, and read `GET /tips` after each. It took
   5 seconds, nothing was refused, and only "0731" got `same`. Each guess replaces the last, so a
   dispatcher sees just one tip. This is the second open question in NOTES.md.
2. **One driver can outweigh several, by visiting more doors.** SPEC.md says that one driver's
   repeated reports are one source. Eight drivers say "front" at a flat each, and it's proposed for
   the building. A ninth says "rear" at five other flats, and the building leaves the review. In
   another building, Ann says "rear" at eight flats and Bo at one of those, while four other drivers
   say "front" at four more. "Rear" is proposed, on two drivers against four, with four dissenting
   doors and no contradiction.
3. **Publishing doesn't warn that a temporary note hides the new one.** A building has a temporary
   code for the next 300 days, and the dispatcher publishes a new standing code there. The reply is
   200 with `"exceptions": []`, yet the temporary code still applies. The reply is the same if it's a
   flat inside that has the temporary code.
4. **A dispatcher's slip dismisses the tips that would show it.** Two drivers confirm a building's
   code "4711", and the dispatcher mistypes it as "4171". The review is then empty. Or two drivers'
   `garage` is proposed, and the dispatcher publishes it for today on the whole street and cancels at
   once. The proposal is gone until they both send it again.
5. **One flat can be entered as two doors, for good.** Flat 4 behind entrance A has the exception
   "rear". Adding flat 4 without its entrance makes a second door with no warning, and that gets the
   building's "front". Neither can be removed or merged.
6. **Disabling an account leaves its tips in force.** Two disabled drivers still made a proposal,
   and the review didn't say that they were disabled.

### What was tried
- 30,000 random tips, notes, temporary notes, dismissals and withdrawals on 250 streets, with ten
  kills among them, against a fresh model of NOTES.md. The review, sheets, `note_says`, dismissals and
  paging agreed at all 5,000 comparisons.
- Missing, unknown and repeated fields, dates from year 0 to 9999, bad cursors, and names with NULs.
  Over 15,000 entrance names with odd case and accents, of which each that was accepted could be
  published again as it came back.
- Strangers, drivers on dispatchers' routes, disabled and reset accounts, and repeated idempotency
  keys. Sixteen overlapping temporary notes at once, of which one was saved.
- A kill under load, which kept all 3,607 acknowledged places. A second server on the same data, which
  was refused. A journal cut in half was refused after a clean stop. After a kill, the store started
  with the half that was left, and logged only its torn last line, so check a copy of a live folder.
- A change of `TIME_ZONE`, and in a scene, a midnight at which the clocks go back, and tips at 30, 60
  and 90 days.
- A round of 1,000 stops, and a driver's 20,000th tip. With 200,000 flats and 800,000 settled tips, a
  page of the review took 3 seconds, and so did a restart.

## 2027-01-09, of bb2b1b5
A second look at the same code, where the review above didn't go. Two small bugs, both seen in the
built program. No lost data, panic or breach of rule 2 was seen.

### Bug 1: names that differ only in case or spacing can be two places
- **Input.** Building 12 in "İstiklal Caddesi" has the code "4711", and its flat 4 has the exception
  "rear". The dispatcher sends `POST /places` for the same flat with the street in capitals,
  "İSTİKLAL CADDESİ", and puts the id that comes back on a driver's round.
- **Right answer.** 200 with the flat's id, and a sheet with "4711" and "rear". NOTES.md says that
  "names that differ only in case or spacing are the same".
- **What it did.** 201, with a second street, building and flat, which can't be merged or removed.
  The sheet had no advice, and no warning. "Işık Sokak" and "IŞIK SOKAK" did the same, while
  "Ash Street" and "ASH  STREET" were one place. Two drivers' entrances "Kırmızı kapı" and
  "KIRMIZI KAPI" were a contradiction, and not a proposal.
- **Spacing.** Buildings "12A" and "12 A" were two places too, with the same empty sheet. And
  "Code 47 11" contradicted "Code 4711", though NOTES.md asks only that they be "the same but for
  spacing". If it means just extra spaces, it should say so, but "12 A" is an everyday spelling.

### Bug 2: one building of a size that NOTES.md allows stops the whole review
- **Input.** One building has 10,000 flats behind 10 entrances, every name is 200 bytes, and it has
  standing desk hours. Four drivers each send desk hours of 50 shifts for every flat, which differ
  from the note and from each other. A small building on a later street has one contradiction. The
  dispatcher asks for `GET /review?limit=1`.
- **Right answer.** 200 with that building, and a `next` that leads to the other. NOTES.md says that
  with the longest texts a review has room for "about 10,000 doors with four tips each", and fails
  only "far past that".
- **What it did.** 500 `over_cpu` every time, also with the default limit and after a restart. The
  reply says to "ask for less at a time", but names no building and has no `next`, so the small
  building couldn't be reached. It failed at 8,000 and 9,000 flats too, sometimes at 7,000, and not
  at 6,000. With the four tips on four topics, each against a note, it failed at 10,000 and worked at
  9,000. With short texts, or tips that agree with the note, 10,000 worked.

The bug in the review above has the same size, but is about publishing. Few depots will meet either.

### For the owner to decide
NOTES.md allows each of these, but each could hurt a user. All were seen in the built program.
1. **Drivers can't tell the depot that a temporary note is wrong.** A building's standing code is
   "1111", and it has the temporary code "2222" for 300 days. The lock is changed back, and three
   drivers report "1111". The review is empty, and the sheet still gives "2222". The driver who has
   that stop sees `same` on their tip, as if it had been taken up. Where there's no standing note,
   such tips make a proposal, but it doesn't mention the temporary note, and there's no contradiction.
2. **A dispatcher can't look up a standing note while its place has a temporary one.** In that
   building, `GET /places/:id/notes` gives only "2222". So they can't check the code that will come
   back, or see what they'd be replacing, unless the review happens to list it.
3. **A stop at a building doesn't warn of the exceptions inside it.** A building has the code "old",
   and its only entrance has "new". A round with the building as its stop gets "old" alone, and
   neither the sheet nor the reply to the dispatcher mentions the other.
4. **Losing a line break can change how a code reads.** "Gate code 12", with "3 floors up" on the
   next line, is published as "Gate code 12 3 floors up".
5. **Characters that can't be seen count as text.** Building "12" with a left-to-right mark (U+200E)
   after it, as pasted text can have, is a second place with none of the first one's notes. A
   zero-width space alone is accepted as a building's name, and as entry instructions.
6. **A round can be given to a disabled driver.** The reply is 200, with no warning.

### What was tried
- Upgrades from the two earlier layouts of the data (0916260 and a76dd64), after a clean stop and
  after a kill. Tips, dismissals, notes, rounds, members and sessions were kept. The older builds then
  refused to start on data that had a temporary note.
- A data folder behind a link, and one that was replaced while in use, after which writes got 503.
  Files that couldn't grow, after which writes got 507, and all 12,372 acknowledged places were kept.
- A temporary note for a street that dismissed 30,000 of the longest tips, or 75,000 short ones. A
  note with 20,000 exceptions. Deleting 150 of the largest rounds at startup, which left the others.
- 200 drivers with 3.2 million settled tips, where a page of the review took 6 seconds. Fifty callers
  who tipped and read sheets while eight reviewed or published, of whom none was refused.
- Paging one item at a time through the longest and oddest names, and another member's cursor. One
  idempotency key on other places, callers and passwords. Odd member names and ids, staff acting on
  their own accounts, odd clock times and JSON shapes, and the example in README.md.

# Reviews

## 2027-01-09, of b6590ff
One small bug, at a size that few depots will reach. No wrong advice, panic or breach of rule 2 was
seen.

### Bug: a code can't be changed in a building of the size that NOTES.md allows
- **Input.** One building has 10,000 flats behind 10 entrances, and every name is 200 bytes. Four
  drivers each send the same entry instructions, of 1,000 bytes, for every flat. The dispatcher
  publishes those for the building, which works, and then publishes `"new"` there.
- **Right answer.** 200, and the flats get the new code. NOTES.md says that with the longest texts a
  decision "has room for about 10,000 doors with four tips each", and fails only "far past that".
- **What it did.** 413 `too_large` in one run, and 422 `over_cpu` in another. The flats kept the old
  code. Withdrawing the note and dismissing its advice got 413 too. At 8,500 and 9,000 flats
  publishing got 422, and at 8,000 it worked. At 10,000 it worked with short texts, with the longest
  desk hours, or with the four tips on four topics.

### For the owner to decide
NOTES.md allows each of these, but each could hurt a user. All were seen in the built program.
1. **A driver can find the standing code behind a temporary one.** A building has the standing code
   "0731" and a temporary code for today, so the sheet of a driver with a flat there has only the
   temporary one. That driver sent "0000" to "9999" as tips, and read `GET /tips` after each. It took
   5 seconds, nothing was refused, and only "0731" got `same`. Each guess replaces the last, so a
   dispatcher sees just one tip. This is the second open question in NOTES.md.
2. **One driver can outweigh several, by visiting more doors.** SPEC.md says that one driver's
   repeated reports are one source. Eight drivers say "front" at a flat each, and it's proposed for
   the building. A ninth says "rear" at five other flats, and the building leaves the review. In
   another building, Ann says "rear" at eight flats and Bo at one of those, while four other drivers
   say "front" at four more. "Rear" is proposed, on two drivers against four, with four dissenting
   doors and no contradiction.
3. **Publishing doesn't warn that a temporary note hides the new one.** A building has a temporary
   code for the next 300 days, and the dispatcher publishes a new standing code there. The reply is
   200 with `"exceptions": []`, yet the temporary code still applies. The reply is the same if it's a
   flat inside that has the temporary code.
4. **A dispatcher's slip dismisses the tips that would show it.** Two drivers confirm a building's
   code "4711", and the dispatcher mistypes it as "4171". The review is then empty. Or two drivers'
   `garage` is proposed, and the dispatcher publishes it for today on the whole street and cancels at
   once. The proposal is gone until they both send it again.
5. **One flat can be entered as two doors, for good.** Flat 4 behind entrance A has the exception
   "rear". Adding flat 4 without its entrance makes a second door with no warning, and that gets the
   building's "front". Neither can be removed or merged.
6. **Disabling an account leaves its tips in force.** Two disabled drivers still made a proposal,
   and the review didn't say that they were disabled.

### What was tried
- 30,000 random tips, notes, temporary notes, dismissals and withdrawals on 250 streets, with ten
  kills among them, against a fresh model of NOTES.md. The review, sheets, `note_says`, dismissals and
  paging agreed at all 5,000 comparisons.
- Missing, unknown and repeated fields, dates from year 0 to 9999, bad cursors, and names with NULs.
  Over 15,000 entrance names with odd case and accents, of which each that was accepted could be
  published again as it came back.
- Strangers, drivers on dispatchers' routes, disabled and reset accounts, and repeated idempotency
  keys. Sixteen overlapping temporary notes at once, of which one was saved.
- A kill under load, which kept all 3,607 acknowledged places. A second server on the same data, which
  was refused. A journal cut in half was refused after a clean stop. After a kill, the store started
  with the half that was left, and logged only its torn last line, so check a copy of a live folder.
- A change of `TIME_ZONE`, and in a scene, a midnight at which the clocks go back, and tips at 30, 60
  and 90 days.
- A round of 1,000 stops, and a driver's 20,000th tip. With 200,000 flats and 800,000 settled tips, a
  page of the review took 3 seconds, and so did a restart.

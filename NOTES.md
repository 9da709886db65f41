# Notes

## Rules that must always hold
1. A door's own exception, standing or temporary, always beats advice from its entrance, building or
   street.
2. A driver reads entry instructions only for stops that are assigned to them today, and temporary
   ones only on one of the note's days. They learn nothing of any entry note beyond those on their
   sheet for today.
3. However often a driver reports something, they count as one source, and nothing is proposed on
   one driver's word.
4. Advice is proposed for a whole building or entrance only on recent tips, either about that place
   itself or from several of its doors that agree.
5. No other driver sees a tip, and only a dispatcher can publish a note or assign a stop.
6. A driver's sheet has all the advice that applies to each stop, and says nothing twice.
7. What the service has acknowledged is never lost. The expiry of a tip, a round or a temporary note
   isn't a loss.
8. Publishing or withdrawing a note never stops a tip about another place from counting there, unless
   the advice there has changed.
9. No round is deleted for its age before it's 90 days old.
10. A door with a standing exception has no say in lifting to the place that it's an exception to.
11. Temporary advice is never given for a day outside its dates, and never changes a standing note.
12. A tip is never marked `same` unless the standing advice at its place agrees with it, nor
    `different` unless it disagrees.
13. Reading a list of tips changes no tip and no note.
14. Every tip that disputes a temporary note shows in the review, unless its building or street is
    listed as too large.
15. No saved place, note or tip is lost or moved because names are compared differently.

## Other rules
Places and advice
- Only dispatchers add places, and none is renamed or removed. README.md says which names are the
  same, and the first spelling is shown.
- Places that were saved before they matched stay apart. A name that differs from one of theirs only
  in case or extra spaces finds that one. Any other spelling finds the oldest that has the rest of
  the address, or else adds the rest to the oldest. So if only "12 A" has flat 5, adding flat 5 of
  "12A" makes a new flat there.
- A blank name that was saved earlier is still found by its old spelling, and a blank tip can still
  be dismissed. Blank advice can't be published, as a standing note or a temporary one.
- Apartment 4 with its entrance and without it are two doors. An exception on one doesn't apply to
  the other, and they can't be merged.
- Tips agree if they're equal once tidied. An entrance's name is put in lower case, with "ß" as
  "ss". Desk hours are sorted and merged, and entry instructions keep their case but not their line
  breaks. A shift past midnight is written as two.
- Entry instructions have to be the same but for extra spaces. "Code 4711" contradicts "code 4711"
  and "Code 47 11", and so does an accent that's typed as two characters instead of one.
- Any member, even a dispatcher, may tip about any place, assigned to them or not.
- Dispatchers see every tip, and who sent it.
- Drivers can't read back the entry instructions in their own tips.

A member's own tips
- Each has `note_says`, which is `same` if it agrees with the standing note that applies at its place
  as the list is read, and `different` if it doesn't. It's left out if no standing note applies.
- It's never compared with a temporary note. Dismissals play no part, nor whose tips led to the note.
- A driver's entry tip has it only while its own place is one of their stops today, and no temporary
  entry note applies there today (rule 2). A stop inside that place or around it isn't enough. A
  dispatcher's has it anywhere, whatever temporary notes there are.

Temporary notes
- A note is *standing* unless it's published for certain days. Both its first and its last day are
  included, and are dates at the depot.
- After the checks of caller, body and place, publishing one gets 400 `bad_period` if its first day
  is before today, or its last is before its first or more than 365 days after today. Otherwise it
  gets 409 `overlap` if it shares a day with another at that place on that topic, whatever they say.
- Its `exceptions` are the standing notes further inside. Temporary ones aren't listed, though they
  win there too.
- For a date and a topic, the nearest place with a standing note or a temporary one for that date
  gives the advice. If it has both, the temporary one wins.
- It ends at the depot's midnight after its last day. It then shows nowhere, even on sheets for past
  dates, cancelling it gets 404, and the service deletes it within a day of running.
- Dispatchers' list has those that haven't ended, by first day and then by order of publishing.
- The reply to publishing a standing note has `temporary_notes`, which is the part of that list that's
  on its topic and at its place or inside it, whatever they say. They stay in force.
- A tip is an *echo* if it says the same as the temporary note that applies today at its own place,
  and the standing advice there is different or missing.
- A tip that's an echo when it's sent replaces the driver's last one, but is saved as dismissed for
  its own place, and so further out. The driver can't tell.
- Publishing a temporary note that starts today dismisses, in the same way, the tips that are echoes
  afterward and weren't before. So a nearer note that repeats the advice doesn't dismiss a tip that
  was an echo already.
- Temporary notes dismiss nothing else, and bring no tip back. One that's published ahead dismisses
  nothing when it starts, since earlier tips were about ordinary days.
- A tip *disputes* the temporary note that applies today at its own place if it says something else,
  still counts there, and was sent after the note was published, on one of its days. Times are kept
  to the millisecond, and a tip from the same millisecond as the note counts as earlier.
- The review has one dispute for each place and topic with such tips, and one is enough to list its
  building or street. Within one, topics come in the order of their first tips, going by place, and
  each topic's disputes are by place.
- Proposals, contradictions, and publishing or withdrawing a standing note go by standing notes
  alone. So under Weighing and Deciding, a note is a standing one.

Weighing
- A tip weighs 3 for 30 days, then 2, and then 1. At 90 days it's deleted. Standing notes never
  expire.
- Advice leads at a place if it weighs at least twice as much as all other advice there together.
  It's proposed for that place if it also has two drivers.
- A door is an apartment or an entrance with tips of its own. Advice is lifted to an entrance or a
  building if it leads at three doors or more, and at two thirds of the doors that have tips on that
  topic, with two drivers among those doors. A place's own agreed tips come before that.
- Lifting counts doors and not drivers, since reports on different doors aren't repeats. If eight
  drivers say "front" at a door each, one who says "rear" at five more doors stops that proposal, and
  no contradiction is shown.
- Where a note applies at a building or an entrance, even an inherited one, lifting to it leaves out
  each door that gets different advice from a nearer note. Such a door counts neither for nor against,
  in a proposal or in a contradiction, and its tips still count for the door itself. A door whose
  nearer note says the same does count, and so does every door where no note applies at the place.
- Doors that are all behind one entrance lift advice only to it, unless the building has nothing
  else. That goes by the building's places, whatever tips or notes they have.
- Nothing is lifted to a street, though a street may have tips and notes of its own.
- Advice isn't proposed where it already applies, or would through a proposal further out.
- There's a contradiction wherever a place's tips, its doors' shared advice and the note that applies
  there don't all agree. One tip is enough. Doors may differ from each other without one.

Deciding
- A dispatcher may publish advice that nobody proposed. The last to publish wins.
- Dismissing advice at a place stops the tips for it from counting there or further out. Tips about
  a door inside it still count for that door, so it still counts against lifting other advice. A tip
  that's sent again counts afresh.
- Publishing dismisses, for that place, the tips on that topic that disagree.
- Replacing or withdrawing a note also dismisses its advice at each place where that applied and no
  longer does. So a door that has a nearer note, or inherits the same advice, keeps its tips.
- A place's first note on a topic does the same to any advice that the place inherited.
- A door without a note of its own follows its building when that changes. Its tips for the old
  advice are dismissed, however fresh, and aren't proposed as an exception.
- A door's note stays until it's withdrawn, even while its building's says the same.

Rounds and accounts
- A stop is a building, an entrance or an apartment. It gets the advice of the places around it, and
  not of those inside it. It may be on several rounds, or twice on one.
- A day is a calendar day in the depot's time zone, so a night shift needs its stops on both dates.
- A round is too old once its date is 90 days or more before today. It then reads as a day with no
  stops, to dispatchers and on the driver's sheet, and the service deletes it within a day of running.
- Setting a round for such a date, even an empty one, gets 400 `round_too_old`. Any other refusal
  comes first.
- A sheet for another day shows the standing notes as they are now, and the temporary notes for its
  own date, without entry instructions.
- Each stop's `temporary` has the topic and last day of each temporary note that applies there, even
  one that says the same as the standing note. The order is entrance, parking, front desk and entry,
  which is left out unless the sheet is today's.
- Only people whom a dispatcher adds may join.
- The admin is a dispatcher who also manages dispatchers. Dispatchers manage only drivers, and know
  a driver's password until the driver changes it.
- A disabled driver's tips count until they expire or are dismissed.

Limits
- A name takes up to 200 bytes, entry instructions 1,000, desk hours 50 shifts and a round 1,000
  stops. A driver may have 20,000 tips.
- A building is reviewed whole, and a decision is one change. With the longest texts, both have room
  for 4,000 doors with four tips each. A decision about a street has that room for all its buildings
  together. Past that, a decision may fail, and then saves nothing.
- A building or street is too large to review past about 21,000 of the longest tips, or 75,000 short
  ones, not counting those that are dismissed for their own place. A street has only its own tips.
  It's then listed with `"too_large": true` and empty lists, even if it has nothing to decide, and the
  pages go on. Other items have no `too_large`.
- A page of the review has 30 seconds, in which it passes over any buildings with nothing to decide.
  That's enough for over a million such tips.
- Publishing a temporary note is one change too, even for a street. With the longest texts, it has
  room to dismiss about 30,000 tips.

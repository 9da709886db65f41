# Notes

## Rules that must always hold
1. A door's own exception, standing or temporary, always beats advice from its entrance, building or
   street.
2. A driver reads entry instructions only for stops that are assigned to them today, and learns
   nothing of any entry note beyond those on their sheet for today.
3. However often a driver reports something, they count as one source, and nothing is proposed on
   one driver's word.
4. Advice is proposed for a whole building or entrance only on recent tips, either about that place
   itself or from several of its doors that agree. A door with a standing exception to that place
   has no say in it.
5. No other driver sees a tip, and only a dispatcher can publish a note or assign a stop.
6. A driver's sheet has all the advice that applies to each stop, and says nothing twice.
7. What the service has acknowledged is never lost or moved to another place, even if names come to
   be compared differently. Only tips, rounds and temporary notes expire, and no round does before
   it's 90 days old.
8. Publishing or withdrawing a note never stops a tip about another place from counting there,
   unless the advice there has changed.
9. Temporary advice is never given for a day outside its dates, and never changes a standing note.
10. A tip's `note_says` is never `same` unless the standing advice at its place agrees with it, nor
    `different` unless it disagrees. Working that out changes no tip and no note.
11. Every tip that disputes a temporary note shows in the review, unless its building or street is
    listed as too large.

## Other rules
Places
- A place is shown in its first spelling, and can't be renamed, merged or removed. Apartment 4 with
  its entrance and without it are two doors, so an exception on one doesn't apply to the other.
- Places that were saved before their names matched stay apart, and an old spelling picks its own
  place, whatever its case or extra spaces. So if only "12 A" has flat 5, adding flat 5 of "12A"
  makes a new flat there. Any other spelling picks the oldest of those that have most of the
  address.
- A blank name that was saved earlier is still found by its old spelling, and a blank tip can still
  be dismissed.

Tips
- Any member, even a dispatcher, may tip about any place, assigned to them or not. A disabled
  driver's tips count until they expire or are dismissed.
- Tips agree if they're equal once tidied. An entrance's name is put in lower case, with "ß" as
  "ss". Desk hours are sorted and merged, and a shift past midnight is written as two.
- Entry instructions lose only their extra spaces and line breaks. "Code 4711" contradicts
  "code 4711" and "Code 47 11", and so does an accent that's typed as two characters instead of one.
- A member's own list shows neither the entry instructions in their tips nor whether one was
  dismissed. Dismissals play no part in `note_says`, and a dispatcher's entry tip has it anywhere.

Weighing, for which a note is always a standing one
- A tip weighs 3 for 30 days, then 2 for 30 more, and then 1. At 90 days it's deleted.
- Advice *leads* at a place if it weighs at least twice as much as all other advice there together.
  It's proposed for that place if it also has two drivers.
- A *door* is an apartment or an entrance with tips of its own. Advice is *lifted* to an entrance or
  a building if it leads at three doors or more, and at two thirds of the doors that have tips on
  that topic, with two drivers among those doors. A place's own agreed tips come before that, and
  nothing is lifted to a street.
- Lifting counts doors and not drivers, since reports on different doors aren't repeats. If eight
  drivers say "front" at a door each, one who says "rear" at five more doors stops that proposal,
  and no contradiction is shown.
- Where a note applies at a building or an entrance, even an inherited one, lifting to it leaves out
  each door that gets different advice from a nearer note. Such a door counts neither for nor
  against, in a proposal or in a contradiction, and its tips still count for the door itself. A door
  whose nearer note says the same does count, and so does every door where no note applies at the
  place.
- Doors that are all behind one entrance lift advice only to it, unless the building has nothing
  else. That goes by the building's places, whatever tips or notes they have.
- Advice isn't proposed where it already applies, or would through a proposal further out.
- One tip is enough for a contradiction, but doors may differ from each other without one.

Deciding, for which a note is always a standing one
- A dispatcher may publish advice that nobody proposed. The last to publish wins. A door's note
  stays until it's withdrawn, even while its building's says the same.
- Dismissing advice at a place stops the tips for it from counting there or further out. Tips about
  a door inside it still count for that door, so it still counts against lifting other advice. A tip
  that's sent again counts afresh.
- Publishing dismisses, for that place, the tips on that topic that disagree.
- Publishing or withdrawing a note also dismisses the advice that applied before, even if it was
  inherited, at each place where it no longer does. So a door that follows its building loses its
  tips for the old advice, however fresh. One that has a nearer note, or inherits the same advice,
  keeps them.

Temporary notes
- If a place has both a standing note and a temporary one for a date, the temporary one wins.
- After the checks of caller, body and place, publishing one gets 400 `bad_period` if its first day
  is before today, or its last is before its first or more than 365 days after today. Otherwise it
  gets 409 `overlap` if it shares a day with another at that place on that topic, whatever they say.
- It ends at the depot's midnight after its last day. It then shows nowhere, even on sheets for past
  dates, cancelling it gets 404, and the service deletes it within a day of running.
- Dispatchers' lists of them are by first day, and then by order of publishing.
- A tip is an *echo* if it says the same as the temporary note that applies today at its own place,
  and the standing advice there is different or missing. One that's an echo when it's sent replaces
  the driver's last tip, but is saved as dismissed for its own place.
- Publishing a note that starts today dismisses, in the same way, the tips that are echoes afterward
  and weren't before. Temporary notes dismiss nothing else, and bring no tip back. So one that's
  published ahead dismisses nothing when it starts, since earlier tips were about ordinary days.

Disputes
- A tip *disputes* the temporary note that applies today at its own place if it says something else,
  still counts there, and was sent after the note was published, on one of its days. Times are kept
  to the millisecond, so a tip that's saved in the same millisecond as the note counts as earlier.
- There's one dispute for each place and topic with such tips.
- Within a building or street, topics have no fixed order. They come in the order of their first
  tips that still count, going by place, and each topic's disputes are by place. Proposals and
  contradictions are ordered in the same way.

Rounds and sheets
- A stop is a building, an entrance or an apartment. It gets the advice of the places around it, and
  not of those inside it. It may be on several rounds, or twice on one.
- A round is for one calendar day at the depot, so a night shift needs its stops on both dates.
- A round is too old once its date is 90 days or more before today. It then reads as a day with no
  stops, to dispatchers and on the driver's sheet, and the service deletes it within a day of
  running. Setting one for such a date, even an empty one, gets 400 `round_too_old`, after any other
  refusal.
- A sheet for another day shows the standing notes as they are now, and the temporary notes for its
  own date.
- A stop's `temporary` lists even a note that says the same as the standing one. The order is
  entrance, parking, front desk and entry, which is left out unless the sheet is today's.

Accounts
- Only people whom a dispatcher adds may join. The admin is a dispatcher who also manages
  dispatchers.
- Dispatchers manage only drivers. They know a driver's password until the driver changes it, and
  can reset it and then log in as that driver.

Limits
- A name takes up to 200 bytes, entry instructions 1,000, desk hours 50 shifts and a round 1,000
  stops. A driver may have 20,000 tips.
- A building is reviewed whole, and a decision is one change. With the longest texts, both have room
  for 4,000 doors with four tips each. A decision about a street has that room for all its buildings
  together, and publishing a temporary note has room to dismiss about 30,000 tips. Past that, a
  decision may fail, and then saves nothing.
- A building or street is too large to review past about 21,000 of the longest tips, or 75,000 short
  ones, not counting those that are dismissed for their own place. A street has only its own tips.
  It's then listed even if it has nothing to decide, and the pages go on. Other items have no
  `too_large`.
- A page of the review has 30 seconds, in which it passes over any buildings with nothing to decide.
  That's enough for over a million tips.

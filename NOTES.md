# Notes

## Open questions
SPEC.md is a short brief. These are the answers that the program gives until the owner says otherwise.

- **How many is "several", and how old is "recent"?** Three doors, and 90 days. A proposal also needs
  two different drivers.
- **When is "that day"?** The calendar day in the depot's time zone, so a night shift needs its stops
  on both dates.
- **May drivers read back entry instructions that they wrote themselves?** No. The spec makes no
  exception for them, and a list of one's own tips would be a list of door codes.
- **Are tips private from dispatchers too?** No, only from other drivers. A dispatcher has to see what
  was reported, and by whom, to settle a contradiction.
- **Who may join?** Only people whom a dispatcher adds. With open sign-up, one person could be many
  "independent" sources.

## Rules that must always hold
1. A door's own exception always beats advice from its entrance, building or street.
2. A driver reads entry instructions only for stops that are assigned to them today.
3. However often a driver reports something, they count as one source, and nothing is proposed on
   one driver's word.
4. Advice is proposed for a whole building or entrance only on recent tips, either about that place
   itself or from several of its doors that agree.
5. No other driver sees a tip, and only a dispatcher can publish a note or assign a stop.
6. A driver's sheet has all the advice that applies to each stop, and says nothing twice.
7. What the service has acknowledged is never lost.

// Tells a member how their tip compares with the standing note that applies at its place.
import json { Json }
import ./access { Dispatcher }
import ./advice { Advice }
import ./notes { Notes }
import ./paths { Path }
import ./rounds { Round }

pub type NoteSays = same | different
pub NoteSays is Json

// Is none if there's nothing to tell. The answer would confirm a guessed code, so for entry
// instructions it's only given to a dispatcher, or where today's sheet has the standing note.
pub fn of(notes: Notes, by: Dispatcher?, round: Round, advice: Advice, place: Path) -> NoteSays? {
  if advice.is_private() and by is none {
    if not (round.is_today() and round.stops.has(place)) { return none }
    on_sheet = notes.nearest_on(place, :entry, round.today, round.today)
    if on_sheet?.last_day is not none { return none }
  }

  standing = try notes.nearest_standing(place, advice.topic())
  if standing.note.advice == advice { :same } else { :different }
}

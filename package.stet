stet 55 sha384:26ddffcae810c9e652173bd82c143449b901fbec22662ef3d37be99e9c436ea6b13803723d2f2c6d0cbd96cded67af8a

// All that this program may access. If its code needs more, stet check says what to add.
limits src/main.stet
  may listen on ($HOST or 127.0.0.1):($PORT or 8080)
  may read $BACKUP_SENT
  // `including` lets an operator link a subfolder to another disk, which they name in MORE_DATA.
  may edit ($DATA or data) including $MORE_DATA
  nobody may use saved_state.Tx.skip_proof
  // These need no dispatcher's permission. Before another module uses one to make a reply, add that
  // reply to src/privacy.stet.
  only src/note_routes, src/privacy may use src/notes.Notes.public_note_today
  only src/sheet, src/note_says may use src/notes.Notes.nearest_on
  only src/note_says may use src/notes.Notes.nearest_standing
  only src/notes may use src/temporary_notes.TemporaryNotes.own
  only src/sheet_routes, src/privacy may use src/sheet.of, src/sheet.temporary_at_stop
  only src/privacy may use src/sheet.advice_at_stop
  only src/tip_routes, src/privacy may use src/note_says.of
  only src/tip_routes may use src/tips.Tips.own, src/tips.Tips.expiries
  only src/round_routes may use src/rounds.Rounds.too_old
  only src/temporary_note_routes may use src/temporary_notes.TemporaryNotes.ended
  only src/state may use src/tips.Tips.count_from, src/notes.Notes.is_echo

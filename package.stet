stet 55 sha384:26ddffcae810c9e652173bd82c143449b901fbec22662ef3d37be99e9c436ea6b13803723d2f2c6d0cbd96cded67af8a

// All that this program may access. If its code needs more, stet check says what to add.
limits src/main.stet
  may listen on ($HOST or 127.0.0.1):($PORT or 8080)
  may read $BACKUP_SENT
  // `including` lets an operator link a subfolder to another disk, which they name in MORE_DATA.
  may edit ($DATA or data) including $MORE_DATA
  // A plain SignedIn would let in someone who has only an invitation.
  only src/access may use http.SignedIn.admit
  // Any other module could read a new token's hash, or sign someone in its own way.
  only src/tokens, src/main may use auth.new_token  // http.serve calls it for src/main.
  only src/access may use auth.by_hash, auth.by_proof
  // A forecast is only advice, so no route that decides anything can ask for one.
  only src/main may use src/forecasts.stet
  only src/forecasts may use src/forecast_replies.stet
  only src/forecast_replies may use src/forecast_warnings.stet
  only src/forecasts, src/forecast_replies, src/forecast_warnings may use src/forecast_jobs.stet
  only src/forecast_jobs, src/dispatch, src/critical_path may use src/dispatch.stet, src/timetable.stet
  only src/main, src/forecasts may use src/forecast_turns.stet
  nobody may use saved_state.Tx.skip_proof

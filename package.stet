stet 55 sha384:26ddffcae810c9e652173bd82c143449b901fbec22662ef3d37be99e9c436ea6b13803723d2f2c6d0cbd96cded67af8a

// All that this program may access. If its code needs more, stet check says what to add.
limits src/main.stet
  may listen on ($HOST or 127.0.0.1):($PORT or 8080)
  may read $BACKUP_SENT
  // `including` lets an operator link a subfolder to another disk, which they name in MORE_DATA.
  may edit ($DATA or data) including $MORE_DATA
  // That would let a route out of the proofs of `State.rules`.
  nobody may use saved_state.Tx.skip_proof
  // These could take away the last head setter, in ways that `State.rules` doesn't see.
  nobody may use members.delete_account, members.disable
  only src/accounts may use members.allowed_by_app
  // A route that read the clock itself could do so before it read the data.
  only src/present, test/, deps/server may use Clock.now
  // Routes call `advice_response.current`, so that they can't work out advice inside a change.
  only src/advice_response, src/privacy may use src/advice_response.for_viewer

stet 55 sha384:26ddffcae810c9e652173bd82c143449b901fbec22662ef3d37be99e9c436ea6b13803723d2f2c6d0cbd96cded67af8a

// All that this program may access. If its code needs more, stet check says what to add.
limits src/main.stet
  may listen on ($HOST or 127.0.0.1):($PORT or 8080)
  may read $BACKUP_SENT
  // `including` lets an operator link a subfolder to another disk, which they name in MORE_DATA.
  may edit ($DATA or data) including $MORE_DATA
  nobody may use saved_state.Tx.skip_proof
  // These discard a change without failing it, so a sitter could get 201 for an unsaved log.
  nobody may use saved_state.Tx.rollback, saved_state.Tx.dry_run
  only src/join_code may use settings.Secret.expose
  // These would make an account without asking for the join code.
  nobody may use members.sign_up, members.sign_up_and_log_in, members.add_account
  nobody may use members.sign_up_as_guest, members.sign_up_with_identity
  // This would let a stolen token outlast a change of password.
  nobody may use members.keep_session_after_new_password

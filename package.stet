stet 55 sha384:26ddffcae810c9e652173bd82c143449b901fbec22662ef3d37be99e9c436ea6b13803723d2f2c6d0cbd96cded67af8a

// All that this program may access. If its code needs more, stet check says what to add.
limits src/main.stet
  may listen on ($HOST or 127.0.0.1):($PORT or 8080)
  may read $BACKUP_SENT
  // `including` lets an operator link a subfolder to another disk, which they name in MORE_DATA.
  may edit ($DATA or data) including $MORE_DATA
  nobody may use saved_state.Tx.skip_proof
  // Anyone can make an account, so every other route has to ask for a role.
  only src/accounts may use http.SignedIn.admit
  only src/accounts, src/live may use http.Anyone.admit
  nobody may use http.IfSignedIn.admit, http.Visitor.admit, http.MaybeStaff.admit
  // These give a role without asking an admin.
  only src/main may use members.add_admin_from_env, members.add_admin_from_env_with
  // An account's name is all that the history shows of it, so it's never freed for someone else.
  nobody may use members.set_name, members.change_name
  nobody may use members.remove_account, members.delete_account

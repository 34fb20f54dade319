stet 55 sha384:26ddffcae810c9e652173bd82c143449b901fbec22662ef3d37be99e9c436ea6b13803723d2f2c6d0cbd96cded67af8a

// All that this program may access. If its code needs more, stet check says what to add.
limits src/main.stet
  may listen on ($HOST or 127.0.0.1):($PORT or 8080)
  may read $BACKUP_SENT
  // `including` lets an operator link a subfolder to another disk, which they name in MORE_DATA.
  may edit ($DATA or data) including $MORE_DATA
  // A change that called this would be left out of the proofs of `State.rules`.
  nobody may use saved_state.Tx.skip_proof
  // The rules take a change's user and role on trust. These would let a route make its caller an
  // analyst, or act as someone else.
  nobody may use members.set_role, saved_state.Tx.act_for, other opt-outs
  // These would let a route remove an analyst, free their name or bring them back.
  nobody may use members.remove_account, members.delete_account, members.enable
  // Analysts come and go only at the start. A claim in main keeps its requests from these too.
  only src/analysts may use members.allowed_by_app, members.disable
  only src/analysts may use members.add_admin_from_env, members.add_admin_from_env_with
  only src/main may use src/analysts.stet

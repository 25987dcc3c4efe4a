stet 55 sha384:26ddffcae810c9e652173bd82c143449b901fbec22662ef3d37be99e9c436ea6b13803723d2f2c6d0cbd96cded67af8a

// All that this program may access.
limits src/main.stet
  may listen on ($HOST or 127.0.0.1):($PORT or 8080)
  may connect to $DATABASE_URL

  // One file says which rows a statement can reach. Plain SQL can reach any.
  only src/access may use server/tables
  only src/ledger may use db.unchecked  // for its groups' keys
  only src/ledger may use src/holes.save, src/holes.remove  // under the dock's lock
  only src/ledger may use src/corrections.replace_events, src/corrections.save_revision
  only src/corrections may use src/access.events_for, src/access.revisions_for
  only src/eras may use src/access.latest_eras_for, src/access.past_eras_for, src/access.eras_to_close
  only src/operators may use members.allowed_by_app  // since operators remove their equals

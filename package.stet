stet 55 sha384:26ddffcae810c9e652173bd82c143449b901fbec22662ef3d37be99e9c436ea6b13803723d2f2c6d0cbd96cded67af8a

// All that this program may access. If its code needs more, stet check says what to add.
limits src/main.stet
  may listen on ($HOST or 127.0.0.1):($PORT or 8080)
  may connect to $DATABASE_URL

  // One file says which rows a statement can reach. Plain SQL can reach any.
  only src/access may use server/tables
  only src/scheduling may use src/access.own_visits
  only src/visits may use src/access.changeable_visits
  only src/visits, src/scheduling, src/assignments may use src/visits.change_visit
  only src/free_times may use src/access.rota_for_free_times
  nobody may use db.unchecked

  // The library's callers don't notice that a token has ended since the request was signed in.
  nobody may use http.SignedIn.admit, http.Staff.admit, http.MaybeStaff.admit, verbs.HasRole.admit

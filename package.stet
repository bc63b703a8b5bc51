stet 55 sha384:26ddffcae810c9e652173bd82c143449b901fbec22662ef3d37be99e9c436ea6b13803723d2f2c6d0cbd96cded67af8a

// All that this program may access.
limits src/main.stet
  may listen on ($HOST or 127.0.0.1):($PORT or 8080)
  may connect to $DATABASE_URL

  // One file says which rows a statement can reach.
  only src/access may use server/tables
  only src/publishing may use src/access.editable_posts, src/access.editable_limits

  // Work on a draft writes nothing that a member can read, until it's published.
  only src/members may use src/access.editable_members, src/access.member_accounts
  only src/committees may use src/access.editable_committees
  only src/preferences may use src/access.preferences_of
  only src/accounts may use src/access.accounts

  // The library's own callers don't look at a token again once a request has begun.
  nobody may use http.SignedIn.admit, http.Staff.admit, http.MaybeStaff.admit

  nobody may use db.unchecked

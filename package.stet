stet 55 sha384:26ddffcae810c9e652173bd82c143449b901fbec22662ef3d37be99e9c436ea6b13803723d2f2c6d0cbd96cded67af8a

// All that this program may access. If its code needs more, stet check says what to add.
limits src/main.stet
  may listen on ($HOST or 127.0.0.1):($PORT or 8080)
  may connect to $DATABASE_URL

  // One file says which rows a statement can reach.
  only src/access may use server/tables
  only src/decisions may use src/access.attachments_to_replace
  only src/weighings may use src/access.attachments_to_add, src/access.weighings_to_add
  only src/sample_keys may use src/access.missing_sample_keys
  nobody may use db.unchecked

  // One file words every refusal that has a code.
  only src/refusals may use error.new, error.bad_request, error.conflict, error.forbidden

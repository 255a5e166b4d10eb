stet 55 sha384:26ddffcae810c9e652173bd82c143449b901fbec22662ef3d37be99e9c436ea6b13803723d2f2c6d0cbd96cded67af8a

// All that this program may access. If its code needs more, stet check says what to add.
limits src/main.stet
  may listen on ($HOST or 127.0.0.1):($PORT or 8080)
  may connect to $DATABASE_URL

  // One file says which rows a statement can reach. Plain SQL can reach any.
  only src/access may use server/tables
  only src/survey may use src/access.chain_stock
  only src/trends may use src/access.all_stock

  // That reads every store's rows, which is too slow for a route that all staff may call.
  only src/markets may use src/survey.of_style
  only src/ledger may use src/access.stock, src/access.movements_to_add
  only src/counts may use src/ledger.correct
  nobody may use db.unchecked

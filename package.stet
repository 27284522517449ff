stet 55 sha384:26ddffcae810c9e652173bd82c143449b901fbec22662ef3d37be99e9c436ea6b13803723d2f2c6d0cbd96cded67af8a

// All that this program may access.
limits src/main.stet
  may listen on ($HOST or 127.0.0.1):($PORT or 8080)
  may connect to $DATABASE_URL
  may connect to $SMTP

  // A group's key can name any device, so only the module that keeps the rules may make one.
  only src/device_store may use db.unchecked
  only src/device_store, src/history, src/releases may use server/tables
  only src/codes may use server/email_codes

# Reviews

## 2027-01-07, at 0d88358
One small bug. Nothing that I tried got a token issued or honored against the rules.

### What I tried
I ran two copies of the built server on Postgres, with a local TLS mail relay. No browser was at hand, so I read the pages as HTML.
- README's curl example with a JSON token, most of the ticket's cases, and each staff and device route as a stranger, a device and a technician.
- Odd codes, forms, paths, bodies, serials, addresses, release names, staff names and settings. Also paging, expiry, the limits on mails, answers and check-ins, a proxy, and removing admins.
- A relay that bounces, defers or stalls, with good mail among the bad, and a kill during a send.
- Sixteen callers taking random steps on 24 devices, while copies and database connections were killed. Of 861 tokens that were honored, none was honored for two check-ins, or after a cancellation, a correction, a higher counter or a new owner. The records matched the history, and no code, token or key was in the log or the database.
- An upgrade from 7f1f470 with live codes and tokens, in another time zone. With 200,000 devices, a million history entries and 2,000 tokens on one device, each step of a downgrade took under 0.1 s.

### Bugs
1. **With a slow relay, a code is mailed after its request is closed or its release is revoked.**
   - Input: use a relay that waits 15 s before its greeting. Register S1 for ann@example.com at floor 7, and `POST /devices/S1/downgrades` with `{"release": 5}`. A second later, `DELETE /devices/S1/downgrades`, which gets 204. The relay has been given no mail yet.
   - Right answer: no mail. NOTES.md says "No code is mailed if the request is closed or the release is revoked before it goes out."
   - What it did: 14 s after the 204, the relay was given "Approve older firmware for device S1" for Ann, with a code and a link. The same happens if the release is revoked, or if the device is given to Bob, in which case the mail goes to Ann, who no longer owns it.
   - The harm is small, since approving with that code gets 409.

### For the owner to decide
README.md or NOTES.md allows each of these. I saw each happen, and each could hurt a user.
1. **A device that follows README.md can loop until it's locked out.** Register it with counter 400 when it has 40, and approve on the page. Each reply is `counter_behind` with `"token_waiting": true`, so it collects and presents again. After 300 rounds the history had 600 more entries, and even a plain check-in got 429. A device whose floor is below the token's release is likewise told `not_below_floor` with `token_waiting`. Should such a refusal say that a token is waiting?
2. **An owner can decline a release, and the device still goes back to it.** Approve 5 on the page, have support ask for 5 again, and decline that. The page says "You've declined the downgrade", and then the device collects the first token and is `honored`. Neither the look nor that page mentions the earlier approval.
3. **An approval can come to nothing, with nobody told.** If the device is at counter 41 and the record still says 40, the page says "It will do the rest itself". Its next check-in kills the token, and the history shows only `advanced`.
4. **Support isn't told that no mail went out.** A bounce gets 202, and so do the sixth and seventh asks in a row, which send nothing.
5. **A floor can drop past a revoked release.** With 4 revoked, a token took the floor from 7 to 3, so the device may install 4. The owner's page doesn't say so.
6. **A former owner's copy of the key still works.** After a sale it collected and spent the new owner's token. It then reported a floor and a counter of 9223372036854775807, and the new owner's page showed that floor. An admin can correct a counter, but not a floor.
7. **A late check-in makes the page wrong.** After a downgrade to 3, a report of floor 7 had the page give 3.0.0 as the oldest firmware allowed, and offer Approve for 5. That token then got `not_below_floor`.
8. **`honored` can be repeated after a cancellation.** The same check-in under the same idempotency key was told `honored` again, with nothing in the history. The service can't tell a lost reply from a device that has gone back and upgraded again.
9. **A higher counter under a reused idempotency key kills no token.** A report of 41 got 409 `key_reused`, and a token for 40 was then `honored`.

### Also noticed
Under the random load with nothing killed, about one call in 200 got 503. The log showed deadlocks on the table of codes, and Postgres errors in `CreatePredicateLock`. No rule was broken, and 48 callers at once on separate devices got no errors.

## 2027-01-07, at dc9e799
No new bug. The code is the same as in the review above, so its bug and its gaps are still open.

### What I tried
I ran the built server on Postgres, with a local TLS mail relay, and looked where that review didn't. Again no browser was at hand.
- A device's key revoked, and a technician or an admin removed, while their request's body was still arriving. All 12 calls got 401. An admin who kept adding technicians added none once removed.
- Staff named by email address, a technician's name as `ADMIN_NAME`, a removed admin's name in another case, and a device's key after its admin's new password.
- The link with tracking parameters and with webmail's headers, the form with stray cookies and credentials, and codes pasted with odd spaces and dashes.
- Release 0, paging from it to the largest number, an empty token, and the longest serial and non-ASCII release name in a real mail.
- A relay that was down for 200 s, after which the waiting mail came within two minutes. A code that was already mailed outlived 24 failed tries to send others, and 100 deferred mails held up a good one by under 3 s.
- A database outage, a restore from a backup, a copy frozen under load, and a revocation while 32 devices with tokens for that release checked in.
- A whole downgrade for each of 400 devices, 32 at a time. All were honored, with no errors.
- Staff's writes repeated under one idempotency key.

### For the owner to decide
The documents don't rule these out. I saw each happen.
1. **Restoring a backup brings dead tokens and codes back.** I took a `pg_dump`, spent a token, revoked release 4, and sold a device that had a request for 4. After a plain `pg_restore`, the token was `honored` a second time, and the former owner's code approved the revoked release. README.md says nothing about restores. It could say to repeat later revocations and sales, to cancel open downgrades, and to end the codes as `stet doc SQL-OPERATIONS.backups` shows.
2. **A retried ask undoes a decline or a cancellation.** `POST /devices/:serial/downgrades` ignores `idempotency-key`, though cancelling honors it. Ask under a key, cancel or have the owner decline, and repeat that ask: it opens a new request and mails a code, which got a token that was `honored`. After a sale, the repeat mails the new owner. Each still needs the owner's approval.
3. **`/healthz` says `ok` while the database can't be reached.** Check-ins, owners' answers and staff's calls all got 503 meanwhile, so a monitor or a load balancer that goes by it sees nothing wrong.
4. **The limit of five mails doesn't protect an owner's inbox.** It's for each request, so asking and cancelling in turn sent one owner 50 mails in a row for one device and release. It takes a technician's account.
5. **A release's name can tell an owner nothing.** A name of one space is accepted, and the page then shows a blank as the firmware that the device would go back to. With a release named `9` and a floor of 9 that no release has, it shows 9 for both. A name can't be changed.

# Reviews

## 2027-01-07, at 0d88358
One small bug. Nothing that I tried got a token issued or honored against the rules.

### What I tried
I ran two copies of the built server on Postgres, with a local TLS mail relay. No browser was at hand, so I read the pages as HTML.
- README's curl example with a JSON token, most of the ticket's cases, and each staff and device route as a stranger, a device and a technician.
- Odd codes, forms, paths, bodies, serials, addresses, release names, staff names and settings. Also paging, expiry, the limits on mails, answers and check-ins, a proxy, and removing admins.
- A relay that bounces, defers or stalls, with good mail among the bad, and a kill during a send.
- Sixteen callers taking random steps on 24 devices, while copies and database connections were killed. Of 861 tokens that were honored, none was honored for two check-ins, or after a cancellation, a correction, a higher counter or a new owner. The records matched the history, and no code, token or key was in the log or the database.
- An upgrade from 7f1f470 with live codes and tokens, in another time zone. With 200,000 devices, a million history entries and 2,000 tokens on one device, each step of a downgrade took under 0.1 s.

### Bugs
1. **With a slow relay, a code is mailed after its request is closed or its release is revoked.**
   - Input: use a relay that waits 15 s before its greeting. Register S1 for ann@example.com at floor 7, and `POST /devices/S1/downgrades` with `{"release": 5}`. A second later, `DELETE /devices/S1/downgrades`, which gets 204. The relay has been given no mail yet.
   - Right answer: no mail. NOTES.md says "No code is mailed if the request is closed or the release is revoked before it goes out."
   - What it did: 14 s after the 204, the relay was given "Approve older firmware for device S1" for Ann, with a code and a link. The same happens if the release is revoked, or if the device is given to Bob, in which case the mail goes to Ann, who no longer owns it.
   - The harm is small, since approving with that code gets 409.

### For the owner to decide
README.md or NOTES.md allows each of these. I saw each happen, and each could hurt a user.
1. **A device that follows README.md can loop until it's locked out.** Register it with counter 400 when it has 40, and approve on the page. Each reply is `counter_behind` with `"token_waiting": true`, so it collects and presents again. After 300 rounds the history had 600 more entries, and even a plain check-in got 429. A device whose floor is below the token's release is likewise told `not_below_floor` with `token_waiting`. Should such a refusal say that a token is waiting?
2. **An owner can decline a release, and the device still goes back to it.** Approve 5 on the page, have support ask for 5 again, and decline that. The page says "You've declined the downgrade", and then the device collects the first token and is `honored`. Neither the look nor that page mentions the earlier approval.
3. **An approval can come to nothing, with nobody told.** If the device is at counter 41 and the record still says 40, the page says "It will do the rest itself". Its next check-in kills the token, and the history shows only `advanced`.
4. **Support isn't told that no mail went out.** A bounce gets 202, and so do the sixth and seventh asks in a row, which send nothing.
5. **A floor can drop past a revoked release.** With 4 revoked, a token took the floor from 7 to 3, so the device may install 4. The owner's page doesn't say so.
6. **A former owner's copy of the key still works.** After a sale it collected and spent the new owner's token. It then reported a floor and a counter of 9223372036854775807, and the new owner's page showed that floor. An admin can correct a counter, but not a floor.
7. **A late check-in makes the page wrong.** After a downgrade to 3, a report of floor 7 had the page give 3.0.0 as the oldest firmware allowed, and offer Approve for 5. That token then got `not_below_floor`.
8. **`honored` can be repeated after a cancellation.** The same check-in under the same idempotency key was told `honored` again, with nothing in the history. The service can't tell a lost reply from a device that has gone back and upgraded again.
9. **A higher counter under a reused idempotency key kills no token.** A report of 41 got 409 `key_reused`, and a token for 40 was then `honored`.

### Also noticed
Under the random load with nothing killed, about one call in 200 got 503. The log showed deadlocks on the table of codes, and Postgres errors in `CreatePredicateLock`. No rule was broken, and 48 callers at once on separate devices got no errors.

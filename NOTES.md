# Notes

## Open questions
- **Should a decline from before rule 20 count?** That rule says yes, but an upgrade is meant to end nothing. For now it counts: the upgrade cancels a token only if its owner had already declined its release after approving it.
- **Should adding and removing a technician heed `idempotency-key`?** They ignore it, so a retried `POST /technicians` adds back one who was removed in between.

## Rules that must always hold
1. No token is issued for my device until I've entered the code that was mailed to me for that device and that release.
2. A token lowers the floor of its own device to exactly its release, and nothing else lowers a floor.
3. No token is issued or honored for a release that the maker has revoked.
4. A token is honored at most once.
5. Once my device has reported a security counter higher than the one recorded at issue, the token is dead for good.
6. Once a device changes hands, the codes and tokens from before are dead for good, even if it comes back to the same owner.
7. Every token that a device presents is in its history, with what came of it.
8. A request yields at most one token, and once it's closed it never comes back.
9. A revocation can't be undone, and history entries are only ever added.
10. A code, a token or a device's key is only shown to the one it's issued to. It's never stored or logged.
11. Someone who isn't staff and has no code learns nothing about a request.
12. No token is honored for a release above the floor that my device reports with it, or first honored once it has expired.
13. Only an admin's correction lowers a recorded counter, and no correction ever brings a dead token back.
14. A removed admin can do nothing, and there's always an admin left.
15. However often its token is collected, one approval lowers a floor at most once, and only my device is ever given that token.
16. A request or a token that's been declined or cancelled is dead for good.
17. Opening a link changes nothing.
18. The device and the release that I'm shown are the ones that my answer applies to.
19. Until I answer, my request and its codes stay as they were.
20. Once I've declined a release, no token that I approved for it earlier is ever spent.
21. A restore that follows README.md brings no token, request or code back to life.
22. Repeating an ask never opens a request.

## Other rules
- There's one line of firmware: one service has one maker and one series of releases, which fits all of its devices.
- The counter at issue is the highest that the device had reported since it was registered or last corrected, or the one that it was given then. If it had advanced without checking in, the token is refused, and the owner needs a new one.
- A check-in raises the recorded floor and counter to what it reports, even if its token is refused.
- A release has to be below the recorded floor when it's asked for, approved and redeemed. When it's redeemed it may equal the reported floor, but one above that gets `not_below_floor`, and the token stays unspent.
- A token that's presented with a lower counter than it has is refused, and stays unspent.
- Only a token's own release is checked for revocation, so a floor may drop past a revoked one.
- When several refusals apply, the first of these is given: `unknown_token`, `already_used`, `owner_changed`, `counter_corrected`, `counter_advanced`, `release_revoked`, `expired`, `cancelled`, `counter_behind`, `not_below_floor`.
- A token lasts 14 days from its issue, or the `TOKEN_SECONDS` of the copy that issued it. Its end is fixed then, and from that moment it gets `expired`. Tokens from before they had an end last 14 days from the upgrade that gave them one.
- An admin can correct a recorded counter, up or down. That goes in the history with their name, and kills the device's unspent tokens for good. Its floor, key and waiting requests stay. Giving it the counter that it has is no change.
- Check-ins aren't numbered. So a report of the old floor that arrives after a downgrade is taken for an upgrade: the recorded floor goes back up, and only another token lowers it.
- A check-in that's turned away unread, as for a bad key or body, a reused idempotency key or its rate, reports no counter, presents no token and isn't in the history.
- A device can have requests for several releases, and several live tokens. Each needs its own approval, and using one doesn't end those from the JSON route.
- An unspent token from the page is cancelled when a later one is approved there for that device, or another of the device's tokens is honored. That adds nothing to the history. A retry that's told `honored` again cancels nothing.
- A technician can cancel a device's downgrades. That closes its waiting requests, whose codes then get `request_closed`, and cancels its unspent tokens of both kinds. It adds one `cancelled` entry with their name, even if nothing was open. Spent tokens and their retries are unaffected.
- Asking again for the same release mails another code for the same request. A code lasts an hour, and the first that's used ends the request's others.
- An ask is a *repeat* if the same staff member, in any session, has had one saved under that idempotency key within a day. One that was refused leaves its key free, and an empty key is none. Asks' keys are apart from those of other routes. A repeat counts toward the rate limit, and mails another code if its request is still open.
- Each copy of the server sends a request five mails at once, and then one every 12 minutes. Past that, the technician still gets 202 and nothing is sent.
- No code is mailed if the request is closed or the release is revoked before it goes out, however slow the relay is. It goes out with its last line, just after a last look at the request.
- A mail has a link to its request's page if the copy that sends it has a `PUBLIC_URL`. The link never has the code. A `PUBLIC_URL` with a path is for a proxy that takes that path off, since the routes don't move. The page is served either way, and is the same for every id, whether or not a request has it. An id that isn't a number gets a 404 page, and a form that's posted from another site gets 403.
- The link's page only asks for the code, since anyone can open it (rule 11). Continue, or Enter in that field, *looks* at the request, and neither approves nor declines. A wrong code gets the 403 that an answer would.
- Looking shows the device's serial, the release's name, the oldest firmware that the device may install now and the warning about security flaws, as the record then stands. That firmware is the name of the release at the recorded floor, even a revoked one, or the floor's number if no release has it.
- Looking offers Approve and Decline. If the release is revoked, or else isn't below the floor, it says so and offers only Decline, still with 200. A request that was cancelled, or whose device has changed hands, gets 409 and is said to be closed, with no details and neither button.
- The page that offers those buttons holds the code that was just entered, in a hidden field, so that the owner types it once. No other page has it, and no cache may keep that one.
- Approving on the page has the JSON route's checks and statuses, whatever was shown before, and an answer needs no look first. An `answer` other than `approve`, `decline` or `look` gets 400, and uses no code.
- Declining takes a right code, and works even if the release is revoked or isn't below the floor. It closes that request, ends its codes and cancels the device's unspent tokens for that release, of both kinds. The history gets only `declined`. Requests and tokens for other releases stay, and spent tokens and their retries are unaffected. A decline that an older build recorded counts too, from the upgrade on.
- Staff aren't told whether a mail arrived. They get 202 and the history says `requested`, even if it bounces or is never sent.
- A token from the JSON route is shown to the owner once, in the reply to their code, and is never collected. They carry it to the device, and need a new request if they lose it or that reply.
- A token from the page is never shown to the owner. It's *waiting* whenever a check-in with the recorded floor and counter would have it honored, and until it's first collected, a new check-in that leaves it waiting is told `token_waiting`. That's the first that a device learns of a downgrade. From then on, a new check-in is only told so if the token would also be honored with the floor and counter that it reported.
- A device can collect a token as often as it's waiting. Each time, even under the same idempotency key, it gets new text, any earlier text becomes `unknown_token`, and the history gets `token_collected`. The token's counter and end stay those of its approval.
- A collection isn't a check-in: it reports nothing, and doesn't end the chance to retry one.
- A check-in that's retried within a day, with the same device key and idempotency key, gets its first reply again, with `token_waiting` as it was then, and changes nothing. But `honored` is only repeated until the device sends another check-in, changes hands or has its counter corrected, or the release is revoked or the database restored. Otherwise the retry gets `already_used`, which goes in the history. Expiry doesn't affect a retry.
- After a restore, a code from the backup gets 403 `bad_code`. A request's id from after the backup may be given out again, but its old codes don't work for the new request.
- A request outlasts the account of the technician who made it, since it does nothing until the owner approves.
- Owners' addresses are ASCII, and ignore case. Giving a device the owner that it has is no change.
- A serial has 1 to 100 ASCII letters, digits, hyphens, underscores or colons. Devices are never removed.
- A device has one key at a time, which is shown once. A new key leaves its tokens alive, and a new owner leaves its key working.
- A staff session lasts 12 hours.
- An admin is only removed by starting a copy with `REMOVE_ADMIN`, and never by a route. Their sessions and password end on every copy, and `ADMIN_NAME` doesn't bring them back. The history keeps their name, and the device keys, technicians and owners that they set up stay.
- A `REMOVE_ADMIN` that names no admin only logs a warning. One that would leave no admin, counting one that the same start adds, removes nobody and stops that copy from starting.
- Each copy of the server allows a key 600 check-ins and collections an hour between them. From a network address it allows 600 requests an hour, and 600 answers between the page and the JSON route. Opening the page doesn't count, but looking counts as an answer. Calls that are refused for another reason count too, and one that's over the limit saves nothing.

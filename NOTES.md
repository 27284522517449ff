# Notes

## Open questions
- **How is an admin removed?** For now one can't be, and nobody else can change their password. An admin who has left can still make themselves a device's owner and approve its downgrade, which only the history would show. Admins could be allowed to remove each other, but then a stolen account could remove the rest.
- **May a floor be lowered past a revoked release?** For now only the target is checked. So with release 5 revoked, a token can take the floor from 7 to 3, and the floor then no longer keeps 5 off that device. Refusing it would rule out every release older than a revoked one.
- **Should an admin be able to correct a counter?** For now the recorded counter never falls. So one that's too high, from a typo at registration or from anyone who has the device's key, gets all of that device's tokens refused until it catches up, which may be never. A former owner may have the key, since a sale leaves it working.
- **Should staff see that a code wasn't mailed?** For now they get 202 and the history says `requested`, even if the address bounces, the relay is down for over an hour or the request has had too many mails.
- **Does a token survive its release being revoked?** The spec only says that none is issued for a revoked release. For now it's refused, since the maker has said that nobody should run that release.
- **What if a device reports a lower counter than its token has?** The spec only refuses a higher one. For now a counter is taken never to fall, even in a downgrade, so that check-in is refused and the token isn't spent. Hardware whose counter does fall would get no more downgrades until it caught up.
- **Should check-ins be numbered?** Without that, the service can't tell a late check-in from a new one. So a report of the old floor that arrives after a downgrade is taken for an upgrade: the recorded floor goes back up, and only another token lowers it. That errs toward a higher floor, and ignoring it would hide a real upgrade. While the record is too high, a token can be honored for a release above the floor that the device reports. In the same way, a device that goes back and upgrades again with no check-in between, and then repeats its honored check-in within a day, looks like one that missed the reply, and is told `honored` again with no entry in the history. Never repeating `honored` would close that, but a lost reply would then cost the owner their token.
- **How does a token get from the owner to the device?** For now the owner is shown it once, in the reply to their code, and has to load it onto the device.
- **Should a token expire?** The spec gives no lifetime, so it has none. One that was approved at floor 7 still works years later at floor 99, if the counter and the owner are the same.
- **Is there more than one line of firmware?** For now one service has one maker and one series of releases, which fits all of its devices.

## Rules that must always hold
1. No token is issued for my device until I've entered the code that was mailed to me for that device and that release.
2. A token lowers the floor of its own device to exactly its release, and nothing else lowers a floor.
3. No token is issued or honored for a release that the maker has revoked.
4. A token is honored at most once.
5. Once my device has reported a security counter higher than the one recorded at issue, the token is dead for good.
6. Once a device changes hands, the codes and tokens from before are dead for good, even if it comes back to the same owner.
7. Every token that a device presents is in its history, with what came of it.
8. A request yields at most one token, and once it's closed it never comes back.
9. A revocation can't be undone, and history entries are only ever added.
10. A code, a token or a device's key is only shown to the one it's issued to. It's never stored or logged.
11. Someone who isn't staff and has no code learns nothing about a request.

## Other rules
- The counter at issue is the highest that the device had reported, or was registered with. If it had advanced without checking in, the token is refused, and the owner needs a new one.
- A check-in raises the recorded floor and counter to what it reports, even if its token is refused.
- A release has to be below the device's floor when it's asked for, approved and redeemed.
- A check-in that's turned away unread, as for a bad key or body, a reused idempotency key or its rate, reports no counter, presents no token and isn't in the history.
- A device can have requests for several releases, and several live tokens. Each needs its own approval, and using one doesn't end the others.
- Asking again for the same release mails another code for the same request. A code lasts an hour, and the first that's used ends the request's others.
- Each copy of the server sends a request five mails at once, and then one every 12 minutes. Past that, the technician still gets 202 and nothing is sent.
- No code is mailed if the owner changes or the release is revoked before it goes out.
- An owner who loses their token, or the reply that had it, needs a new request.
- A check-in that's retried within a day, with the same device key and idempotency key, gets its first reply again and changes nothing. But `honored` is only repeated until the device sends another check-in or changes hands, or the release is revoked. Otherwise the retry gets `already_used`, which goes in the history.
- A request outlasts the account of the technician who made it, since it does nothing until the owner approves.
- Owners' addresses are ASCII, and ignore case. Giving a device the owner that it has is no change.
- A serial has 1 to 100 ASCII letters, digits, hyphens, underscores or colons. Devices are never removed.
- A device has one key at a time, which is shown once. A new key leaves its tokens alive, and a new owner leaves its key working.
- A staff session lasts 12 hours.
- Each copy of the server allows 600 check-ins an hour for a key, and 600 requests and 600 approvals an hour from a network address. Those that are refused for another reason count too, and one that's over the limit saves nothing.

# Notes

## Open questions
- **Does a token survive its release being revoked?** The spec only says that none is issued for a revoked release. For now it's refused, since the maker has said that nobody should run that release.
- **What if a device reports a lower counter than its token has?** The spec only refuses a higher one. For now a counter is taken never to fall, even in a downgrade, so that check-in is refused and the token isn't spent. Hardware whose counter does fall would get no more downgrades until it caught up.
- **How does a token get from the owner to the device?** For now the owner is shown it once, in the reply to their code, and has to load it onto the device.
- **Should a token expire?** The spec gives no lifetime, so it has none.
- **Is there more than one line of firmware?** For now one service has one maker and one series of releases, which fits all of its devices.

## Rules that must always hold
1. No token is issued for my device until I've entered the code that was mailed to me for that device and that release.
2. A token lowers the floor of its own device to exactly its release, and nothing else lowers a floor.
3. No token is issued or honored for a release that the maker has revoked.
4. A token is honored at most once.
5. Once my device has reported a security counter higher than the one recorded at issue, the token is dead for good.
6. Once a device changes hands, the codes and tokens from before are dead for good, even if it comes back to the same owner.
7. Every token that a device presents is in its history, with what came of it.

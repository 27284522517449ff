# Notes

## Rules that must always hold
"I" am a device's owner.

1. No token is issued for my device until I've entered the code that was mailed to me for that device and that release.
2. Until I answer, my request and its codes stay as they were. Opening the link or looking at the request changes nothing.
3. The device and the release that I'm shown are the ones that my answer applies to.
4. A request yields at most one token. Once it's closed, as by a decline or a cancellation, it never comes back, and repeating an ask never opens one.
5. A token is honored at most once, however often it's collected, so one approval lowers a floor at most once.
6. A token lowers the floor of its own device to exactly its release, and nothing else lowers a floor.
7. No token is honored for a release above the floor that my device reports with it, or first honored once it has expired.
8. No token is issued or honored for a release that the maker has revoked, and a revocation can't be undone.
9. Once my device has reported a security counter higher than the one recorded at issue, the token is dead for good. Only an admin's correction lowers a recorded counter, and that brings no dead token back.
10. Once a device changes hands, the codes and tokens from before are dead for good, even if it comes back to the same owner.
11. A token that's been cancelled is dead for good. So is every token that I approved for a release before I declined it, even if an older build recorded that decline.
12. A restore that follows README.md brings no token, request or code back to life.
13. Every token that a device presents is in its history, with what came of it, and history entries are only ever added.
14. A code, a token or a device's key is never stored or logged, and is only shown to the one it's issued to. Only my device is ever given a token that I approved on the page.
15. Someone who isn't staff and has no code learns nothing about a request.
16. A removed admin can do nothing, and there's always an admin left.

## Other rules
These are the ones that neither SPEC.md nor README.md gives.

### Staff and devices
- A staff session lasts 12 hours.
- `ADMIN_NAME` doesn't bring back an admin who was removed. The history keeps the name of anyone who was.
- A serial has 1 to 100 ASCII letters, digits, hyphens, underscores or colons. Devices are never removed.
- Owners' addresses are ASCII, and ignore case.
- Giving a device the owner or the counter that it has is no change.
- An admin can correct a counter up or down. That goes in the history with their name, and leaves the device's floor, key and waiting requests alone.
- A device's key is shown once. A new key leaves its tokens alive.
- A page of a list has 1 to 100 items, and any other `limit` gets 400.

### Asking and cancelling
- A release has to be below the recorded floor when it's asked for, and again when it's approved.
- A device can have requests for several releases, and several live tokens. Each needs its own approval, and spending one doesn't end those from the JSON route.
- Asking again for the same release mails another code for the same request. A code lasts an hour, and the first that's used ends the request's others.
- An ask's idempotency key belongs to the staff member, in any of their sessions, and is apart from their keys for other routes. An ask that was refused leaves its key free, and an empty key is none.
- A request outlasts the account of the technician who made it, since it does nothing until the owner approves.
- A cancellation adds one `cancelled` entry to the history, with the technician's name, even if nothing was open. The codes of the requests that it closed get `request_closed`.
- After a restore, a code from the backup gets 403 `bad_code`. A request's id from after the backup may be given out again, but its old codes don't work for the new request.

### The owner's page
- The page is served with or without a `PUBLIC_URL`. One that has a path is for a proxy that takes that path off, since the routes don't move. The link never has the code.
- An id that isn't a number gets a 404 page, and a form that's posted from another site gets 403.
- Continue, or Enter in the code field, looks at the request, and neither approves nor declines. A wrong code gets the 403 that an answer would.
- A look shows the record as it then stands, with a warning about security flaws. The oldest firmware allowed is the name of the release at the recorded floor, even a revoked one, or the floor's number if no release has it.
- If the release is revoked, or else isn't below the floor, a look says so and offers only Decline, still with 200. A request that was cancelled, or whose device has changed hands, gets 409 and is said to be closed, with no details and neither button.
- The page that offers those buttons holds the code that was just entered, in a hidden field, so that the owner types it once. No other page has it, and no cache may keep that one.
- Approving on the page has the JSON route's checks and statuses, whatever was shown before, and an answer needs no look first. An `answer` other than `approve`, `decline` or `look` gets 400, and uses no code.
- Declining works even if the release is revoked or isn't below the floor. It ends the request's codes, and the history gets only `declined`. Requests and tokens for other releases stay, as do spent tokens and their retries.

### Check-ins and collections
- A check-in raises the recorded floor and counter to what it reports, even if its token is refused. So a token's counter is the highest that the device had reported or been given since it was registered or last corrected.
- A check-in that's turned away unread, as for its key or its rate, presents no token and isn't in the history.
- A collection keeps the token's counter and end, and adds `token_collected` to the history. It gives new text even under the same idempotency key, and earlier text then gets `unknown_token`.
- A collection isn't a check-in. It reports nothing, and doesn't end the chance to retry one.
- When a later approval or another token cancels a token from the page, that adds nothing to the history. A retry that's told `honored` again cancels nothing.
- A retry's reply has `token_waiting` as it was the first time. A token's expiry doesn't affect a retry, and one that gets `already_used` in place of `honored` goes in the history.

### Rates
- Each copy of the server allows a device's key 600 check-ins and collections an hour between them. From a network address it allows 600 asks an hour, and 600 answers between the page and the JSON route.
- Opening the page doesn't count, but looking counts as an answer. Repeated asks count, and so do calls that are refused for another reason. A call that's over a limit saves nothing.

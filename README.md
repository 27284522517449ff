# Owner-approved firmware downgrade

An HTTP service on Postgres that lets one device go back to firmware below its anti-rollback floor. A technician asks, the device's owner is mailed a code, and entering that code gets a one-time token, which the device presents when it next checks in. If the owner answers in a browser, they're shown the device and the firmware first, and the device collects that token itself. NOTES.md has the rules.

## Running it
Build it with `stet build`, which writes tmp/main. It needs Postgres 14 or later, and any number of copies can share one database.

| Setting | |
|-|-|
| `DATABASE_URL` | The database. The server makes its own tables |
| `ADMIN_NAME`, `ADMIN_PASSWORD` | The first admin. To add another, start it with a new name |
| `REMOVE_ADMIN` | An admin to remove, on every copy and for good, before this one serves. If they're the last, counting one that `ADMIN_NAME` adds, it removes nobody and doesn't start. Any other name only logs a warning |
| `SMTP`, `SMTP_LOGIN` | The mail relay's HOST:PORT, and user:password@HOST if it needs a login. `SMTP=log` prints mail to the log |
| `MAIL_FROM` | The address that codes are sent from |
| `PUBLIC_URL` | The service's http or https address, with no user, query or fragment. If it's set and not empty, the mail that this copy sends links to `PUBLIC_URL/approve/ID`. With any other value the copy doesn't start. **Put its name in `HOSTS` too,** or the form gets 403 over plain http and in older browsers |
| `TOKEN_SECONDS` | How long the tokens that this copy issues last, from 1 to 31536000. It's 14 days if that's unset or empty, and with any other value the copy doesn't start |
| `HOST`, `PORT`, `HOSTS` | Where it listens (127.0.0.1:8080), and the names that it answers to |
| `STET_BEHIND_PROXY` | The server has no TLS, so put it behind a proxy that does, and set this to `https`. Otherwise all callers share the proxy's rate limits, and one stranger's wrong codes can keep every owner from approving |

When you upgrade, stop every older copy. One from before tokens could expire or be cancelled would take those for live ones. It can't be started again once this build has run.

This runs it on a development database:

    ADMIN_NAME=admin ADMIN_PASSWORD='a long password' SMTP=log MAIL_FROM=support@maker.example kit/bin/with-database tmp/main

In another shell, add a release and a device, and ask for a downgrade:

    url=127.0.0.1:8080
    field() { python3 -c "import json, sys; print(json.load(sys.stdin)['$1'])"; }
    admin="Authorization: Bearer $(curl -s $url/login --json '{"name": "admin", "password": "a long password"}' | field token)"
    curl $url/releases -H "$admin" --json '{"number": 5, "name": "2.4.1"}'
    curl $url/devices -H "$admin" --json '{"serial": "S-1", "owner": "ann@example.com", "floor": 7, "security_counter": 40}'
    key=$(curl -s $url/devices/S-1/key -H "$admin" --json '{"password": "a long password"}' | field key)
    curl $url/devices/S-1/downgrades -H "$admin" --json '{"release": 5}'

Set `code` to the one in the server's log. Then approve as the owner, and check in as the device, which is answered `{"floor":5,"verdict":"honored"}`:

    token=$(curl -s $url/downgrades/1/approval --json "{\"code\": \"$code\"}" | field token)
    curl $url/check-ins -H "Authorization: Bearer $key" --json "{\"floor\": 7, \"security_counter\": 40, \"token\": \"$token\"}"

Or open `http://127.0.0.1:8080/approve/1`, enter the code and approve there, and have the device collect the token that it then presents:

    token=$(curl -s -X POST $url/token-collections -H "Authorization: Bearer $key" | field token)

## Routes
Staff send the token from their login as a bearer token, and devices send their key. An admin can also do all that a technician can. Lists take `limit`, and the last page's `next` as `after`.

| Who | Route | Body |
|-|-|-|
| Anyone | `POST /login` | `name`, `password` |
| Admin | `POST /technicians`, `DELETE /technicians/:name` | `name`, `password`, to add one |
| Admin | `POST /releases` | `number`, which is lower for an older release, and `name` |
| Admin | `POST /releases/:number/revocation` | |
| Admin | `POST /devices` | `serial`, `owner` (an email address), `floor` (a release's number), `security_counter` |
| Admin | `PUT /devices/:serial/owner` | `owner` |
| Admin | `PUT /devices/:serial/counter` | `security_counter`, to correct the record. A change kills the device's unspent tokens |
| Admin | `POST /devices/:serial/key`, `DELETE /devices/:serial/key` | The admin's `password`, to issue one |
| Technician | `POST /password`, `POST /logout` | `old_password`, `password`, to change it |
| Technician | `GET /releases`, `GET /devices/:serial`, `GET /devices/:serial/history` | |
| Technician | `POST /devices/:serial/downgrades` | `release`, by its number |
| Technician | `DELETE /devices/:serial/downgrades` | None. It closes the device's waiting requests, and cancels its unspent tokens |
| Anyone | `GET /approve/:id` | None. It's a page that asks for the code, and the same for every id |
| Owner | `POST /approve/:id` | A form with `code`, and `answer` (`look`, `approve` or `decline`). `look` changes nothing, and shows the device, the release, the oldest firmware that it may install now and the buttons. The reply is a page, even if it's a refusal, and never has the token |
| Owner | `POST /downgrades/:id/approval` | `code`. The mail has the id. The reply has the `token`, and its end as `expires_at` |
| Device | `POST /check-ins` | `floor`, `security_counter`, and `token` if it has one |
| Device | `POST /token-collections` | None. The reply has `token`, `release`, `security_counter` and `expires_at`, or is 204 if no token is waiting |
| Anyone | `GET /healthz` | |

A check-in with a token gets 200 and a `verdict`. **A device may lower its floor only if that's `honored`,** and only to the `floor` in that reply. In any other reply, `floor` is just the service's record. The other verdicts are `unknown_token`, `already_used`, `owner_changed`, `counter_corrected`, `counter_advanced`, `release_revoked`, `expired`, `cancelled`, `counter_behind` and `not_below_floor`, and the first that applies is given. So that a lost reply doesn't cost it the token, a device should send a new `idempotency-key` header with each check-in, and the same one when it retries. It should retry before it sends any other check-in, since that ends the chance. Once it has the reply, it should check in again, so that nobody can repeat it.

A check-in's reply has `"token_waiting": true` if it leaves a token from the page that would be honored with the recorded floor and counter. The device should then collect it, and present it in a new check-in. If a collection's reply is lost, it can collect again, and only the newest text works. A later approval on the page cancels such a token, and so does honoring any other.

## Limits
- **A floor may drop past a revoked release.** Only a token's own release is checked, so with release 5 revoked, a token for 3 leaves the device able to install 5. A token for 5 is refused, even one that was issued before.
- **A counter that's lower than the token's is refused,** as `counter_behind`, and the token isn't spent. If the record is too high, an admin has to correct it, and the owner then needs a new token.
- **Check-ins aren't numbered,** so a late one looks like an upgrade. It puts the recorded floor back up until another token lowers it, and it can raise a counter that was just corrected. A device that goes back and upgrades again, with no check-in between, can repeat its honored check-in for a day and be told `honored` again.
- **A check-in that's turned away unread reports nothing.** That's one with a bad key or body, a reused idempotency key, or over its rate. A higher counter in it kills no token.
- **An owner enters their code before they see the request,** since anyone can guess a link. The page that they then see isn't updated, but their answer is checked afresh.
- **Staff aren't told whether a mail arrived.** They get 202 even if it bounces or is never sent.
- **The owner carries a token from the JSON route to the device,** before it expires. It's shown once and can't be collected, so a lost one takes a new request.
- **Whoever has a device's key can collect its token.** A new owner leaves the key working, so replace it if the last one may have a copy.
- **Cancelling doesn't undo a token that's been honored,** or stop that check-in's retry.
- **There's one line of firmware.** Every release is taken to fit every device.
- **Removing an admin doesn't undo what they did.** If you don't trust them, also replace the device keys that they saw, remove the technicians whose passwords they know, and check the owners that they set.

## What's proved
**Changes.** These hold for every change that a route makes to a registered device, given the rows that it has read:
- A token is issued only for a waiting request that has been approved, and not for a revoked release. It records the device's counter at that moment. A change of owner ends every waiting request.
- A token closes its request, so a request yields at most one. A closed request never comes back, and a waiting one never moves to another release. That trusts Postgres not to give out an id twice.
- A token is spent at most once, and only while the device's counter and owner haven't changed since its issue and its release isn't revoked. An owner who gets a device back counts as another change, and so does a counter that's corrected back.
- The recorded counter only falls in a correction, which takes an admin. A token that's been spent or cancelled, or killed by a higher counter, a correction or a new owner, stays dead whatever follows.
- A token's release, counter and end never change, and it isn't spent in a transaction that began at or after that end.
- A token only gets new text if it's from the page and is waiting. It's still the same token, so it's spent at most once however often that happens.
- Once a token is issued from the page, or any token is spent, every other of the device's from the page is spent or cancelled.
- Spending a token sets the floor to exactly its release, and nothing else lowers the floor.
- The release, the approval, the new id, the correction and the time that those go by came from the same transaction.

**Check-ins.**
- The function that judges a token says `honored` exactly when the token meets those conditions and isn't cancelled, the reported counter equals the token's, and the release is below the reported floor, or equal to it and below the recorded one. Only then does it spend the token, and it records a higher counter either way.
- A new check-in's token is judged for the device whose key was sent, with the floor and counter that it reported. The answer has that verdict and the saved floor, and both are handed to that device's history.
- Honoring a token never leaves the floor above the one that the device reported, and a retry is never told `honored` with such a floor.
- A retry is never sent a saved reply that says `honored`. It's judged again, and is only `honored` if the token is spent, its release isn't revoked or below the recorded floor, and the device has no higher counter, correction or new owner. If it's refused, that's handed to the history too.
- Any new check-in ends the chance to be told `honored` again for an earlier one, and no later change brings that back.

**Declining, cancelling and collecting.**
- The function that declines closes just the request whose code was entered, whatever its release, and leaves the tokens and the device's record alone.
- The function that cancels leaves no waiting request and no token that's neither spent nor cancelled, and doesn't change whether a redemption still stands for a retry.
- The function that says whether a token is waiting says so exactly when it's from the page and meets the conditions for `honored` with the recorded floor and counter.
- A collection only locks or changes the device whose key was sent, and the compiler checks that no other route calls the function that gives a token new text.

That the routes call those functions with the right values, and what they reply, is only tested.

**Routes.**
- The function that checks an owner's address only gives back a spelling that's valid for mail.
- Every approval or decline has its code checked, and if that check refuses, its transaction fails with that same refusal. An answer on the page only succeeds by using the code that was sent, for the request in its address. A refusal's page has the status that its JSON would.
- Looking or declining on the page never issues a token. The compiler checks that the handler that asks for the code doesn't use the database.
- A look only fetches a request's details once the code has been accepted for that same request. It ends no code and changes no device or request, and the compiler checks that it commits nothing to the database.
- The function that decides whether Approve is offered says so exactly when the release isn't revoked and is below the recorded floor, and gives revocation as the reason whenever that applies. That the page follows it is only tested.
- Only logging in, the page, approving and `/healthz` are open to strangers. Every route that writes needs an admin, apart from logging in or out, changing one's password, asking for or cancelling a downgrade, approving, declining, checking in and collecting.

**Admins.** `REMOVE_ADMIN` only removes an admin once the same transaction has found another. Finding them is only tested. No route has the permission that it takes to remove one.

The proofs stop at SQL and at Stet's libraries. They don't show which rows a statement reads or writes, that a code or a key is checked correctly, or that a retry is recognized as one. They also don't cover registering a device, the line that hands a new check-in to be judged, or writing an answer as JSON and reading a saved one back.

## What the database checks
At each commit, Postgres refuses an update or a delete that would undo a revocation, remove or rename a release, change or remove a history entry, change a waiting request, remove a token, change its terms, change a spent or cancelled one, or give new text to one from the JSON route. These are checks at run time, and not proofs. They cover other programs too, but not someone who can truncate or alter the tables.

## What's only tested
- That a code goes only to the owner, expires, and approves only its own request.
- That the right device, token and release are read and locked, which reason is given for a refusal, and what the history shows. Generated steps on two devices are compared with a plain model, in each reply's status or verdict, both records and every history entry.
- That only a token's newest text presents it, and that a check-in says `token_waiting` just when a collection would get one.
- The link and `PUBLIC_URL`, what each page says, that names on it are escaped, and that it has no script or token. Only a look's page has a code, which is the one just entered, and it's sent with `no-store`. The tests read the pages' HTML, and no browser has shown them.
- That a look shows the record as it stands, that its buttons answer the request that it shows, even with several tabs open, and that Enter in the code field only looks. The tests fill in each page's own form, as a browser would.
- That a retry is told `honored` again while nothing has changed, and counts as a new check-in after a day, under a new device key or from another device.
- That no code, token or device key reaches the database, the log, the history or a later reply to staff, on good requests and on bad ones. `SMTP=log` does print codes, so it's only for development.
- That a wrong code gets the same reply for any request, and that a stranger or a device can't tell that there is one. How long a reply takes isn't compared.
- That a token ends 14 days or `TOKEN_SECONDS` after its issue, as `expires_at` says, and one from an older build 14 days after the upgrade.
- That a correction is in the history, and that its route leaves the floor, the key and waiting requests alone.
- That a removed admin's sessions and password fail on every copy, even for a request whose body is still arriving, that their name isn't added again, and that two copies that start at once leave an admin.
- Sign-in and keys, that each caller has the right role, and that a device's key works on no route but its check-in and its collection.
- The rate limits, which routes share one, and that a call that's over one saves nothing.
- Races, crashes and lost replies, in simulation and on two real copies. That includes a late check-in, which puts the recorded floor back up but leaves the token spent.

Mail has only been sent to a simulated relay, to the log and, by hand, to a local test relay with TLS and a login.

# Owner-approved firmware downgrade

An HTTP service on Postgres that lets one device go back to firmware below its anti-rollback floor. A technician asks, the device's owner is mailed a code, and entering that code gets a one-time token, which the device presents when it next checks in. If the owner answers in a browser, they're shown the device and the firmware first, and the device collects that token itself. NOTES.md has the rules.

## Running it
Build it with `stet build`, which writes tmp/main. It needs Postgres 14 or later, and any number of copies can share one database.

| Setting | |
|-|-|
| `DATABASE_URL` | The database. The server makes its own tables |
| `ADMIN_NAME`, `ADMIN_PASSWORD` | The first admin. To add another, start it with a new name |
| `REMOVE_ADMIN` | An admin to remove, on every copy and for good, before this one serves. If they're the last, counting one that `ADMIN_NAME` adds, it removes nobody and doesn't start. Any other name only logs a warning |
| `SMTP`, `SMTP_LOGIN` | The mail relay's HOST:PORT, and user:password@HOST if it needs a login. `SMTP=log` prints mail to the log |
| `MAIL_FROM` | The address that codes are sent from |
| `PUBLIC_URL` | The service's http or https address, with no user, query or fragment. If it's set and not empty, the mail that this copy sends links to `PUBLIC_URL/approve/ID`. With any other value the copy doesn't start. **Put its name in `HOSTS` too,** or the form gets 403 over plain http and in older browsers |
| `TOKEN_SECONDS` | How long the tokens that this copy issues last, from 1 to 31536000. It's 14 days if that's unset or empty, and with any other value the copy doesn't start |
| `HOST`, `PORT`, `HOSTS` | Where it listens (127.0.0.1:8080), and the names that it answers to |
| `STET_BEHIND_PROXY` | The server has no TLS, so put it behind a proxy that does, and set this to `https`. Otherwise all callers share the proxy's rate limits, and one stranger's wrong codes can keep every owner from approving |

When you upgrade, stop every older copy. One from before tokens could expire or be cancelled would take those for live ones. It can't be started again once this build has run. An upgrade ends only one thing: older builds left a token alive when its owner later declined that release, and the upgrade cancels those tokens.

This runs it on a development database:

    ADMIN_NAME=admin ADMIN_PASSWORD='a long password' SMTP=log MAIL_FROM=support@maker.example kit/bin/with-database tmp/main

In another shell, add a release and a device, and ask for a downgrade:

    url=127.0.0.1:8080
    field() { python3 -c "import json, sys; print(json.load(sys.stdin)['$1'])"; }
    admin="Authorization: Bearer $(curl -s $url/login --json '{"name": "admin", "password": "a long password"}' | field token)"
    curl $url/releases -H "$admin" --json '{"number": 5, "name": "2.4.1"}'
    curl $url/devices -H "$admin" --json '{"serial": "S-1", "owner": "ann@example.com", "floor": 7, "security_counter": 40}'
    key=$(curl -s $url/devices/S-1/key -H "$admin" --json '{"password": "a long password"}' | field key)
    curl $url/devices/S-1/downgrades -H "$admin" --json '{"release": 5}'

Set `code` to the one in the server's log. Then approve as the owner, and check in as the device, which is answered `{"floor":5,"verdict":"honored"}`:

    token=$(curl -s $url/downgrades/1/approval --json "{\"code\": \"$code\"}" | field token)
    curl $url/check-ins -H "Authorization: Bearer $key" --json "{\"floor\": 7, \"security_counter\": 40, \"token\": \"$token\"}"

Or open `http://127.0.0.1:8080/approve/1`, enter the code and approve there, and have the device collect the token that it then presents:

    token=$(curl -s -X POST $url/token-collections -H "Authorization: Bearer $key" | field token)

## Restoring a backup
Take a backup with Postgres's own tools:

    pg_dump -Fc -f backup.dump "$DATABASE_URL"

It has tokens, requests and codes that may have been used or ended since. So take all of these steps **before any copy starts** on it.

1. Stop every copy, and keep anything from starting one.
2. Set `DATABASE_URL` to a new, empty database that the service's role owns, and restore into that:

       pg_restore --single-transaction --no-owner -d "$DATABASE_URL" backup.dump

3. Mark it as restored. Do this after any other kind of restore too, such as from a snapshot or to a point in time. It has to print `UPDATE 1`:

       psql "$DATABASE_URL" -c "update st_origin set is_copy = true"

4. Start this build or a later one, even if the backup is older. An older build would use up the mark, and leave the tokens alive.

Before it serves, that first start closes every request, ends every code and staff session, and cancels every unspent token. No earlier check-in is told `honored` again. None of this goes in the history, and new downgrades work as usual. An ordinary restart does none of it, and neither does an upgrade.

**A restore that skips these steps isn't noticed,** beyond a possible warning in the log. A token that was spent after the backup can then be honored again.

**Whatever was changed after the backup is lost, and has to be made again.** That includes revocations, sales, corrected counters, replaced or revoked keys, new passwords and removed staff. Make them before anyone asks for a downgrade, since until then a revoked release can be asked for, a former owner is mailed the code, and an old key or password works. Asks from after the backup are forgotten too, so a repeat of one counts as new.

## Routes
Staff send the token from their login as a bearer token, and devices send their key. An admin can also do all that a technician can. Lists take `limit`, and the last page's `next` as `after`.

| Who | Route | Body |
|-|-|-|
| Anyone | `POST /login` | `name`, `password` |
| Admin | `POST /technicians`, `DELETE /technicians/:name` | `name`, `password`, to add one |
| Admin | `POST /releases` | `number`, which is lower for an older release, and `name` |
| Admin | `POST /releases/:number/revocation` | |
| Admin | `POST /devices` | `serial`, `owner` (an email address), `floor` (a release's number), `security_counter` |
| Admin | `PUT /devices/:serial/owner` | `owner` |
| Admin | `PUT /devices/:serial/counter` | `security_counter`, to correct the record. A change kills the device's unspent tokens |
| Admin | `POST /devices/:serial/key`, `DELETE /devices/:serial/key` | The admin's `password`, to issue one |
| Technician | `POST /password`, `POST /logout` | `old_password`, `password`, to change it |
| Technician | `GET /releases`, `GET /devices/:serial`, `GET /devices/:serial/history` | |
| Technician | `POST /devices/:serial/downgrades` | `release`, by its number |
| Technician | `DELETE /devices/:serial/downgrades` | None. It closes the device's waiting requests, and cancels its unspent tokens |
| Anyone | `GET /approve/:id` | None. It's a page that asks for the code, and the same for every id |
| Owner | `POST /approve/:id` | A form with `code`, and `answer` (`look`, `approve` or `decline`). `look` changes nothing, and shows the device, the release, the oldest firmware that it may install now and the buttons. The reply is a page, even if it's a refusal, and never has the token |
| Owner | `POST /downgrades/:id/approval` | `code`. The mail has the id. The reply has the `token`, and its end as `expires_at` |
| Device | `POST /check-ins` | `floor`, `security_counter`, and `token` if it has one |
| Device | `POST /token-collections` | None. The reply has `token`, `release`, `security_counter` and `expires_at`, or is 204 if no token is waiting |
| Anyone | `GET /healthz` | |

Asking for a downgrade gets 202 and the request's `id`. Send it with a new `idempotency-key` header, and the same one when you retry. For a day, the same staff member's repeat gets that 202 and `id` again, opens no request and adds nothing to the history. It mails another code only while that request is still open. The same key with another device or release gets 409 `key_reused`.

A check-in with a token gets 200 and a `verdict`. **A device may lower its floor only if that's `honored`,** and only to the `floor` in that reply. In any other reply, `floor` is just the service's record. The other verdicts are `unknown_token`, `already_used`, `owner_changed`, `counter_corrected`, `counter_advanced`, `release_revoked`, `expired`, `cancelled`, `counter_behind` and `not_below_floor`, and the first that applies is given. So that a lost reply doesn't cost it the token, a device should send a new `idempotency-key` header with each check-in, and the same one when it retries. For a day, a retry under the same device key gets the first reply again. But `honored` is only repeated until the device sends another check-in, changes hands or has its counter corrected, or the release is revoked or the database restored. After that the retry gets `already_used`. Once it has the reply, it should check in again, so that nobody can repeat it.

A check-in's reply has `"token_waiting": true` if it leaves a token from the page that would be honored with the recorded floor and counter. The device should then collect it, and present it in a new check-in. Once it's been collected, a reply only says so if it would also be honored with the floor and counter which that check-in reported. So a device that can't use its token leaves one refusal in the history and stops, and the token stays unspent. If a collection's reply is lost, it can collect again, and only the newest text works. A later approval on the page cancels such a token, and so does honoring any other.

An owner who declines a release also cancels that device's unspent tokens for it, from the page or the JSON route.

## Limits
- **A floor may drop past a revoked release.** Only a token's own release is checked, so with release 5 revoked, a token for 3 leaves the device able to install 5. A token for 5 is refused, even one that was issued before.
- **A counter that's lower than the token's is refused,** as `counter_behind`, and the token isn't spent. If the record is too high, an admin has to correct it, and the owner then needs a new token.
- **Check-ins aren't numbered,** so a late one looks like an upgrade. It puts the recorded floor back up until another token lowers it, and it can raise a counter that was just corrected. A device that goes back and upgrades again, with no check-in between, can repeat its honored check-in for a day and be told `honored` again.
- **A check-in that's turned away unread reports nothing.** That's one with a bad key or body, a reused idempotency key, or over its rate. A higher counter in it kills no token.
- **An owner enters their code before they see the request,** since anyone can guess a link. The page that they then see isn't updated, but their answer is checked afresh.
- **An approval comes to nothing if the device's counter was already ahead of the record,** and nobody is told. The device's next check-in kills the token, so the owner has to approve a new request.
- **Staff aren't told whether a mail arrived.** They get 202 even if it bounces or is never sent.
- **The limit on mails is for each request,** so asking and cancelling in turn gets round it. Each copy sends a request five mails at once, and then one every 12 minutes.
- **It's too late to stop a mail once its last line is on its way to the relay.** However slow the relay has been, the service looks at the request again just before it sends that line, and drops the mail if the request is closed or its release is revoked. If that happens after the look, the mail still arrives, even if the relay has yet to read or accept it, but its code gets no token.
- **The owner carries a token from the JSON route to the device,** before it expires. It's shown once and can't be collected, so a lost one takes a new request.
- **Whoever has a device's key can collect its token.** A new owner leaves the key working, so replace it if the last one may have a copy.
- **Cancelling doesn't undo a token that's been honored,** or stop that check-in's retry.
- **There's one line of firmware.** Every release is taken to fit every device.
- **A release's name can be a single space,** and can't be changed.
- **`/healthz` says `ok` even when the database can't be reached.**
- **Adding and removing a technician ignore `idempotency-key`.** So a retry of adding one adds them back if they were removed in between.
- **Removing an admin doesn't undo what they did.** If you don't trust them, also replace the device keys that they saw, remove the technicians whose passwords they know, and check the owners that they set.

## What's proved
Read these with "Where the proofs stop", below. A floor or a counter is the one in the service's record, unless it's called *reported*. A token is *spent* when it's first honored.

**Tokens.** These hold for every change that a route makes to a registered device.
- A token is only issued for a waiting request whose code has been accepted, and never for a revoked release. It records the device's counter at that moment.
- A request yields at most one token. It never moves to another release, and once it's closed it never comes back. A change of owner closes all of the device's requests.
- A token is spent at most once, though a retry may be told `honored` again (see Retries).
- A token isn't spent if its release is revoked, or if it had expired when the check-in's transaction began.
- A token dies for good when it's spent or cancelled, when the counter rises or is corrected, or when the device changes hands. Putting the counter or the owner back doesn't revive it.
- A token's release, counter and expiry never change.
- Spending a token sets the floor to exactly its release, and nothing else lowers the floor.
- Only an admin's correction lowers the counter.
- Only a waiting token from the page can be collected. However often that happens, it's still one token.
- An unspent token from the page is cancelled when the device gets a later one from the page, or spends any other.
- When a request closes without a token, as in a decline, the device's unspent tokens for that release are cancelled. A change of owner kills them instead.
- The release, the code and the time that these rules go by are checked in the same transaction as the change.

**Check-ins.**
- A token is judged for the device whose key was sent, with the floor and counter that it reported. The answer has that verdict and the saved floor, and both are passed to the device's history.
- The function that judges a token says `honored`, and spends it, exactly when all of these are true:
  - The token is that device's, it hasn't died or expired, and its release isn't revoked.
  - The reported counter equals the token's.
  - The token's release is below the reported floor, or equals that and is below the recorded one.
- That function takes a higher reported counter even when it refuses the token.
- `honored` never gives a device a higher floor than it reported, even in a retry.

**Retries.**
- A saved reply that says `honored` is never just sent again. The retry is judged afresh, and a refusal is passed to the history.
- It's only told `honored` if its token is spent, and the token's release isn't revoked or below the floor. The device must have had no higher counter, correction or new owner since.
- Once a later check-in from the device has been saved, the retry is never told `honored` again.

**Asking.** An ask only gets 202, even in a repeat, once the library has been asked to queue a code for that request and hasn't failed. Past the limit on mails, it queues none.

**Owners' answers.**
- Every approval or decline has its code checked, and fails with that check's refusal if there is one. On the page, the check is given the code that was entered and the request in the page's address.
- A look only fetches the details once its code has passed such a check. It uses up no code, and saves nothing.
- Looking or declining never issues a token. The page that asks for the code is made without the database.
- A refusal on the page has the same status as it would in JSON.

**Access.**
- Strangers can only reach logging in, the owner's page, approving and `/healthz`.
- Every route that writes needs an admin, except logging in or out, changing one's password, asking for or cancelling a downgrade, an owner's answer, checking in and collecting.
- A collection only changes the device whose key was sent, and no other route collects a token.
- No route has the permission to remove an admin. `REMOVE_ADMIN` only removes one once it has found another. Finding them is only tested.

**Single steps.** Each of these is proved of one function. That the routes call it with the right values, and follow its answer, is only tested.
- Declining closes just that request, whatever has become of its release, and cancels just that release's unspent tokens. It leaves the device's record alone.
- Cancelling closes every waiting request, and cancels every unspent token. It doesn't change what a retry is told.
- A token is *waiting* exactly when it's from the page, and would be honored with the recorded floor and counter.
- A waiting token is announced to a check-in exactly when it has never been collected, or would be honored with the reported floor and counter.
- Approve is offered exactly when the release isn't revoked and is below the floor. If it's revoked, that's the reason given.
- An owner's address is refused unless it's valid for mail, in the spelling that's to be saved. That's checked on every call.

**Where the proofs stop.** They trust Stet's libraries, and that Postgres never gives out an id twice. They say nothing about a restore. These are only tested:
- **That a code works only for the request that it was mailed for.** The proofs show that a code is checked, but not what the check accepts.
- **That what a check-in reports is saved in its device's record.** It has to be, before a higher counter kills a token or a later check-in ends a retry.
- That a key, a password or a session is checked correctly, who counts as an admin, and that a device's key opens no staff route.
- Which rows a SQL statement reads or writes. So the rules above hold for the rows that were read, and the history is only proved to be given an entry.
- That a new token gets the right expiry, and is marked as from the page just when it was approved there.
- That a retry is told apart from a new check-in, and that a new one is handed on to be judged.
- Registering a device, what a page says, and writing a reply as JSON or reading a saved one back.

## What the database checks
At each commit, Postgres refuses an update or a delete that would undo a revocation, remove or rename a release, change or remove a history entry, change a waiting request, remove a token, change its terms, change a spent or cancelled one, or give new text to one from the JSON route. These are checks at run time, and not proofs. They cover other programs too, but not someone who can truncate or alter the tables.

## What's only tested
- That a code goes only to the owner, expires, and approves only its own request.
- That a mail is dropped if its request ends while the relay is slow, at any step up to the mail's text.
- That the right device, token and release are read and locked, which reason is given for a refusal, and what the history shows. Generated steps on two devices are compared with a plain model, in each reply's status or verdict, both records and every history entry.
- That only a token's newest text presents it, that a check-in only says `token_waiting` when a collection would get one, and that a device which follows its replies comes to rest.
- The link and `PUBLIC_URL`, what each page says, that names on it are escaped, and that it has no script or token. Only a look's page has a code, which is the one just entered, and it's sent with `no-store`. The tests read the pages' HTML, and no browser has shown them.
- That a look shows the record as it stands, that its buttons answer the request that it shows, even with several tabs open, and that Enter in the code field only looks. The tests fill in each page's own form, as a browser would.
- That a retry is told `honored` again while nothing has changed, and counts as a new check-in after a day, under a new device key or from another device.
- That a repeated ask gets its first id, opens no request, adds nothing to the history and mails nobody once its request has closed, and that its owner gets a code whatever failed in the first try.
- That no code, token or device key reaches the database, the log, the history or a later reply to staff, on good requests and on bad ones. `SMTP=log` does print codes, so it's only for development.
- That a wrong code gets the same reply for any request, and that a stranger or a device can't tell that there is one. How long a reply takes isn't compared.
- That a token ends 14 days or `TOKEN_SECONDS` after its issue, as `expires_at` says, and one from an older build 14 days after the upgrade.
- That the upgrade cancels just the unspent tokens whose release was declined after their issue.
- That a correction is in the history, and that its route leaves the floor, the key and waiting requests alone.
- That a removed admin's sessions and password fail on every copy, even for a request whose body is still arriving, that their name isn't added again, and that two copies that start at once leave an admin.
- That a restore by the steps above ends every request, code, unspent token and retry of `honored`, and that a restart ends none. One test restores a real `pg_dump`, with this page's commands.
- Sign-in and keys, that each caller has the right role, and that a device's key works on no route but its check-in and its collection.
- The rate limits, which routes share one, and that a call that's over one saves nothing.
- Races, crashes and lost replies, in simulation and on two real copies. That includes a late check-in, which puts the recorded floor back up but leaves the token spent.

Mail has only been sent to a simulated relay, to the log and to local test relays with TLS. A relay's login has only been tried by hand.

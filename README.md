# Owner-approved firmware downgrade

This service lets one networked device go back to older firmware, but only once its owner has agreed. It's for a maker whose new release has broken something for a customer. It speaks HTTP, and keeps its data in Postgres.

A device has two numbers that protect it. Its **floor** is the number of the oldest release that it will install, which keeps out firmware with known flaws. Its **security counter** is a number that only goes up, as when it takes a security update. The device reports both each time it *checks in*, and the service records the highest that it has seen.

A downgrade takes four steps.

1. A support technician asks to let one device go back to one release. That opens a *request*.
2. The service mails a *code* to the device's owner.
3. The owner enters the code and approves, and the service issues a one-time *token*. If they approve on the web page, the device collects the token itself. If they use the JSON route, they carry it to the device.
4. The device presents the token when it checks in. If it's told `honored`, the token is *spent*, and the device may lower its floor to that release.

The token dies if the counter goes up or the device changes hands first, and none works for a release that the maker has revoked. NOTES.md has all the rules, and the top of src/main.stet is a map of the code.

## Trying it
You need `stet`, Postgres 14 or later, `curl` and `python3`. Run these commands in one shell, from this folder. First build the program:

    stet build

Then take a device through a whole downgrade, on a throwaway database:

    # Start the server. With SMTP=log, it prints mail to its log.
    ADMIN_NAME=admin ADMIN_PASSWORD='a long password' SMTP=log MAIL_FROM=support@maker.example \
      DATABASE_URL= DATA=$(mktemp -d) kit/bin/with-database tmp/main > server.log 2>&1 &
    server=$!
    url=http://127.0.0.1:8080
    until curl -s -o /dev/null $url/healthz; do sleep 1; done
    field() { python3 -c "import json, sys; print(json.load(sys.stdin)['$1'])"; }

    # An admin adds release 5, and a device whose floor is 7.
    admin="Authorization: Bearer $(curl -s $url/login --json '{"name": "admin", "password": "a long password"}' | field token)"
    curl -s -o /dev/null $url/releases -H "$admin" --json '{"number": 5, "name": "2.4.1"}'
    curl -s $url/devices -H "$admin" --json '{"serial": "S-1", "owner": "ann@example.com", "floor": 7, "security_counter": 40}'
    key=$(curl -s $url/devices/S-1/key -H "$admin" --json '{"password": "a long password"}' | field key)

    # Support asks for the downgrade, and the owner gets a code.
    id=$(curl -s $url/devices/S-1/downgrades -H "$admin" --json '{"release": 5}' | field id)
    until grep -q 'Code: ' server.log; do sleep 1; done
    code=$(sed -n 's/.*Code: \([a-z0-9-]*\).*/\1/p' server.log)

    # The owner approves, and the device presents the token.
    token=$(curl -s $url/downgrades/$id/approval --json "{\"code\": \"$code\"}" | field token)
    curl -s $url/check-ins -H "Authorization: Bearer $key" --json "{\"floor\": 7, \"security_counter\": 40, \"token\": \"$token\"}"
    kill $server

It prints `{"floor":5,"verdict":"honored"}`. An owner in a browser would enter the same code at `http://127.0.0.1:8080/approve/1`.

## Running it
Any number of copies of tmp/main can share one database. Each reads these settings from its environment.

| Setting | Meaning |
|-|-|
| `DATABASE_URL` | This is the database, in which the server makes its own tables. |
| `ADMIN_NAME`, `ADMIN_PASSWORD` | These add the first admin. To add another, start a copy with a new name. |
| `REMOVE_ADMIN` | This admin is removed for good, on every copy, before this one serves. If that would leave no admin, counting one that `ADMIN_NAME` adds, the copy removes nobody and doesn't start. Any other name only logs a warning. |
| `SMTP`, `SMTP_LOGIN` | These are the mail relay's HOST:PORT, and user:password@HOST if it needs a login. `SMTP=log` prints codes to the log, so it's only for development. |
| `MAIL_FROM` | Codes are sent from this address. |
| `PUBLIC_URL` | If this is set and not empty, the copy's mail links to `PUBLIC_URL/approve/ID`. The copy doesn't start unless it's an http or https address with no user, query or fragment. **Put its name in `HOSTS` too,** or the form gets 403 over plain http and in older browsers. |
| `TOKEN_SECONDS` | The tokens that this copy issues last this long, or 14 days if it's unset or empty. The copy doesn't start unless it's from 1 to 31536000. |
| `HOST`, `PORT`, `HOSTS` | These say where it listens, which is 127.0.0.1:8080 by default, and which names it answers to. |
| `STET_BEHIND_PROXY` | The server has no TLS, so put it behind a proxy that does, and set this to `https`. Otherwise all callers share the proxy's rate limits, and one stranger's wrong codes can keep every owner from approving. |

### Upgrading
Stop every older copy first. One from before tokens could expire or be cancelled would take those for live ones, so it can't be started again once this build has run. Tokens from before they could expire last 14 days from the upgrade.

An upgrade ends only one thing. Older builds left a token alive when its owner later declined that release, and the upgrade cancels those tokens. A restart ends nothing.

### Restoring a backup
Take a backup with Postgres's own tools:

    pg_dump -Fc -f backup.dump "$DATABASE_URL"

It has tokens, requests and codes that may have been used or ended since. So take all of these steps **before any copy starts** on it.

1. Stop every copy, and keep anything from starting one.
2. Set `DATABASE_URL` to a new, empty database that the service's role owns, and restore into that:

       pg_restore --single-transaction --no-owner -d "$DATABASE_URL" backup.dump

3. Mark it as restored. Do this after any other kind of restore too, such as from a snapshot or to a point in time. It has to print `UPDATE 1`:

       psql "$DATABASE_URL" -c "update st_origin set is_copy = true"

4. Start this build or a later one, even if the backup is older. An older build would use up the mark, and leave the tokens alive.

Before it serves, that first start closes every request, ends every code and staff session, and cancels every unspent token. No earlier check-in is told `honored` again. None of this goes in the history, and new downgrades work as usual.

**A restore that skips these steps isn't noticed,** beyond a possible warning in the log. A token that was spent after the backup can then be honored again.

**Whatever was changed after the backup is lost, and has to be made again.** That includes revocations, sales, corrected counters, replaced or revoked keys, new passwords and removed staff. Make them before anyone asks for a downgrade, since until then a revoked release can be asked for, a former owner is mailed the code, and an old key or password works. Asks from after the backup are forgotten too, so a repeat of one counts as new.

## Routes
Staff send the token from their login as a bearer token, and devices send their key. An admin can also do all that a technician can. Lists take `limit`, and the last page's `next` as `after`.

| Who | Route | Body | What it does |
|-|-|-|-|
| Anyone | `POST /login` | `name`, `password` | Starts a staff session. |
| Anyone | `GET /healthz` | | Says `ok`. |
| Admin | `POST /technicians` | `name`, `password` | Adds a technician. |
| Admin | `DELETE /technicians/:name` | | Removes one. |
| Admin | `POST /releases` | `number`, `name` | Adds a release. An older one has a lower number. |
| Admin | `POST /releases/:number/revocation` | | Revokes it for good. |
| Admin | `POST /devices` | `serial`, `owner`, `floor`, `security_counter` | Registers a device. Its owner is an email address. |
| Admin | `PUT /devices/:serial/owner` | `owner` | Records a new owner. |
| Admin | `PUT /devices/:serial/counter` | `security_counter` | Corrects the record. A change kills the device's unspent tokens. |
| Admin | `POST /devices/:serial/key` | the admin's `password` | Issues the device's `key`, in place of any other. |
| Admin | `DELETE /devices/:serial/key` | | Revokes that key. |
| Technician | `POST /password` | `old_password`, `password` | Changes their password. |
| Technician | `POST /logout` | | Ends their session. |
| Technician | `GET /releases`, `GET /devices/:serial`, `GET /devices/:serial/history` | | Shows the records. |
| Technician | `POST /devices/:serial/downgrades` | `release` | Asks for the release with that number. |
| Technician | `DELETE /devices/:serial/downgrades` | | Closes the device's requests, and cancels its unspent tokens. |
| Anyone | `GET /approve/:id` | | Shows a page that asks for the code, and is the same for every id. |
| Owner | `POST /approve/:id` | a form with `code` and `answer` | `look` shows the device, the release and the oldest firmware allowed now. `approve` issues a token, and doesn't show it. `decline` closes the request, and cancels the device's unspent tokens for that release. Even a refusal is a page. |
| Owner | `POST /downgrades/:id/approval` | `code` | Approves, and replies with the `token` and its `expires_at`. The mail has the id. |
| Device | `POST /check-ins` | `floor`, `security_counter`, and `token` if it has one | Reports, and presents the token. |
| Device | `POST /token-collections` | | Replies with `token`, `release`, `security_counter` and `expires_at`, or 204 if none is waiting. |

### Asking for a downgrade
An ask gets 202 and the request's `id`. Send it with a new `idempotency-key` header, and the same one when you retry. For a day, the same staff member's repeat gets that `id` again, opens no request and adds nothing to the history. It mails another code only while the request is open. The same key with another device or release gets 409 `key_reused`.

### Programming a device
A check-in with a token gets 200 and a `verdict`. **A device may lower its floor only if that's `honored`,** and only to the `floor` in that reply. In any other reply, `floor` is just the service's record. A refusal is the first of these that applies, and the last two leave the token usable.

| Verdict | Reason |
|-|-|
| `unknown_token` | The device has no token with that text. |
| `already_used` | The token has been spent. |
| `owner_changed` | The device has changed hands since the token's issue. |
| `counter_corrected` | An admin has corrected its counter since then. |
| `counter_advanced` | It has reported a higher counter than the token's. |
| `release_revoked` | The maker has revoked the release. |
| `expired` | The token's time has run out. |
| `cancelled` | Support cancelled it, the owner later declined its release, or a backup was restored. A token from the page is also cancelled by a later approval there, or when any other is spent. |
| `counter_behind` | The reported counter is below the token's. |
| `not_below_floor` | The release isn't below the recorded floor, or is above the reported one. |

So that a lost reply doesn't cost it the token, a device should send a new `idempotency-key` header with each check-in, and the same one when it retries. For a day, a retry under the same device key gets the first reply again. But `honored` is only repeated until the device sends another check-in, changes hands or has its counter corrected, or the release is revoked or the database restored. After that it's `already_used`. So a device should retry before it sends anything else. Once it has the reply, it should check in again, so that nobody can repeat it.

A token from the page is *waiting* if it would be honored with the recorded floor and counter. A check-in's reply then has `"token_waiting": true`, and the device should collect the token and present it in a new check-in. If a collection's reply is lost, it can collect again, and only the newest text works. Once the token has been collected, a reply only says `token_waiting` if it would also be honored with what that check-in reported. So a device that can't use its token is refused once and stops.

## Limits
For a device:
- A floor may drop past a revoked release, since only the token's own is checked. With 5 revoked, a token for 3 lets the device install 5. Every release is taken to fit every device.
- If the device's counter was already ahead of the record, an approval comes to nothing, and nobody is told. If the record is too high, an admin has to correct it. Either way the owner needs a new token.
- Check-ins aren't numbered, so a late one looks like an upgrade. It puts the recorded floor back up until another token lowers it, and it can raise a counter that was just corrected. A device that goes back and upgrades again, with no check-in between, can repeat its honored check-in for a day.
- A check-in with a bad key or body, with a reused idempotency key, or over its rate reports nothing. A higher counter in it kills no token.
- Whoever has a device's key can collect its token. A new owner leaves the key working, so replace it if the last one may have a copy.

For an owner:
- They enter their code before they see the request, since anyone can guess a link. The page that they see isn't updated, but their answer is checked afresh.
- A token from the JSON route is shown once and can't be collected, so a lost one takes a new request.
- A mail is dropped if its request closes or its release is revoked before its last line is sent to the relay. After that it still arrives, but its code gets no token.
- Each copy sends a request five mails at once, and then one every 12 minutes. That limit is for each request, so asking and cancelling in turn gets round it.

For staff and operators:
- An ask gets 202 even if its mail bounces or is never sent.
- Cancelling doesn't undo a token that's been spent, or stop that check-in's retry.
- A release's name can be a single space, and can't be changed.
- `/healthz` says `ok` even when the database can't be reached.
- Adding and removing a technician ignore `idempotency-key`, so a retry can add back one who was removed in between.
- Removing an admin doesn't undo what they did. If you don't trust them, replace the device keys that they saw, remove the technicians whose passwords they know, and check the owners that they set.

## What's proved
`stet prove` shows that these hold for every input. A floor or a counter is the recorded one, unless it's called *reported*. "Where the proofs stop", below, says what they leave out.

**No route can break these rules** when it changes a registered device.
- A token is only issued for a waiting request whose code was accepted, and it records the device's counter at that moment. Its release, counter and expiry never change.
- A request yields at most one token, never moves to another release, and never comes back once it's closed. A change of owner closes them all.
- No token is issued or spent for a revoked release, and none is spent once it has expired. The release, the code and the time are checked in the same transaction as the change.
- A token is spent at most once. That sets the floor to exactly its release, and nothing else lowers the floor.
- A token dies for good when it's spent or cancelled, when the counter rises or is corrected, or when the device changes hands. Only an admin's correction lowers the counter.
- Only a waiting token from the page can be collected. It's cancelled when the device gets a later one from the page, or spends any other.
- When a request closes without a token, as in a decline, no earlier token for that release can be spent.

**A check-in is judged fairly.**
- A token is judged for the device whose key was sent, with what it reported. The reply has that verdict and the saved floor, and both are passed to the history.
- A token that's judged is `honored` exactly when it's alive and unexpired, its release isn't revoked, the reported counter equals its own, and its release is below the reported floor, or equals that and is below the recorded one.
- `honored` never gives a device a higher floor than it reported.
- A saved `honored` is never just sent again. A retry is only told it if the token is spent, its release isn't revoked or below the floor, and the device has had no later check-in, correction or new owner. A refusal is passed to the history.

**An owner's answer takes a code.**
- An ask only gets 202 once the library has been asked to queue a code, and hasn't failed.
- Every approval or decline has its code checked, and fails if that check does. Looking and declining never issue a token.
- The page that asks for the code is made without the database. A look reads the request only after its code has passed, and saves nothing.

**Access is limited.**
- Strangers can only reach logging in, the owner's page, approving and `/healthz`.
- Every route that writes needs an admin, except logging in or out, changing one's password, asking, cancelling, an owner's answer, checking in and collecting.
- A collection only changes the device whose key was sent.
- No route may remove an admin, and `REMOVE_ADMIN` only removes one once it has found another.

**Some single steps are right,** though it's only tested that the routes use them properly. These are declining, cancelling, taking a reported counter, deciding whether a token is waiting or announced, and deciding whether to offer Approve. An owner's address is checked on every call that saves one.

### Where the proofs stop
They trust Stet's libraries, and that Postgres never gives out an id twice. They say nothing about a restore or an upgrade. They also rely on these things, which are only tested:
- **A code works only for the request that it was mailed for.** The proofs show that a code is checked, but not what the check accepts.
- **What a check-in reports is saved in its device's record.** It has to be, before a higher counter kills a token or a later check-in ends a retry.
- Keys, passwords, sessions and roles are checked correctly, and a device's key opens no staff route.
- Each SQL statement reads and writes the right rows, and a token's text finds the right token.
- A new token gets the right expiry, and is marked as from the page just when it was approved there.
- A retry is told apart from a new check-in, and a new one is handed on to be judged.
- Devices are registered properly, and pages and JSON say what they should.

Postgres also checks some rules at each commit, even for other programs. It refuses to undo a revocation, edit the history, change a token's terms or revive a spent or cancelled one, unless someone truncates or alters the tables. src/database.stet has the whole list.

## What's only tested
`stet test --scripts` runs the tests. Its scripts need `curl`, `openssl` and Postgres's own tools. Every rule that isn't listed as proved is only tested, and these matter most:
- A code goes only to the owner, expires, and isn't mailed once its request has ended, however slow the relay is.
- No code, token or device key reaches the database, the log or a reply to staff, and nobody without a code can tell that there's a request. How long a reply takes isn't compared.
- Replies, records and histories agree with a plain model of the rules, over generated steps on two devices.
- The page shows the request that its buttons answer, and escapes names. The tests read its HTML and fill in its forms, but no browser has shown it.
- Repeated asks, retries, rate limits, removing an admin and upgrading work as described.
- A restore by the steps above brings nothing back. One script restores a real `pg_dump` with those commands, and another runs this page's example.
- The rules hold through races, crashes and lost replies, in simulation and on two real copies.

Mail has only been sent to a simulated relay, to the log and to local test relays with TLS. A relay's login has only been tried by hand.

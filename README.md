# Save Some for the Overlap

A bottle register for a display materials lab. Chemists record the milligrams that they take. The app holds back enough of each batch to compare it with its replacement, shows how many experiments remain, and says when to order and when to compare. A new batch stays locked until a steward records a passed comparison, which also frees what's left of the old one. NOTES.md has the rules, and what was decided where the brief is silent.

## Starting it

    ADMIN_EMAIL=you@example.com ADMIN_PASSWORD=a-long-password stet run

Open http://127.0.0.1:8080 and sign in. Add a material on the shelf, and invite a steward and some chemists under People. `stet run` prints each invitation's link in place of mailing it. The server also starts with no settings, but nobody can sign in until it has been given an admin. Any admin can demote or disable another.

`stet prove` checks the proofs, and `stet test --scripts` runs the tests. `stet run --watch` shows each change that you save, on port 8081. It and the tests need Node 22.15 or later.

## What's proved
These are proved for every mutation, and also tested by the server before it saves each change (src/rules.stet and src/state.stet). They rest on Stet's store making changes one at a time.

- An ordinary withdrawal never takes the batch in use below the amount that the steward has set.
- An ordinary withdrawal is only from a material's first batch, or from one that has passed a comparison with the batch that was then in use.
- Only a passed comparison takes a batch out of use, which is what frees its remainder.
- A chemist can change the register only by withdrawing, and by undoing their own withdrawals.
- What a bottle or a batch has is the sum of its lines in the log.
- A line of the log or a comparison is saved under the account that made it, and is never changed or removed.

These are proved of the function that decides. That it's given the right figures, and that the page shows its answer, is only tested.

- A withdrawal is accepted whenever its bottle has enough and those rules allow it.
- A batch's count of experiments is the most that fit in what's free.
- At a given pace, the comparison's date is the last on which it would end before the experiments run out. Working out the pace is only tested.
- What a withdrawal was for is given only to its chemist and to stewards. The compiler checks that no other code opens those rows.

## What's only tested
The rest, including the whole page. The tests have people saving together, screens that are out of date, lost replies, crashes, visitors and chemists who call the server directly, and a plain model to compare with. A unique index stops a withdrawal from being undone twice. test/busy_lab.mjs races 20,000 withdrawals through the built server, and then kills it.

## Finding your way
- src/ is the server. Start with records.stet, rules.stet and withdrawals.stet. The page's tests are here too, since they run the server.
- site/src/ is the page, with a file for each screen and form.
- share/ has the amounts, and how a batch divides into what's free and what's held.

The page uses Stet's look, data_table, dialog, menus, toasts, avatar and icons. It leaves out the combobox, since a material has few bottles and a chemist should see all their limits at once, and the tabs, since a steward reads a material's dates, batches and log together. The people and a batch's bottles are short lists and not tables. Stet has no charts here, so the bottles and timelines are drawn by hand.

## Putting it online
Stet's pages are experimental, and `stet doc KNOWN.pages` lists their known bugs.

For a hosting service, run `stet release --verify --target x86_64-linux-gnu` and then `stet deploy docker`, which adds a Dockerfile and out/backup. Ship everything in out/, and give it these settings. `stet doc DEPLOY BACKUPS` has the rest.
- HOST=0.0.0.0 serves other machines, and PORT is 8080 by default. HOSTS lists the names that people call it by, separated by commas, such as notes.example.com or a router's nas.lan or nas.fritz.box. The server refuses any other, apart from an address or a local name such as localhost.
- STET_BEHIND_PROXY=https says that a proxy in front of it handles TLS. With no proxy, as on a local network, set it to `none`. Passwords and cookies then travel unencrypted.
- DATA is the folder that it saves in, which has to be on a disk that lasts. After the first start, set DATA_THERE=1, so that it won't start empty if that disk is missing. Back it up with `out/backup --from FOLDER --to NEW_FOLDER`, and never with cp.
- ADMIN_EMAIL and ADMIN_PASSWORD add an admin. Use an address that's yours, since its mail can reset the password. If no admin can sign in, a new address adds another.
- SMTP is the mail relay's HOST:PORT, and SMTP_LOGIN is user:password@HOST if it needs a login. MAIL_FROM is the sender's address, and SITE_URL is where a mail's links lead.

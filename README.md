# Save Some for the Overlap

This is a bottle register for a display materials lab. A new batch of a material can shift a chemist's results, so the lab compares it with the old batch before anyone uses it. That only works if some of the old batch is left, and the register makes sure that it is.

Chemists record the milligrams that they take, and can book some of a lot for a series of experiments. A steward says how much to hold back, and records each comparison. The app shows how many experiments remain, when to order and when to compare. A batch is also called a lot. NOTES.md has the detailed rules.

## Try it
Start the server from this folder. It saves the register in data/, and this example needs that to be empty or missing.

    ADMIN_EMAIL=admin@example.com ADMIN_PASSWORD=a-long-password stet run

1. **Sign in** at http://127.0.0.1:8080 with that address and password. An admin can do all that a steward or a chemist can.
2. **Add a material.** Press "Add a material", and name it TPBi. Say that a usual experiment takes 40 mg, and hold back 150 mg. A comparison takes 5 days, and a delivery takes 21. The lot number is A1, in one bottle of 500 mg. Press "Add to the shelf". The page shows 8 experiments left, with 350 mg free and 150 mg held.
3. **Record a withdrawal.** Press "Take", enter 300 mg and press "Record". That leaves 50 mg free, and the page says "Order a new batch now".
4. **Try to take what's held.** Do the same with 60 mg. You're told "Only 50 mg is free. The other 150 mg is held for the comparison." Press "Cancel".
5. **Receive the replacement.** Press "Receive a batch", enter lot B2 with 1000 mg in its bottle, and press "Receive". It's marked "Awaiting comparison", and nobody can take from it.
6. **Record a pass.** Press "Record comparison", enter 150 mg from each bottle and choose "Passed". Press "Record outcome", and then "Record it". Lot B2 is now in use and holds back 150 mg, and the last 50 mg of lot A1 is freed. The page shows 18 experiments left, with 750 mg free.

Invite the rest of the lab under People. `stet run` prints each invitation's link in place of mailing it.

## Its limits
The register only knows what people enter, and not what's really in a bottle.

- **A mistyped weighing is accepted if it would fit in the bottle,** up to 110% of its size. So 480 typed for 180 in a 500 mg bottle frees what's really held, until the bottle is weighed again. A figure that an older register has too high stays until then too.
- **An undo or a lower correction is taken on the chemist's word,** however old the withdrawal is, unless its bottle has been weighed since. An undo puts back the latest amount, even if its question showed an earlier one.
- **The register can't tell that a comparison is running,** so the weighing form only warns of it. Weighing anyway takes the comparison's material off twice, or has its outcome refused. To put that right, weigh the bottle again with a note. If the outcome was refused, first enter a weight that includes what the comparison took.
- **A delivery that's entered again later is saved twice.** Weigh the extra bottles as empty.
- **A comparison's amounts, a bottle's size and an order's date can't be corrected.** Any bottle that's added to an approved lot closes an order.
- **The reminder to order assumes one comparison,** which passes and uses just today's held amount of the new lot. If it uses more or is run again, the lot may supply nothing, and the reminder only comes back then.
- **After a long stoppage the pace is an old one,** since it leaves out days with too little for an experiment. It catches up over the next 28 days that aren't stopped.
- **The shelf doesn't flag a held amount that's short.** Only the material's own screen does. A steward can also lower the held amount, though everyone can see that they did.
- **Disabling someone doesn't end the invitations that they sent,** and two people can share a name.
- **The spreadsheet doesn't say which withdrawal an undo is of,** and a search for "alq3" doesn't find Alq₃.
- **Restoring a backup hasn't been tried.**

## What's proved
`stet prove` checks these statements for every input. The proofs are about the server, apart from one about an order's date. They trust Stet's store to keep its tables right and to make changes one at a time, and they say nothing of a call that panics, which saves nothing.

**No change to the register can break these rules,** even a kind that's added later. The server also checks them before each save.
- A withdrawal never cuts into the held amount, and is only from a material's first batch or one that has passed. Nobody's withdrawal or booking reduces what someone else's booking covers. A correction to a higher amount counts as a withdrawal by the original chemist.
- Only a passed comparison with the batch in use approves a new batch and frees the old one. Every outcome takes effect, and a comparison used just what its lines in the log took.
- What a bottle or a batch has is the sum of its lines in the log. A weighing never raises a bottle above 110% of its size, and sending a batch back empties it.
- A withdrawal is undone at most once, which puts back its latest amount. It can't be undone or corrected after an undo or a weighing.
- A chemist can only book, withdraw, and undo or correct their own withdrawals. A person has at most one active booking of a lot. Others can only change it by an undo or a correction, or release it if they're a steward.
- Each change to a plan or a label is recorded. Those records, the log's lines and the comparisons are saved with who made them and when, and are never changed or removed.
- An open order keeps its date, and a waiting lot that's too small to be the replacement doesn't close it.

**The main actions do what was asked.**
- A withdrawal, a correction, a weighing or a new booking is accepted exactly when the rules allow it, and is saved with the amount that was entered. What's taken comes out of the chemist's own booking first.
- Changing or renewing a booking sets the amount or the days that were entered. A delivery is saved as it was entered, and a comparison has the outcome that was chosen.
- A comparison, a correction or added bottles aren't saved if another such save, of the same lot or withdrawal, has come since the form was opened.

**Each step toward the figures is proved by itself.** That covers what each batch has free, booked and held, what a booking covers, what a bottle offers and how many experiments are left. It also covers the pace from each day's use, the dates from the pace, whether the next step is to order or to compare, and when an order is expected. Finding each day's use and the stopped days, and joining those steps, are only tested, so **the date on the screen isn't proved as a whole.**

**What a withdrawal or a booking was for stays private.** It makes no difference to the log, its search, its spreadsheet or the lists of bookings, for anyone but its owner and the stewards. That doesn't cover how long a reply takes, or the browser's history, which keeps what was searched for.

A few rules aren't proved, but are checked on every call. No amount goes below zero, a booking lasts 1 to 90 days at a time, a withdrawal has no more out of a booking than its amount, and two materials can't share a name.

## What's only tested
Everything else is only tested, and `stet test --scripts` runs those tests. They need Node 22.15 or later, and Chromium.

- The page is tested, including that it sends the right call and keeps what was typed. So are signing in, managing people, which roles count as a steward, and that a visitor sees nothing.
- Finding a withdrawal's undo, a bottle's later weighings and a batch's comparisons is tested. The proofs find them in the same way as the code, so they'd miss a slip there.
- Tests show that an undo or a lower correction gives back to a booking, that a large enough delivery closes an order, that the other valid calls are accepted, and what each refusal says.
- Tests also show that a plan, a label and a comparison's amounts and findings are saved as they were entered, that every bottle and record is listed, that lot numbers don't repeat, and that a withdrawal that's sent twice is saved once.
- That no other copy of a private text is saved, and that the spreadsheet is made for the person who asked, is tested. So is the stoppage that the page warns of.

The tests follow the example above, play random months against a plain model, break each rule on purpose, open older registers, and race 20,000 withdrawals through the built server. Each simulated race is tried in only 10 to 20 orders, and Chromium is the only real browser that's tried. When the server starts on another build's data, it only checks the sums, the batch in use and each line's material.

## Finding your way
The server is in src/, along with all the tests. Start with records.stet, state.stet and withdrawals.stet. The page is in site/src/, and share/ has what both use. AGENTS.md says how to make a change, and `stet run --watch` shows each one that you save, on port 8081.

The page uses Stet's look, data_table, dialog, menus, toasts, avatar and icons. It leaves out the combobox, since a material has few bottles and a chemist should see all their limits at once, and the tabs, since a steward reads a material's dates, batches and log together. The people, a batch's bottles and the reader's bookings on the shelf are short lists and not tables. Stet has no charts here, so the bottles and timelines are drawn by hand.

## Putting it online
Stet's pages are experimental, and `stet doc KNOWN.pages` lists their known bugs.

For a hosting service, run `stet release --verify --target x86_64-linux-gnu` and then `stet deploy docker`, which adds a Dockerfile and out/backup. Ship everything in out/, and give it these settings. `stet doc DEPLOY BACKUPS` has the rest.
- HOST=0.0.0.0 serves other machines, and PORT is 8080 by default. HOSTS lists the names that people call it by, separated by commas, such as notes.example.com or a router's nas.lan or nas.fritz.box. The server refuses any other, apart from an address or a local name such as localhost.
- STET_BEHIND_PROXY=https says that a proxy in front of it handles TLS. With no proxy, as on a local network, set it to `none`. Passwords and cookies then travel unencrypted.
- DATA is the folder that it saves in, which has to be on a disk that lasts. After the first start, set DATA_THERE=1, so that it won't start empty if that disk is missing. Back it up with `out/backup --from FOLDER --to NEW_FOLDER`, and never with cp.
- ADMIN_EMAIL and ADMIN_PASSWORD add an admin. Use an address that's yours, since its mail can reset the password. Nobody can sign in until there is one, and any admin can demote or disable another. If no admin can sign in, a new address adds another.
- SMTP is the mail relay's HOST:PORT, and SMTP_LOGIN is user:password@HOST if it needs a login. MAIL_FROM is the sender's address, and SITE_URL is where a mail's links lead.

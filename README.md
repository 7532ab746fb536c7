# Save Some for the Overlap

A bottle register for a display materials lab. Chemists record the milligrams that they take, can correct a mistyped amount, and can book enough of one lot for a series. The app holds back enough of each batch to compare it with its replacement, shows how many experiments remain, and says when to order and when to compare. A new batch stays locked until a steward records a passed comparison, which also frees what's left of the old one. NOTES.md has the rules, and what was decided where the brief is silent.

## Starting it

    ADMIN_EMAIL=you@example.com ADMIN_PASSWORD=a-long-password stet run

Open http://127.0.0.1:8080 and sign in. Add a material on the shelf, and invite a steward and some chemists under People. `stet run` prints each invitation's link in place of mailing it. The server also starts with no settings, but nobody can sign in until it has been given an admin. Any admin can demote or disable another.

`stet prove` checks the proofs, and `stet test --scripts` runs the tests. `stet run --watch` shows each change that you save, on port 8081. It and the tests need Node 22.15 or later, and the tests need Chromium.

## What it can't catch
- **A mistyped weighing that would fit in the bottle.** A weighing is only refused if it's above both the register's figure and 110% of the bottle's size. So 480 typed for 180 in a 500 mg bottle is accepted, with a note, and frees what's really held until the bottle is weighed again. A figure that an older register has too high stays until then too.
- **A weighing during a comparison.** The register can't know that one is running, so while a lot waits, the weighing form only warns to record it first. A steward who weighs anyway takes its material off twice, or has its outcome refused for more than the bottle now has. Weighing the bottle again, with a note, puts that right. If the outcome was refused, first enter a weight that includes what the comparison took, and then record it.

## What's proved
The proofs take Stet's store on trust: that its tables and indexes work, and that it makes changes one at a time. They say nothing of a call that panics, which saves nothing.

They're about the register, so they take a steward's word too. A steward can lower the held amount, though everyone can see that they did, and a weighing can put any amount in a bottle, up to 110% of its size. That a plan, a corrected label, or a comparison's amounts and findings are saved as they were entered is only tested. So is which roles count as a steward.

**For every mutation,** including any that's added later (src/state.stet, src/rules.stet, src/booking_rules.stet, src/correction_rules.stet and src/references.stet). The server also tests these before it saves each change. In the first three, a correction to a higher amount counts as a withdrawal by that withdrawal's chemist, whoever enters it.

- An ordinary withdrawal never takes the batch in use below the amount that the steward has set, whatever is booked.
- An ordinary withdrawal is only from a material's first batch, or from one that has passed a comparison with the batch that was then in use.
- Nobody's withdrawal, and no booking that they make, change or renew, reduces what someone else's booking covers. That goes for stewards too.
- A new booking is its maker's own, comes after the others, and is their only standing one on that batch. A booking keeps its place. Nobody else can change it, except that an undo may give back just what the withdrawal is recorded as having out of it, and a correction may move it by just as much as that record changes. A steward's correction lowers nobody else's booking but that of the withdrawal's chemist. Only a steward can release someone else's, and that's recorded in their name.
- A material's batch in use is its own, and is approved. Only a passed comparison takes it out of use, which is what frees its remainder.
- A comparison is of a waiting batch with the one in use, and uses some of both. If the old batch is all gone, it has findings instead. A pass puts the new batch in use, a failure rejects it, and otherwise it goes on waiting.
- An order is saved with the time at which it was marked, and keeps that while it's open. A delivery that leaves a waiting batch with less than the held amount plus one experiment doesn't close it. That other deliveries do is only tested.
- What a comparison says it used of each batch is what its lines took. No line can cite it later.
- A chemist can change the register only by their own bookings, by withdrawing, and by undoing or correcting their own withdrawals. They can't set anyone else's name.
- What a bottle or a batch has is the sum of its lines in the log, and each line is under its own bottle's batch and material.
- A withdrawal's amount changes only with a correction's line, which has the old and the new amount, and moves just their difference in that withdrawal's bottle. No other kind of line is corrected.
- An undo puts back just the withdrawal's latest amount, at most once. Nothing is undone or corrected after its bottle has been weighed, or corrected once it's undone. The rules find undos and weighings by the same indexes as the code does, and what goes into those is only tested.
- A delivery only fills a new bottle, to its size. A weighing that differs from the register has a note, and never raises a bottle above 110% of its size.
- Sending a batch back empties all of its bottles, and no other batch gets a "Sent back" line.
- No plan, and no lot's number or supplier, changes without a record of it as it was and as it became, under its material. Nothing is recorded that didn't change. Listing those records is only tested.
- Such a record, a line of the log or a comparison is saved with its time and the account that made it, and is never changed or removed. The material's name and the lot number that are shown with a line or a comparison can still be corrected.
- Only a weighing's line has a note, so what a withdrawal was for can't be copied into its line.

Those are about this build's changes. Rows that another build saved are tested at the first start, but only for the sums, the batch in use and each line's material.

**For one call,** from the saved rows to its answer. That the page sends the right call and draws the answer is only tested.

- A withdrawal is accepted just when its bottle has enough, and it's no more than what's free plus what the taker's booking covers. It takes the amount that was asked for, from that bottle alone, and out of their booking first. That an undo gives that part back is only tested.
- A correction is accepted just when it's from the withdrawal's chemist or a steward, the withdrawal isn't undone or weighed since, the form has its latest count of corrections, and the amount is new and above zero. A higher one also needs that chemist to be allowed to take the difference, which comes out of their booking first. It leaves the bottle as the right amount would have, changes no other, and adds one to the count, so no form is saved twice. That a lower amount gives a booking its excess back, and that the pace follows, is only tested.
- A booking is accepted just when that much of an approved batch is free, and its maker has no standing booking of it. It's saved with the amount and the days that were entered, and adds no line to the log. A change sets the amount that was entered, and raises it by at most what's free. A renewal only sets when it lapses, counted from then.
- A weighing is accepted just when the steward saw the register's figure and those rules allow it. It leaves its bottle at what was found.
- A delivery is saved as it was entered: as many bottles as it says, each full, with its size and its place, in the batch that was chosen or in a new one with that label.
- Recording a comparison gives the new batch the outcome that the steward chose. It's only saved if the batch has as many comparisons as the form says it had when it opened, and it adds one to them. They're counted by an index, and what goes into that is only tested.
- A material is shown with all of its batches, each with what the register says it has, holds, has booked and has free. Each bottle that's shown has its own place and size. Its experiments are the most that fit in what's free of each batch, added up.
- A listed booking is shown with what remains of it, and with what the held amount and the older bookings leave for it. Gathering and sorting the list is only tested, as is the notice of a release.
- Given what the reader's booking covers, what's offered from a bottle is exactly what a withdrawal may take. That the form finds their booking, that every bottle is listed, and that the shelf's queries pass each material its own row, is only tested.
- The next step is to compare just when a waiting batch has at least the held amount plus one experiment. Otherwise it's to order, unless that's marked as done.
- At a given pace, the day that the experiments run out is the last that they reach. The comparison's date is the last on which it would end by then, and the order's is a delivery earlier. There's no date just when experiments are left and, at that pace, nothing has to be ordered for over a year.
- The page expects an order on its date, or today if that has passed, so one that's marked today is as far off as one that isn't placed yet. Counting the days since it was marked, and getting from there to the warned stoppage, is only tested.
- The pace is the total of the days' use, over 7 to 28 days. Finding each day's use, and handing the figures from one of these steps to the next, is only tested.
- Changing what a withdrawal was for makes no difference to the log, its search, its refusals or its spreadsheet, for anyone but its chemist and the stewards (src/privacy.stet). Nor does changing what a booking is for make any to the lists of bookings, for anyone but its owner and the stewards. The compiler checks that no other code opens those rows. The proof doesn't cover how long a reply takes, or that the spreadsheet's route passes the real caller. That booking saves no other copy of what it's for is only tested.

## What's checked as it runs
A type stops a bottle, a batch or a booking from going below zero, and another keeps a booking to 1 to 90 days at a time. A withdrawal can't have more out of a booking than its amount, and a unique index stops two materials from sharing a name. A change that would break any of those saves nothing.

## What's only tested
The rest. That includes nearly all of the page, signing in and managing people, that a visitor sees nothing, that a call other than a correction is saved once if it's sent twice, that lot numbers don't repeat, and that a valid call other than a withdrawal, a correction, a weighing or a new booking is accepted.

- src/model.tests plays random months against the server and a plain model, and compares the shelf, the dates, the bookings, the log and the plans' changes after each step. It has several materials, bottles and people, and every change to the register but archiving, moving a bottle and correcting a label.
- src/state.tests breaks each rule on purpose, since a rule that allowed too much would be proved too.
- Other tests have screens that are out of date, forms whose lots change while they're open, lost replies, crashes, and visitors and chemists who call the server directly. Each simulated race is tried in only 10 to 20 orders.
- src/upgrade.tests starts on registers that older builds saved, which are in test/old_register and test/booked_register.
- src/phone.tests lays out each screen and form with the widest names, in Chromium.
- test/busy_lab.mjs races 20,000 withdrawals through the built server, and then kills it. It also sends back the largest delivery, lists 1,000 changes to a plan and 500 bookings, and races 1,000 corrections of the largest withdrawal.

## Finding your way
- src/ is the server. Start with records.stet, rules.stet and withdrawals.stet, and for bookings with covering.stet. The page's tests are here too, since they run the server.
- site/src/ is the page, with a file for each screen and form.
- share/ has the amounts, how a batch divides into what's usable and what's held, and how a search is read.

The page uses Stet's look, data_table, dialog, menus, toasts, avatar and icons. It leaves out the combobox, since a material has few bottles and a chemist should see all their limits at once, and the tabs, since a steward reads a material's dates, batches and log together. The people, a batch's bottles and the reader's bookings on the shelf are short lists and not tables. Stet has no charts here, so the bottles and timelines are drawn by hand.

## Putting it online
Stet's pages are experimental, and `stet doc KNOWN.pages` lists their known bugs.

For a hosting service, run `stet release --verify --target x86_64-linux-gnu` and then `stet deploy docker`, which adds a Dockerfile and out/backup. Ship everything in out/, and give it these settings. `stet doc DEPLOY BACKUPS` has the rest.
- HOST=0.0.0.0 serves other machines, and PORT is 8080 by default. HOSTS lists the names that people call it by, separated by commas, such as notes.example.com or a router's nas.lan or nas.fritz.box. The server refuses any other, apart from an address or a local name such as localhost.
- STET_BEHIND_PROXY=https says that a proxy in front of it handles TLS. With no proxy, as on a local network, set it to `none`. Passwords and cookies then travel unencrypted.
- DATA is the folder that it saves in, which has to be on a disk that lasts. After the first start, set DATA_THERE=1, so that it won't start empty if that disk is missing. Back it up with `out/backup --from FOLDER --to NEW_FOLDER`, and never with cp.
- ADMIN_EMAIL and ADMIN_PASSWORD add an admin. Use an address that's yours, since its mail can reset the password. If no admin can sign in, a new address adds another.
- SMTP is the mail relay's HOST:PORT, and SMTP_LOGIN is user:password@HOST if it needs a login. MAIL_FROM is the sender's address, and SITE_URL is where a mail's links lead.

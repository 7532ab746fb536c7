# Save Some for the Overlap

A bottle register for a display materials lab. Chemists record the milligrams that they take, can correct a mistyped amount, and can book enough of one lot for a series. The app holds back enough of each batch to compare it with its replacement, shows how many experiments remain, and says when to order and when to compare. A new batch stays locked until a steward records a passed comparison, which also frees what's left of the old one. NOTES.md has the rules, and what was decided where the brief is silent.

## Starting it

    ADMIN_EMAIL=you@example.com ADMIN_PASSWORD=a-long-password stet run

Open http://127.0.0.1:8080 and sign in. Add a material on the shelf, and invite a steward and some chemists under People. `stet run` prints each invitation's link in place of mailing it. The server also starts with no settings, but nobody can sign in until it has been given an admin. Any admin can demote or disable another.

`stet prove` checks the proofs, and `stet test --scripts` runs the tests. `stet run --watch` shows each change that you save, on port 8081. It and the tests need Node 22.15 or later, and the tests need Chromium.

## What it can't catch
- **A mistyped weighing that would fit in the bottle.** A weighing is only refused if it's above both the register's figure and 110% of the bottle's size. So 480 typed for 180 in a 500 mg bottle is accepted, with a note, and frees what's really held until the bottle is weighed again. A figure that an older register has too high stays until then too.
- **A weighing during a comparison.** The register can't know that one is running, so while a lot waits, the weighing form only warns to record it first. A steward who weighs anyway takes its material off twice, or has its outcome refused for more than the bottle now has. Weighing the bottle again, with a note, puts that right. If the outcome was refused, first enter a weight that includes what the comparison took, and then record it.
- **A delivery that's entered again later.** "Add bottles" is refused if its lot has gained bottles since the form was opened. A repeat from a form that's opened afterwards looks like a second delivery, and is saved. Weighing the extra bottles as empty puts that right.
- **A comparison that uses more of the new lot than the held amount.** A waiting lot counts as the replacement, or closes an order, only with twice the held amount plus one experiment. That assumes one comparison, which passes, uses just the held amount of it, and is under today's plan. If it uses more, or has to be run again, the lot may supply nothing, and the reminder to order only comes back then.
- **A change of habits during a stoppage.** The pace leaves out days with too little for an experiment, so after a long stoppage it's an old one. It catches up over the next 28 days that aren't stopped.

## What's proved
Four limits apply to all of it.

- **It's about the register, and not what's really in a bottle.** An undo or a lower correction puts material back on a chemist's word, however old the withdrawal, unless the bottle has been weighed since. A weighing can put any amount in a bottle, up to 110% of its size. A steward can lower the held amount, though everyone can see that they did.
- **It's about the server.** That the page sends the right call, draws the answer and keeps what was typed is only tested. So is which roles count as a steward.
- **Finding a withdrawal's undo, a bottle's later weighings and a batch's comparisons is only tested.** The proofs find them in the same way as the code, so they'd miss a slip that allowed or refused too much.
- **It trusts Stet's store** to keep its tables and indexes right, and to make changes one at a time. It says nothing of a call that panics, which saves nothing.

### Rules that no change can break
These hold for every change to the register, including any kind that's added later. The server also tests them before it saves each one. Start with src/state.stet to read them. Data that another build saved is tested at the first start, but only for the sums, the batch in use and each line's material.

**Taking.** Here a correction to a higher amount counts as a withdrawal by the original chemist, whoever enters it.
- A withdrawal never takes the batch in use below the held amount, whatever is booked.
- A withdrawal is only from a material's first batch, or from one that has passed a comparison with the batch that was then in use.
- Nobody reduces what someone else's booking covers by withdrawing, or by making, changing or renewing a booking. That goes for stewards too.
- A chemist can only book, withdraw, and undo or correct their own withdrawals. They can't set anyone else's name.

**Undoing and correcting**
- Only a withdrawal can be undone or corrected, and not once it has been undone, or if its bottle has been weighed since.
- An undo puts back just the withdrawal's latest amount.
- A withdrawal's amount changes only with a correction's line. That has the old and the new amount, and moves just their difference, in the same bottle.

**Bookings**
- People book only for themselves, and have at most one standing booking on a batch. A new one comes after the others, and keeps its place.
- Only its owner can change a booking, except by an undo or a correction. Someone else's undo or correction moves it by just the change in what that withdrawal is recorded as having out of it. It can lower only the booking of that withdrawal's chemist.
- Only a steward can release someone else's booking, and that's recorded in their name.

**Batches and comparisons**
- A material's batch in use is its own, and is approved. Only a passed comparison takes it out of use, which is what frees its remainder.
- A comparison is of a waiting batch with the one in use, and uses some of both. If the old batch is all gone, it needs findings instead.
- A pass puts the new batch in use, a failure rejects it, and otherwise it goes on waiting.
- What a comparison says it used of each batch is what its lines took. Nothing is taken in its name later.
- Sending a batch back empties all of its bottles, and is recorded in the name of whoever did it. No other batch gets a "Sent back" line.
- An order is dated when it's marked, and keeps that date while it's open. A delivery doesn't close it if that leaves a waiting batch with less than twice the held amount plus one experiment. That other deliveries do close it is only tested.

**Records**
- What a bottle or a batch has is the sum of its lines in the log. Each line is under its own bottle's batch and material.
- A delivery only fills a new bottle, to its size. A weighing that differs from the register has a note, and never raises a bottle above 110% of its size.
- Each change to a plan, or to a lot's number or supplier, is recorded with its old and new values. Nothing is recorded that didn't change. Listing those records is only tested.
- Those records, the log's lines and comparisons are saved with who made them and when, and are never changed or removed. They may be shown with a material's name or a lot number that has since been corrected.

### What each action does
- **A withdrawal** is accepted just when its bottle has enough, and it's no more than what's free plus what the taker's booking covers. It takes the amount that was asked for, from that bottle alone, and out of their booking first.
- **A correction** is accepted just when all of these hold:
  - It's from the withdrawal's chemist or a steward.
  - The withdrawal isn't undone, and its bottle hasn't been weighed since.
  - Nobody has corrected it since the form was opened, so no form is saved twice.
  - The amount is different, and above zero. If it's higher, that chemist could take the difference now.
- **After a correction,** the bottle has what the right amount would have left, and no other bottle has changed. A higher amount comes out of the chemist's booking first. That a lower amount or an undo gives anything back to a booking is only tested.
- **A booking** is accepted just when that much of an approved batch is free, and its maker has no standing booking of it. It's saved with the amount and the days that were entered, and adds no line to the log. A change sets the amount that was entered, and raises it by at most what's free. A renewal only sets when it lapses, counted from then.
- **A weighing** is accepted just when the register still has the figure that the steward saw, and it keeps the rule above about a note and 110%. It leaves its bottle at what was found.
- **A delivery** is saved as it was entered: that many full bottles, with that size and place, in the batch that was chosen or in a new one with that label. Bottles aren't added to a batch that has gained any since the form was opened. That they're otherwise accepted, and what the refusal says, is only tested.
- **A comparison** gives the new batch the outcome that the steward chose. It isn't saved if another of that batch has been since the form was opened.

That a plan, a corrected label, or a comparison's amounts and findings are saved as they were entered is only tested.

### The figures and dates
Each step below is proved by itself. Gathering its input, and handing its answer to the next, is only tested. That includes finding each day's use, with its undos and corrections, whether the day began with too little for an experiment, and how far back to go, so **the date on the screen is tested, and not proved as a whole.**

- A material is shown with all of its batches, and with what each has, holds, has booked and has free. Its experiments are the most that fit in what's free of each batch, added up.
- A listed bottle has its own amount, place and size. Given what the reader's booking covers, what's offered from it is exactly what they may take. That every bottle is listed is only tested.
- A listed booking has what remains of it, and covers what the held amount and the older bookings leave for it.
- The pace is the total of the days' use, over the material's whole days less the stopped ones, counted as 7 to 28. One more stopped day among those days leaves it as it was.
- At that pace, the experiments last until the day that they're said to run out, and not a whole day longer. The comparison's date is the last on which it would end by then, and the order's is a delivery earlier.
- There's no date just when experiments are left and nothing has to be ordered for over a year.
- The next step is to compare just when a waiting batch has at least twice the held amount plus one experiment. Such a batch still supplies an experiment after a pass that uses the held amount of it. Otherwise the next step is to order, unless that's marked as done.
- An order is expected on its date, or today if that has passed. So one that's marked today is as far off as one that isn't placed yet. The stoppage that's warned of is only tested.

### Privacy
- What a withdrawal was for makes no difference to the log, its search, its refusals or its spreadsheet, for anyone but its chemist and the stewards. It can't be copied into its line's note, since only a weighing has one.
- What a booking is for makes no difference to the lists of bookings, for anyone but its owner and the stewards.
- No other code can open those saved texts.

The proofs are in src/privacy.stet. They don't cover how long a reply takes, or the browser's history, which keeps what was searched for. That no other copy is saved, and that the spreadsheet is made for the person who asked, is only tested.

## What's checked as it runs
A type stops a bottle, a batch or a booking from going below zero, and another keeps a booking to 1 to 90 days at a time. A withdrawal can't have more out of a booking than its amount, and a unique index stops two materials from sharing a name. A change that would break any of those saves nothing.

## What's only tested
The rest. That includes nearly all of the page, signing in and managing people, that a visitor sees nothing, that a call other than a correction is saved once if it's sent twice, that lot numbers don't repeat, and that a valid call other than a withdrawal, a correction, a weighing or a new booking is accepted.

- src/model.tests plays random months against the server and a plain model, and compares the shelf, the pace, the dates, the bookings, the log and the plans' changes after each step. It has several materials, bottles and people, and every change to the register but archiving, moving a bottle and correcting a label.
- src/state.tests breaks each rule on purpose, since a rule that allowed too much would be proved too.
- Other tests have screens that are out of date, forms whose lots change while they're open, lost replies, crashes, and visitors and chemists who call the server directly. Each simulated race is tried in only 10 to 20 orders.
- src/open_comparisons.tests makes other people's saves under an open comparison, and src/ended_sessions.tests ends a session under open forms and presses Escape, in Chromium. No other browser is tried.
- src/upgrade.tests starts on registers that older builds saved, which are in test/old_register, test/booked_register and test/stopped_register.
- src/phone.tests lays out each screen and form with the widest names, in Chromium.
- test/busy_lab.mjs races 20,000 withdrawals through the built server, and then kills it. It also sends back the largest delivery, lists 1,000 changes to a plan and 500 bookings, and races 1,000 corrections of the largest withdrawal and 20 of the largest deliveries.

## Finding your way
- src/ is the server. Start with records.stet, rules.stet and withdrawals.stet, for bookings with covering.stet, and for the pace with usage.stet. The page's tests are here too, since they run the server.
- site/src/ is the page, with a file for each screen and form.
- share/ has the amounts, how a batch divides into what's usable and what's held, and how a search is read.

The page uses Stet's look, data_table, dialog, menus, toasts, avatar and icons. It leaves out the combobox, since a material has few bottles and a chemist should see all their limits at once, and the tabs, since a steward reads a material's dates, batches and log together. The people, a batch's bottles and the reader's bookings on the shelf are short lists and not tables. Stet has no charts here, so the bottles and timelines are drawn by hand.

## Putting it online
Stet's pages are experimental, and `stet doc KNOWN.pages` lists their known bugs.

For a hosting service, run `stet release --verify --target x86_64-linux-gnu` and then `stet deploy docker`, which adds a Dockerfile and out/backup. Ship everything in out/, and give it these settings. `stet doc DEPLOY BACKUPS` has the rest.
- HOST=0.0.0.0 serves other machines, and PORT is 8080 by default. HOSTS lists the names that people call it by, separated by commas, such as notes.example.com or a router's nas.lan or nas.fritz.box. The server refuses any other, apart from an address or a local name such as localhost.
- STET_BEHIND_PROXY=https says that a proxy in front of it handles TLS. With no proxy, as on a local network, set it to `none`. Passwords and cookies then travel unencrypted.
- DATA is the folder that it saves in, which has to be on a disk that lasts. After the first start, set DATA_THERE=1, so that it won't start empty if that disk is missing. Back it up with `out/backup --from FOLDER --to NEW_FOLDER`, and never with cp.
- ADMIN_EMAIL and ADMIN_PASSWORD add an admin. Use an address that's yours, since its mail can reset the password. If no admin can sign in, a new address adds another.
- SMTP is the mail relay's HOST:PORT, and SMTP_LOGIN is user:password@HOST if it needs a login. MAIL_FROM is the sender's address, and SITE_URL is where a mail's links lead.

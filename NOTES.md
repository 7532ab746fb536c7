# Notes

## Open questions
None.

## Rules that always hold
Who may see and do what:

- **A visitor** sees nothing of the lab. People join only by invitation.
- **A chemist** sees every material, batch, bottle, comparison, active booking and line of the log, and each change to a plan or a label. They record what they take, can undo or correct their own withdrawals, and make, change, renew and release their own bookings.
- **A steward** can also add materials, set how much a comparison needs, receive batches, record comparisons, weigh bottles, undo or correct anyone's withdrawal, release anyone's booking, and invite or disable chemists.
- **An admin** is a steward who also gives out roles.
- What a withdrawal or a booking is for can name an unpublished molecule, so only the person who made it and the stewards can read that.

What happens to the material. These hold for stewards too, and when two people save together.

1. No withdrawal or booking cuts into the amount held for comparison, or uses a new batch before a steward has recorded that it passed.
2. No withdrawal or booking reduces what someone else's booking covers. A person has at most one active booking on a lot, and only they can make, change or renew it.
3. A material always has one batch in use, which is its own, and is either its first or one that has passed. That batch holds the amount back until a new one passes, which frees the rest of it and holds the amount back in its turn.
4. A comparison is of a waiting batch with the one in use. What it used is what its own lines took, and nothing is taken in its name later.
5. What a bottle or a batch has is the sum of its lines in the log, and nobody takes more than a bottle has.
6. A weighing is never above both the register's figure and 110% of the bottle's size.
7. After a correction, the bottle has what the right amount would have left. Whoever enters it, it counts as the original chemist's withdrawal in all these rules.
8. A withdrawal or a correction is saved once, however often it's sent. A withdrawal is undone at most once.
9. Each change to a plan, or to a lot's number or supplier, is recorded with who made it, when, and the old and new values. Nobody changes or removes such a record, a line of the log or a comparison, or makes one in someone else's name.
10. A form to record a comparison, add bottles or correct a withdrawal is refused if another such save, of that lot or withdrawal, has come since it was opened. That lasts until it's opened again, even if the amount is back to what it was. What was typed stays, and the refusal says who recorded the comparison, how many bottles came and who added the latest, or what the withdrawal now is.
11. Neither someone else's save nor an ended session loses what a steward has typed for a comparison.
12. A stopped day never lowers the pace, and marking an order as placed never shortens that day's warned stoppage.
13. A lot that counts as the replacement still supplies an experiment after a pass that uses the held amount of it.

## Other rules that a user would notice

### Materials, batches and bottles
- Amounts are in milligrams, to two decimal places. No single amount is over 10 kg.
- A material's first batch is the baseline. It's compared with nothing, and is in use at once.
- A batch can come in several bottles, and the held amount may be in any of them. More bottles of a lot join its batch, and need no comparison of their own.
- A steward can raise the held amount above what's left, and nothing more can then be taken from that batch. They can lower it to anything above zero.
- Names of materials, and lot numbers within a material, can't repeat, whatever their capitals. A lot's label can be corrected at any time, and the log and past comparisons then show the new one.
- A material's screen lists the changes to its plan and its lots' labels, newest first, with each lot as it was labeled then. A save that changes nothing records nothing.
- A steward can weigh any bottle. A difference needs a note, and the refusal of too much names the bottle's size.
- While a batch waits, even an empty one, the weighing form for its bottles and for those of the batch in use warns to record any running comparison first.
- A steward can send back a batch that's still waiting. It can never be used, and its lot number is free again. Each of its bottles that has anything gets a "Sent back" line, which can't be undone and isn't part of the pace.
- An archived material leaves the shelf and the schedule, but nothing of it is freed.

### Comparisons
- What a comparison used comes off its bottles when the outcome is recorded. It has to have used some of both batches, and may use more or less than was held.
- If the old batch is all gone, as after a spill, the steward may compare the new one with earlier results, and has to say which.
- A failure rejects the new batch for good, and an inconclusive outcome leaves it waiting. Either way the old batch holds back the full amount again.
- An outcome can't be taken back, so the page says what will happen, and asks first.
- If the new lot is passed, failed or sent back while the form or its question is open, or another lot passes, the form says who did which. It can't then be saved, and stays until the steward dismisses it.

### The pace and the dates
- The experiments that remain are whole ones of the usual size, from what's free in the batch in use and in each freed one. An experiment never mixes batches.
- The pace is what was taken for experiments in the latest 28 days that weren't stopped, however far back, from bookings too, less what was undone. A corrected withdrawal counts as its latest amount, on the day that it was taken. If the material has had fewer such days, it's over those, counted as at least 7. The part of a day in which it was added adds its withdrawals, but isn't counted as a day.
- Days are 24 hours, counted back from now. A line that's dated in the future counts as today's.
- A day is stopped if it has no withdrawal, other than undone ones, and at its start no approved lot had a whole experiment beyond what was held. Booked material counts as there. This goes by the register and the plan as they then were, so nothing later changes what there was. Before its first recorded change, a plan is taken to be what that change replaced. A material's screen says how many stopped days its pace leaves out.
- The comparison has to finish before the experiments run out at that pace, and the replacement has to be ordered a delivery earlier. With no experiments left, the comparison is due now. Otherwise there's no date if there's no pace, or if nothing has to be ordered for over a year. A date that's over 180 days off is shown with its year.
- The next step, whether ordering or comparing, is flagged from 14 days before its date, and is due now on the day. A material is also due now whenever a stoppage is warned of, and is then listed ahead of those that aren't due.
- A waiting batch counts as the replacement only while it has at least twice the held amount plus one experiment. A smaller one can still be compared, unless it's empty, but the lab is reminded to order another.
- Marking an order as placed quiets that reminder until a delivery closes the order. Any delivery does, unless it's of a waiting batch that's still too small.
- An order is due the plan's delivery days after it was marked, in days of the reader's calendar, so changing those days moves it. The forecast doesn't start the comparison before then. After that date it's overdue, is flagged as due now even with no pace, and counts as arriving today. An order that an older build saved with no date is expected in time.

### Bookings
- A booking is an amount of one lot that's in use or freed, in any of its bottles. It moves no material and adds no line to the log.
- "Free" means neither held nor booked, and only what's free can be booked. "Booked" means what the bookings cover.
- A booking is active until it lapses or is released. Being used up, a pass, archiving the material and disabling its owner don't end it. Its days are 24 hours each.
- Its owner can lower what remains, even to nothing, or raise it by at most what's free. A renewal counts from when it's made, so it may end the booking sooner. What it's for can't be edited.
- If someone else releases it, its owner is shown who, on the shelf and on the material's screen, until it would have lapsed. Booking that lot again doesn't hide this.
- A weighing, a comparison or a change of plan can leave too little for the bookings. The held amount is then covered first, and the bookings oldest first, however they've been changed or renewed. An owner can take only what's covered. The rest shows as short, and is covered again as soon as there's enough.
- If other bookings are in a withdrawal's way, the refusal says how much may be taken, and names everyone else whose booking covers any of the lot. If the bottle has no more than that, it gives the bottle's amount instead.
- The Take form offers each person what they may take, their booking included. It suggests a bottle of the lot of their oldest booking that covers anything. Of that lot's bottles, or of all if there's no such booking, it's the oldest that offers an experiment, or else the one that offers most.
- While bookings cover any of a material, its warning of a stoppage says that it's for unbooked work.
- A material's screen lists its active bookings, oldest first. The shelf lists the reader's own, even those of an archived material, and flags any that's short.

### Undoing and correcting
- Only a withdrawal can be undone or corrected. It can be corrected any number of times, but not to 0 mg or to the amount that it already has.
- An undo gives back to a booking what's still out of it, if that same booking is still active. A lower amount gives back what came out of it beyond the new amount. What came out of an earlier booking, which has ended, doesn't count toward that.
- A higher amount takes the difference from the same bottle, first out of the booking that the withdrawal's chemist now has. It can add only what that chemist could take now, and the refusal gives the most that the withdrawal can be, and what's in the way. If held or booked material really was used, a steward has to weigh the bottle, and the pace doesn't count it.
- A correction's form stays open, with what was typed, whatever happens to its line meanwhile.
- The log has a line for each "Undo" and "Correction". A correction's has the difference, the old and the new amount, and whose withdrawal it was and when. Those last four end the spreadsheet's row, and a search for that chemist finds it too. The withdrawal's line keeps its first amount, and is marked with its latest.

### The page
- A search finds what has all of its words, in any order, and ignores the word "lot". In the log, "bottle 12" finds that bottle's lines, and any line that mentions it.
- If a session ends under an open form, the form is hidden, and Escape does nothing. It's there as it was left when the same person signs in again, and nobody else sees any of it. Pressing "Sign out", in any of that browser's tabs, discards it.
- Names and lot numbers wrap on every screen and form. Only the reader's own name, in the top bar, is cut short.

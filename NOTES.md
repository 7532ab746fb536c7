# Notes

## Open questions
None.

## Rules that always hold
Who may see and do what:

- **A visitor** sees nothing of the lab. People join only by invitation.
- **A chemist** sees every material, batch, bottle, comparison, standing booking and line of the log, and each change to a plan or a label. They record what they take, can undo or correct their own withdrawals, and make, change, renew and release their own bookings.
- **A steward** can also add materials, set how much a comparison needs, receive batches, record comparisons, weigh bottles, undo or correct anyone's withdrawal, release anyone's booking, and invite or disable chemists.
- **An admin** is a steward who also gives out roles.
- What a withdrawal or a booking is for can name an unpublished molecule, so only the person who made it and the stewards can read that.

What happens to the material:

1. An ordinary withdrawal never cuts into the amount held for comparison, even when two chemists save together, and even if it's a steward's.
2. Nobody takes from a new batch for an experiment until a steward has recorded a passed comparison with the batch in use.
3. The batch in use goes on holding the amount back until a new one passes. That frees what's left of it, and the new batch holds the amount back in its turn.
4. Nobody takes more than a bottle has.
5. Every milligram is accounted for: what a bottle or a batch has is the sum of its lines in the log.
6. Nobody changes or removes a line of the log or a comparison, or records one in someone else's name.
7. A withdrawal is saved once, however often it's sent, and is undone at most once.
8. A material always has one batch in use, which is its own, and is either its first or one that has passed.
9. A comparison is of a waiting batch with the one in use. What it used is what its own lines took, and nothing is taken in its name later.
10. A weighing is never above both the register's figure and 110% of the bottle's size. The refusal names the size.
11. Marking an order as placed never shortens that day's warned stoppage.
12. A comparison isn't saved from a form that was opened before that lot's latest one was recorded. The refusal says who recorded it, and what was typed stays.
13. No plan, and no lot's number or supplier, changes without a record of who changed it, when, and each changed field's old and new value. Nobody changes or removes that record.
14. Nobody's withdrawal or booking, even a steward's, reduces what someone else's booking covers, even when two people save together.
15. A booking never lets anyone cut into the held amount, or use a lot that isn't approved.
16. A person has at most one standing booking on a lot. Only they can make, change or renew it.
17. After a correction, the bottle has what it would have had if the right amount had been entered at first.
18. Only a withdrawal's chemist or a steward can correct it. Whoever does, it counts as that chemist's withdrawal in rules 1, 2, 4, 14 and 15.
19. A correction is saved once, however often it's sent, and never from a form that was opened before the latest one.
20. A stopped day never lowers the pace.
21. Of two forms that are open together to add bottles to one lot, at most one is saved.
22. A lot that counts as the replacement still supplies an experiment after a pass that uses the held amount of it.
23. Neither someone else's save nor an ended session loses what a steward has typed for a comparison.

## Other rules that a user would notice
- Amounts are in milligrams, to two decimal places. No single amount is over 10 kg.
- A material's first batch is compared with nothing. It's the baseline, and is in use from the moment that the steward adds the material.
- A batch can come in several bottles. The held amount is the batch's, and may be in any of them.
- A steward can raise the held amount above what's left. Nothing more can then be taken from that batch. They can lower it to anything above zero, and the difference then covers any bookings that are short, and is otherwise free.
- A lot's label can be corrected at any time. The log and past comparisons show today's labels.
- A material's screen lists the changes to its plan and its lots' labels, newest first. Each names its lot as it was labeled then. A save that's refused or changes nothing records nothing, and changes from before there were such records aren't listed.
- The experiments that remain are counted in whole experiments of the usual size, from what's free in the batch in use and in each freed one. An experiment never mixes batches.
- The pace is what was taken for experiments in the latest 28 days that weren't stopped, however far back, from bookings too, less what was undone. A corrected withdrawal counts as its latest amount, on the day that it was taken. If the material has had fewer such days, it's over those, counted as at least 7. The part of a day in which it was added adds its withdrawals, but isn't counted as a day.
- Days are 24 hours, counted back from now. A line that's dated in the future, as after the server's clock is put back, counts as today's.
- A day is stopped if it has no withdrawal, other than undone ones, and at its start no approved lot had a whole experiment beyond what was held. Booked material counts as there. This goes by the register and the plan as they then stood, so a later undo, correction, weighing or plan doesn't change what there was. Before its first recorded change, a plan is taken to be what that change replaced.
- A material's screen says how many stopped days its pace leaves out, if any. Its chart has the last 28 days, stopped or not.
- The comparison must be run early enough to finish before the ordinary experiments run out, at that pace.
- With no pace, or if nothing has to be ordered for over a year, there's no date. With no experiments left, the comparison is due now.
- The next step, whether ordering or comparing, is flagged from 14 days before its date, and is due now on the day. A material is also flagged as due now whenever a stoppage is warned of, and is then listed ahead of those that aren't due.
- A replacement has to be ordered earlier than the comparison, by the days that a delivery takes. Marking it as ordered quiets that reminder until a delivery closes the order.
- An order is due the plan's delivery days after it was marked, in days of the reader's calendar, so changing those days moves it. Marking it again while it's open keeps its date. The forecast draws the delivery, and doesn't start the comparison before it.
- After its date an order is overdue. It's then flagged as due now, even with no pace, and counts as arriving today.
- An order that was marked before orders had dates has none. It's never overdue, and is expected in time.
- A waiting batch counts as the replacement only while it has at least twice the held amount plus one experiment. Otherwise the lab is reminded to order another. A smaller one can still be compared, unless it's empty, and goes on waiting, since more bottles of it may come.
- A delivery closes an order, whether or not that has a date, unless it's of a waiting batch that's still too small to be the replacement.
- What a comparison used comes off its bottles when the outcome is recorded, which may be days after it left them. It has to have used some of both batches, and may use more or less than was held.
- If the old batch is all gone, as after a spill, the steward may compare the new one with earlier results, and has to say which. That includes one that they've weighed as empty, which the log shows.
- A failed comparison rejects the new batch for good, and an inconclusive one leaves it waiting. Either way the old batch holds back the full amount again, for the next try, so fewer experiments are left.
- An outcome can't be taken back, since chemists may already have acted on it. The page says what will happen, and asks first.
- If a lot is passed, failed or sent back while its comparison's form or question is open, the form says who did which. It can't then be saved, and keeps its amounts, outcome and findings until the steward dismisses it. The same goes if another lot passes, since the form is for the lot that was in use when it was opened.
- More bottles of a lot that's already in the register join its batch, and need no comparison of their own.
- A form to add bottles is refused if its lot has gained any since it was opened, until it's opened again. The refusal says how many, and who added the latest, and what was typed stays.
- Weighing a bottle records what's really there, so it can show that the held amount is short. A difference needs a note. A withdrawal can't be undone or corrected once its bottle has been weighed since, as the weighing has already counted it.
- While a batch waits, even an empty one, the weighing form for its bottles and for those of the batch in use warns to record any running comparison first.
- Two materials can't share a name, and two batches of a material can't share a lot number, whatever their capitals.
- A steward can send back a batch that's still waiting. It can never be used, and its lot number is free again. Each of its bottles that has anything is emptied by a "Sent back" line, which can't be undone and isn't part of the pace. A batch that was sent back before there were such lines keeps its amounts.
- A search finds what has all of its words, in any order, and ignores the word "lot". In the log, "bottle 12" finds that bottle's lines, and any line that mentions it.
- If a session ends under an open form, the form is hidden, and Escape does nothing. It's there as it was left when the same person signs in again. Anyone else who signs in there sees nothing of it. Pressing "Sign out", in any of that browser's tabs, discards it.
- Names and lot numbers wrap on every screen and form. Only the reader's own name, in the top bar, is cut short.
- An archived material leaves the shelf and the schedule. Its rules still hold.

### Bookings
- A booking is an amount of one lot that's in use or freed, in any of its bottles. It moves no material and adds no line to the log.
- "Free" means neither held nor booked, and only what's free can be booked. "Booked" means what the bookings cover.
- A booking lasts 1 to 90 days of 24 hours, and has lapsed from that instant. It stands until then, even when it's used up, unless it's released.
- Its owner can lower what remains, even to nothing, or raise it by at most what's free. They can renew it for 1 to 90 days from then, which may end it sooner. What it's for can't be edited.
- If someone else releases it, its owner is shown who, on the shelf and on the material's screen, until it would have lapsed. Booking that lot again doesn't hide this.
- A withdrawal comes first out of the taker's own booking on that lot, and then out of what's free. If other bookings are in the way, the refusal says how much may be taken, and names everyone whose booking covers any of the lot. If the bottle has no more than that, it gives the bottle's amount instead.
- An undo, even a steward's, gives back to the booking what's still out of it, if that same booking still stands.
- Bookings never stop a weighing, a comparison or a change of plan. The held amount is covered first, and then the bookings, oldest first. Changing or renewing one keeps its place. Its owner can take only what's covered. The rest shows as short, and is covered again as soon as there's enough.
- A pass leaves a booking on the freed lot. Archiving a material or disabling a person ends none.
- The Take form offers each person what they may take, their booking included. It suggests a bottle of the lot of their oldest booking that covers anything. Of that lot's bottles, or of all if there's no such booking, it's the oldest that offers an experiment, or else the one that offers most.
- While any of a material is booked, its warning of a stoppage says that it's for unbooked work. A booking that's used up or all short doesn't count.
- A material's screen lists its standing bookings, oldest first. The shelf lists the reader's own, even those of an archived material, and flags any that's short.

### Corrections
- A withdrawal's amount can be corrected just while it can be undone, and any number of times. No other kind of line can be. It stays its chemist's, for the same experiment, and an undo puts back its latest amount.
- A lower amount puts the difference back in the bottle. If more than the new amount came out of a booking that still stands, that booking gets the excess back. What came out of an earlier booking, which has ended, doesn't count toward that.
- A higher amount takes the difference from the same bottle, first out of the booking that the withdrawal's chemist now has on that lot, and never out of a correcting steward's. It can add only what that chemist could take now. The refusal gives the most that the withdrawal can be, and what's in the way. If held or booked material really was used, a steward has to weigh the bottle, and the pace doesn't count it.
- A correction to 0 mg is refused, pointing to the undo, and so is one to the amount that it already has.
- A form that was opened before the latest correction is refused until it's opened again, even if the amount is back to what it was. The refusal gives the latest amount. A form stays open, with what was typed, whatever happens to its line meanwhile.
- A correction is a line of its own, with the difference, who made it and when. It shows the old and the new amount, and whose withdrawal it was and when, which are the spreadsheet's last four columns. A search for that chemist finds it too. The withdrawal's line keeps its first amount, and is marked with its latest.
- The log calls an undo's line "Undo", and a correction's "Correction".

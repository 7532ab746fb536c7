# Reviews

## 2027-01-09, of 04a4b59
One small bug, in the page. I found no way to take what's held or someone else's booking, to use an unapproved lot, or to make the amounts disagree with the log.

The cases start from the lab in src/lab.tests. Bottle 1 has 500 mg of lot A1, of which 150 mg is held, and an experiment takes 40 mg. Sam is a steward, and Ann and Bo are chemists.

### Bug
**A comparison's amounts and findings are lost if its lot is decided while the page is asking "Record lot B2 as …?"**

- **Input.** Lot B2 is waiting, in bottle 2. Sam opens its comparison form, enters 120 mg and 130 mg, chooses Failed, types the findings "Lifetime halved, see run 7" and presses "Record outcome". Before he answers the question, another steward records B2 as passed.
- **Right answer.** Sam's isn't saved, he's told who recorded the other, and he still has what he typed. That's rule 12 of NOTES.md.
- **What it did.** The form and the question close, and the only notice is "This page changed before you could answer “Record lot B2 as failed?”". It doesn't name the other steward. His amounts and findings are nowhere on the page, and a reload doesn't bring them back. I saw this in a scene, and on the built server in Chromium.
- **Near it.** The typing is lost in the same way if the other steward fails B2 or sends it back. If that happens just before "Record outcome" is pressed, a notice quotes the typing, but doesn't say who recorded the other.

### For the owner to decide
I saw each of these. None breaks a written rule, but each could hurt someone. The worst is first.

1. **Should a waiting lot count as the replacement if its own comparison would use it up?** Ann has taken 280 mg, and a lot of 190 mg arrives. That closes the order, and the page warns of 4 days without experiments. The lot passes, using 150 mg of each. The warning becomes 25 days, and the new lot is already 110 mg short of the held amount.
2. **Should an undo be refused if the withdrawal was corrected while its question was open?** Ann is asked "Undo taking 40 mg of TPBi?", and Sam corrects it to 300 mg. The question still says 40 mg, and "Undo it" puts back 300 mg with no warning. An out-of-date correction is refused.
3. **Should a chemist be able to undo or lower a withdrawal of any age?** Ann takes all 350 mg that's free, and undoes that 200 days later. The shelf then offers 350 mg. If she had used it and picked the wrong line, the next withdrawals come out of what's really held. Only a weighing ends this.
4. **Should the shelf warn when the held amount is short?** The lot in use is weighed at 20 mg, and a freed lot has 480 mg. The card says "20 mg held" and gives a date to compare, with no flag. Only the material's screen says that it's short.
5. **Should a real overdraw be recordable?** (The first question in NOTES.md.) Ann enters 40 mg for 80, and Bo takes the other 310 mg that's free. Her correction is refused, and the register goes on showing 150 mg held where there's 110. The refusal doesn't tell her to have the bottle weighed.
6. **Are the two gaps in README.md's "What it can't catch" acceptable?** Both are as it says. A weighing of 480 mg for 180 frees 330 mg where 30 is free. A weighing during a comparison of 150 mg leaves 200 mg in the register where there's 350.
7. **Should a search of the log stay out of the address?** Ann searches for her experiment's name and signs out. Bo signs in on that tab and presses Back, and the search box has the name. He's shown none of her notes, but that name may be the secret.
8. **Should correcting a correction restore a booking?** Ann takes 100 mg, and then books 200 mg. She corrects the withdrawal to 200 mg by mistake, and back to 100 mg. Her booking is left with 100 mg, and the other 100 mg is free for anyone. This is what the ticket's rule gives.
9. **Should a steward be able to correct a bottle's size?** If 50 mg is entered for a 500 mg bottle, no form changes that, and weighing it at 500 mg is refused.
10. **Should a bottle that was sent back be weighable?** Sam weighs one at 900 mg, and the log counts that again. Nobody can take it.

### What I tried
- **In scenes:** corrections with bookings that are short, lapsed or on a freed lot; forms and questions whose rows change meanwhile; lost replies, double presses and a restart; amounts with commas, exponents and wide digits, in three languages; odd addresses for the log; bottle numbers over 1,000 in a comparison; a demoted steward's open page; two people on one computer; and a steward who re-invites or deletes an admin.
- **On the built server:** visitors; formulas and line breaks in the spreadsheet; names that look alike; the largest and smallest amounts; 200 races of corrections with withdrawals at the held amount; a kill; and a data file cut short, which opens with its whole lines and says so in the server's log. With 300,000 withdrawals, a search took 0.5 s and the spreadsheet 1.1 s.
- **In Chromium,** at a desktop's width or a phone's: adding a material, booking, renewing, taking, correcting, undoing, receiving and comparing.

## 2027-01-09, of a39edcd
A second review, of what the first left alone: accounts, sessions, the forecast over weeks, stewards' slips and deploys. One small bug, in the page, and none in the amounts or the rules. The code hasn't changed, so the first review's bug and questions still stand. The cases start from the same lab.

### Bug
**Pressing Escape three times on "Your session has ended" discards the form that's hidden behind it.**

- **Input.** Lot B2 is waiting. Sam opens its comparison form, enters 120 mg and 130 mg, chooses Failed and types the findings "Lifetime halved". His session ends, as when he changes his password on another device. He presses Escape three times on the sign-in form that covers the page, and then signs in again.
- **Right answer.** His form is still there with what he typed, as it is after two presses or none. He couldn't see that form, so he didn't choose to close it. No rule in NOTES.md covers this, but the page's own comments say that the hidden screen keeps its typing and that Escape does nothing.
- **What it did.** Nothing seems to happen at the third press. Once he has signed in, the form is gone, no notice quotes his typing, and a reload doesn't bring it back. The Take form is closed in the same way. I saw this on the built server in Chromium.

### For the owner to decide
I saw each of these, and each could hurt someone. The worst is first. The numbers go on from the first review's.

11. **Should days with nothing to take count toward the pace?** Ann takes 40 mg a day, until too little is free on March 9. On March 27 a lot of 1,500 mg passes, using 150 mg of each, which leaves 30 experiments. At one a day, the next lot has to be ordered by March 31. The shelf says "Order a new batch by Jun 6". She goes on at one a day, and it isn't flagged until April 9, or due now until April 12. Ordering then means 12 days without experiments, so one stoppage leads to the next. This is the pace that NOTES.md describes.
12. **Should "Add bottles" notice that the same delivery has just been entered?** Bottle 1 is down to its held 150 mg, and one 200 mg bottle of A1 arrives. Two stewards each open the form and add it, with no warning to the second. Ann can then empty both real bottles, and the page still shows 150 mg held, in a bottle that doesn't exist. Only weighing that one as empty puts it right. README.md's "What it can't catch" doesn't list this.
13. **Should a comparison's question show its amounts, or should they be correctable?** Ann has taken 350 mg, and a lot of 500 mg passes. Sam types 15 mg of each for 150 mg. The question names only the outcome, and the shelf then offers 470 mg where 200 mg is free. Taking the new lot's share would leave 15 mg for the next comparison. Weighing both bottles mends the stock, but not the comparison's record.
14. **Should two people be able to have the same name?** Sam invites a second address of his own as "Ann", and takes 300 mg with it. The spreadsheet shows that just as it shows the real Ann's lines, which defeats the purpose of rule 6. Two real namesakes can't be told apart either. Nobody's name can be changed once they've joined, and every admin from ADMIN_EMAIL is "Admin".
15. **Should disabling someone end the invitations that they sent?** An admin invites a second address of her own as an admin, and is then disabled. Her link still works, and the new account disables the first admin.
16. **Should a steward be able to enter an order's date?** Ann has taken 200 mg, and an order is due on March 22. On March 19 Sam adds a 5 mg bottle to A1, which closes it. The page now says "Order a new batch now", and warns of 16 days without experiments. One press on "Mark as not ordered" loses the date too, with no question or record. Marking it again counts from today, so an order that was overdue on March 24 became due on April 14.
17. **Should the raised part of a booking keep the booking's place?** Ann books 0.01 mg, Bo books 150 mg, and Ann raises hers to 200 mg. When Sam holds back 300 mg, all of hers is covered and none of Bo's, though he asked for his amount first.
18. **Should the spreadsheet say which withdrawal an undo is of?** Ann and Bo each take 40 mg, and Sam undoes Ann's. Its row names only Sam, and neither withdrawal's row is marked. So the spreadsheet can't give each chemist's use.
19. **Should a search match subscripts, and the log's kinds?** In the log, "alq3" doesn't find Alq₃, and "withdrawal" doesn't find the rows that say it.

### What I tried
- **In scenes:** the forms to weigh, edit a plan, receive, change or renew a booking and compare, while the data changes, the tab is hidden or the network is down; a 10-minute outage with a form open; a month of daily use after a stoppage; paging and sorting the comparisons; and a clock that's put back over a restart. A lapsed booking can stand again if the clock is put back to before its end.
- **On the built server:** invitations that are disabled, repeated or withdrawn; 115 races of two admins who demote or disable each other, which always left one; restarts with other values of ADMIN_EMAIL; searches in Greek, Turkish, Chinese and Korean; whether experiments' names reach the server's log, which they didn't; a second server on the same data, and data behind a link; and an upgrade from b828a2c with pages open, and going back to it, which is refused.
- **In Chromium:** joining by a link while someone else is signed in; a session that ends with a form open, and then the same person, another or a visitor; another account in a second tab; double presses and Enter in a comparison; a comparison of two lots with over 500 bottles each; a shelf of 500 materials; a search on a slow network; time zones at UTC+14 and UTC−11; and dark mode.
- **Not tried:** a backup and its restore, since this copy of the toolchain can't make out/backup.

# Reviews

## 2027-01-09, of 04a4b59
One small bug, in the page. I found no way to take what's held or someone else's booking, to use an unapproved lot, or to make the amounts disagree with the log.

The cases start from the lab in src/lab.tests. Bottle 1 has 500 mg of lot A1, of which 150 mg is held, and an experiment takes 40 mg. Sam is a steward, and Ann and Bo are chemists.

### Bug
**A comparison's amounts and findings are lost if its lot is decided while the page is asking "Record lot B2 as …?"**

- **Input.** Lot B2 is waiting, in bottle 2. Sam opens its comparison form, enters 120 mg and 130 mg, chooses Failed, types the findings "Lifetime halved, see run 7" and presses "Record outcome". Before he answers the question, another steward records B2 as passed.
- **Right answer.** Sam's isn't saved, he's told who recorded the other, and he still has what he typed. That's rule 12 of NOTES.md.
- **What it did.** The form and the question close, and the only notice is "This page changed before you could answer “Record lot B2 as failed?”". It doesn't name the other steward. His amounts and findings are nowhere on the page, and a reload doesn't bring them back. I saw this in a scene, and on the built server in Chromium.
- **Near it.** The typing is lost in the same way if the other steward fails B2 or sends it back. If that happens just before "Record outcome" is pressed, a notice quotes the typing, but doesn't say who recorded the other.

### For the owner to decide
I saw each of these. None breaks a written rule, but each could hurt someone. The worst is first.

1. **Should a waiting lot count as the replacement if its own comparison would use it up?** Ann has taken 280 mg, and a lot of 190 mg arrives. That closes the order, and the page warns of 4 days without experiments. The lot passes, using 150 mg of each. The warning becomes 25 days, and the new lot is already 110 mg short of the held amount.
2. **Should an undo be refused if the withdrawal was corrected while its question was open?** Ann is asked "Undo taking 40 mg of TPBi?", and Sam corrects it to 300 mg. The question still says 40 mg, and "Undo it" puts back 300 mg with no warning. An out-of-date correction is refused.
3. **Should a chemist be able to undo or lower a withdrawal of any age?** Ann takes all 350 mg that's free, and undoes that 200 days later. The shelf then offers 350 mg. If she had used it and picked the wrong line, the next withdrawals come out of what's really held. Only a weighing ends this.
4. **Should the shelf warn when the held amount is short?** The lot in use is weighed at 20 mg, and a freed lot has 480 mg. The card says "20 mg held" and gives a date to compare, with no flag. Only the material's screen says that it's short.
5. **Should a real overdraw be recordable?** (The first question in NOTES.md.) Ann enters 40 mg for 80, and Bo takes the other 310 mg that's free. Her correction is refused, and the register goes on showing 150 mg held where there's 110. The refusal doesn't tell her to have the bottle weighed.
6. **Are the two gaps in README.md's "What it can't catch" acceptable?** Both are as it says. A weighing of 480 mg for 180 frees 330 mg where 30 is free. A weighing during a comparison of 150 mg leaves 200 mg in the register where there's 350.
7. **Should a search of the log stay out of the address?** Ann searches for her experiment's name and signs out. Bo signs in on that tab and presses Back, and the search box has the name. He's shown none of her notes, but that name may be the secret.
8. **Should correcting a correction restore a booking?** Ann takes 100 mg, and then books 200 mg. She corrects the withdrawal to 200 mg by mistake, and back to 100 mg. Her booking is left with 100 mg, and the other 100 mg is free for anyone. This is what the ticket's rule gives.
9. **Should a steward be able to correct a bottle's size?** If 50 mg is entered for a 500 mg bottle, no form changes that, and weighing it at 500 mg is refused.
10. **Should a bottle that was sent back be weighable?** Sam weighs one at 900 mg, and the log counts that again. Nobody can take it.

### What I tried
- **In scenes:** corrections with bookings that are short, lapsed or on a freed lot; forms and questions whose rows change meanwhile; lost replies, double presses and a restart; amounts with commas, exponents and wide digits, in three languages; odd addresses for the log; bottle numbers over 1,000 in a comparison; a demoted steward's open page; two people on one computer; and a steward who re-invites or deletes an admin.
- **On the built server:** visitors; formulas and line breaks in the spreadsheet; names that look alike; the largest and smallest amounts; 200 races of corrections with withdrawals at the held amount; a kill; and a data file cut short, which opens with its whole lines and says so in the server's log. With 300,000 withdrawals, a search took 0.5 s and the spreadsheet 1.1 s.
- **In Chromium,** at a desktop's width or a phone's: adding a material, booking, renewing, taking, correcting, undoing, receiving and comparing.

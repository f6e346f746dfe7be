# Reviews

## 2027-01-08, of commit 03fad05
**No bug was found.**

### What was tried
All of it ran on the built program, in a terminal.
- 400 random shops, against a separate model written from README.md. They had 1 to 130 days, many ties, empty and unknown days, minimums, short shelf lives and delays past the end. Both ledgers, `f`'s level, `r`'s pair and verdict, each period's share and the trial all agreed.
- About 40 odd files: cut short, doubled, with a byte-order mark, repeated or misplaced names, stray quotes, thousands separators, and dates in the years 0 and 9999. Each was read rightly or refused with a reason. Pipes and links work too.
- Saving twice, by eight planners at once, through a link, to a folder that can't be made, and after the folder was moved or removed. No change was lost or replaced, and each failure was shown.
- Accepting a recommendation, editing away from it and back, typing in dialogs, pasting, and sales of up to 150 million a day at 80 by 24. 12,000 random keys, with resizes, caused no panic.

### For the owner to decide
README.md or NOTES.md allows each of these, but they could hurt a planner.

1. **Empty days with no estimate can read as fully served.**
   - Take the sample's product with an opening stock of 0, and 56 days that all sold 0 with an empty shelf. `r` recommends level 0 and target 0, which never order, and says "This pair meets the goal in every period", at ~100.0%. The trial "met the goal" too. The title and the saved results do say that 56 days are unknown, but the verdict doesn't. Should it be given for a period whose demand is unknown?
   - Take the sample's product with a level of 60, and 7 stocked days that sold 5, then 49 empty days that sold 12. Every estimate is ~0, since no stocked day was as busy. Missed sales are a plain 0, with no `~`, for a shelf that ran out seven weeks running, and `r` cuts the target from 84 to 49. Should such days be marked and warned of, as unknown days are?
2. **`r` takes minutes for a product that sells fast.** With a year of about 500 sales a day and an old target of 5000, it took 199 s, and each change of the goal starts it again. With three years, it had tried 3% of the pairs after 20 s. The limit can't go below the old target, so there's no way to shorten it. Progress is shown, Escape works, and `f` answers at once. Do you have such products?
3. **A replay starts with nothing on order, which alone can fail the goal.** With an opening stock of 0 on the sample, the first two days' sales are lost under any pair, so `r` says that no pair up to the limit meets 95% (worst period ~94.6%). Raising the limit can't help, and nothing says why. Should the days before the first possible delivery count?

The question in NOTES.md, of a minimum that isn't a whole number of cases, is still open. A minimum of 50 in cases of 12 orders 60, as it says.

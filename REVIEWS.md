# Reviews

## 2027-01-08, of commit 03fad05
**No bug was found.**

### What was tried
All of it ran on the built program, in a terminal.
- 400 random shops, against a separate model written from README.md. They had 1 to 130 days, many ties, empty and unknown days, minimums, short shelf lives and delays past the end. Both ledgers, `f`'s level, `r`'s pair and verdict, each period's share and the trial all agreed.
- About 40 odd files: cut short, doubled, with a byte-order mark, repeated or misplaced names, stray quotes, thousands separators, and dates in the years 0 and 9999. Each was read rightly or refused with a reason. Pipes and links work too.
- Saving twice, by eight planners at once, through a link, to a folder that can't be made, and after the folder was moved or removed. No change was lost or replaced, and each failure was shown.
- Accepting a recommendation, editing away from it and back, typing in dialogs, pasting, and sales of up to 150 million a day at 80 by 24. 12,000 random keys, with resizes, caused no panic.

### For the owner to decide
README.md or NOTES.md allows each of these, but they could hurt a planner.

1. **Empty days with no estimate can read as fully served.**
   - Take the sample's product with an opening stock of 0, and 56 days that all sold 0 with an empty shelf. `r` recommends level 0 and target 0, which never order, and says "This pair meets the goal in every period", at ~100.0%. The trial "met the goal" too. The title and the saved results do say that 56 days are unknown, but the verdict doesn't. Should it be given for a period whose demand is unknown?
   - Take the sample's product with a level of 60, and 7 stocked days that sold 5, then 49 empty days that sold 12. Every estimate is ~0, since no stocked day was as busy. Missed sales are a plain 0, with no `~`, for a shelf that ran out seven weeks running, and `r` cuts the target from 84 to 49. Should such days be marked and warned of, as unknown days are?
2. **`r` takes minutes for a product that sells fast.** With a year of about 500 sales a day and an old target of 5000, it took 199 s, and each change of the goal starts it again. With three years, it had tried 3% of the pairs after 20 s. The limit can't go below the old target, so there's no way to shorten it. Progress is shown, Escape works, and `f` answers at once. Do you have such products?
3. **A replay starts with nothing on order, which alone can fail the goal.** With an opening stock of 0 on the sample, the first two days' sales are lost under any pair, so `r` says that no pair up to the limit meets 95% (worst period ~94.6%). Raising the limit can't help, and nothing says why. Should the days before the first possible delivery count?

The question in NOTES.md, of a minimum that isn't a whole number of cases, is still open. A minimum of 50 in cases of 12 orders 60, as it says.

## 2027-01-08, of commit 9144cfa
**One bug was found.** This review looked where the one above didn't.

### The bug
**Asking `r` again lets the last period choose the trial's pair, and can turn a failed trial into a pass.**

The input is this product, with the sample's sales:

    {"name": "Rice", "opening_stock": 60, "minimum_order": 48,
     "settings": {"reorder_level": 24, "target_stock": 36, "case_size": 12,
                  "delivery_delay": 2, "ordering_days": ["mon", "thu"]}}

Press Down and `100` to look further, as README.md advises. Then `r` and Enter, `r` and Enter again, and `s` and Enter. Do the same with copies of the sales in which only the last 28 rows differ.

| The last 28 rows | The first `r`'s trial | The second `r`'s trial, which is saved |
|-|-|-|
| The sample's | 38 and 81: ~91.0%, fell short | **50 and 51: ~97.9%, met the goal** |
| 15 a day, never empty | 38 and 81: ~74.7%, fell short | **54 and 72: ~97.1%, met the goal** |
| 5 a day, never empty | 38 and 81: ~100.0%, met the goal | 38 and 81: ~100.0%, met the goal |

- **The right answer** is one trial pair for all three, as the first `r` gives, since the keys and all the earlier days are the same. Rule 11 in NOTES.md says that what was sold in the last period never affects which pair the trial chooses, and README.md calls that proved.
- **What it did:** the second trial chose a different pair for each file, each time the very pair that was recommended from the whole history. The dialog's limit had gone from 100 to 51, 72 and 81, though I typed no other target. In the first two rows, the manager reads that the advice met the goal on days that it hadn't seen, and nothing of the trial that failed.
- **When:** I saw it only after accepting a recommendation, with an old target below the first trial's. Of 264 mixes of settings and goals with an old target of 36, 50 had a first trial whose target was above the next limit, all of them with a minimum order. The sample's own product didn't show it.

### For the owner to decide
1. **`r` recommends never ordering, if the opening stock outlasts the history.** Take the sample's product with no shelf life, and 112 stocked days that sell 0 and 1 by turns. `r` recommends level 0 and target 0, which "meets the goal in every period" at 100.0% with no `~`, and the trial "met the goal". The change can be saved with no warning, though the 4 units left would last about a week, and none would ever be ordered. That follows README.md's rules, and unlike the first question above, it takes no unknown days. Should a pair that places no order come with a warning?
2. **A dialog can cover part of a figure, and its `~`.** On the sample at 80 by 24, `f`, Enter and `s` leave `3` showing beside the dialog, where the new spoilage is `~33`. At 110 columns, `r` leaves `06` of `-~106`. They're dimmed, and whole again when the dialog closes. Does that count against "always marked"?

Two gaps that README.md names were settled by the owner earlier (df39f3f), and are as it says. At level 33 the sample's "recorded" missed sales are a plain 7, but 95 with no estimates. Four closed weeks among the last eight halve an estimate.

### What else was tried
All of it ran on the built program, in tmux, and showed nothing wrong.
- Keys typed ahead in one burst through each dialog, and switching an ordering day off and on.
- Ctrl-Z and `fg` in the middle of a number and of a reason. Four signals, shrinking the terminal and closing it, each during a long search. Memory stayed near 4 MB, and the idle program used no processor time.
- A save that's cut short by a limit on file size, which leaves no file and keeps the reason. A folder with 2,000 of the day's changes. `--out` as a file, a broken link, a very long path, a path with `..`, and a name that isn't UTF-8.
- Names and reasons in Japanese and Persian, and with joined emoji. A name with a right-to-left mark is refused, as not "one line of text".
- 18 more sales files, with `1.000`, `1.2E+03`, times and zones, notes that span lines, a row of totals, and other encodings and separators. Each was read as CSV should be, or refused with a reason.

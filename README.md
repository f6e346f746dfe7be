# Reorder Settings Workbench

This is a terminal program for a retail planner who is about to change how a product is reordered. You type new settings into a form. At each key, the program replays the product's past sales under the old and the new settings, and shows the missed sales, stock and spoilage that each would have caused. It can also find a reorder level for you, or recommend a level and a target stock together.

When you save a change, the program writes a document with the evidence, for a manager to read. It doesn't approve or apply the change.

## A first session
The sample is a made-up shop's yogurt. In a terminal of at least 80 by 24, run this from the project's folder:

    stet build
    tmp/main sample/yogurt.json sample/yogurt.csv

Press `f`. The program finds that 33 is the lowest reorder level that serves 95% of demand. Press Enter to put that level in the form, and you see this screen. A `~` marks a figure that holds estimated demand, or depends on it.

```
╭ Greek yogurt 500 g ───────────────╮╭ 112 days replayed, 20 estimated (~) ────╮
│                     Old       New ││                       Old    New Change │
│ Reorder level        24        33 ││ Missed sales         ~160    ~54  -~106 │
│ Target stock         84        84 ││   recorded              0      7     +7 │
│ Case size            12        12 ││   estimated          ~160    ~47  -~113 │
│ Delivery delay        2         2 ││ Demand served      ~86.0% ~95.2% +~9.2% │
│ Ordering days   M·W·F··   M·W·F·· ││ Empty-shelf days       20     ~9   -~11 │
│                                   ││ Average stock        31.1  ~32.0  +~0.9 │
│ Order at or below this many units ││ Spoilage               91    ~33   -~58 │
│                                   ││ Left at the end         6     ~6   same │
╰───────────────────────────────────╯╰─────────────────────────────────────────╯
╭ Stock at closing · x empty shelf · s spoilage · ~ estimated demand ──────────╮
│         78 ▁        █▄       ▇▃       ▁      ▃         █▄▃▁       █▆▄▃▂      │
│ Old        █▆▄▂     ███▅▁    ██▇▄▂    █▆▃▁   ██▆▄▂     ████▇▆▄    █████▇▅    │
│            ████▇▂   █████▆▄  ██████▅  ████▇▄ █████▅▁   ███████    ███████    │
│            ──────xxx───────sx───────sx──────x───────xxx───────sxxx───────sxx │
│         78 ▁     ▁      ▂             ▁      ▃           ▅▃▁             ▃   │
│ New        █▆▄▂  █▇▅▂   ██▅▄▁  █▆▄▂   █▆▃▁   ██▆▄▂  ▇▄▂  ████▆▅▂  █▆▅▃▃  ██▆ │
│            ████▇▂████▇▃ █████▆▂████▇▂ ████▇▄ █████▅▁███▇▃███████  ██████▆███ │
│            ────────────x─────────────x──────x───────────────────sx───────s── │
│ Estimated        ~~~        ~        ~      ~       ~~~        ~~~        ~~ │
│            ╵2026-09-07   ╵2026-09-21   ╵2026-10-05   ╵2026-10-19             │
╰──────────────────────────────────────────────────────────────────────────────╯
 ↑↓ field  0-9 ←→ edit  [ ] scroll  v view  f find  r recommend  s save  q quit
```

Press `s`, type `Empty most Mondays` as your reason, and press Enter. The last line of the screen names the saved file. Press `q` to quit, and then read the start of that file:

    head -n 19 changes/*-greek-yogurt-500-g-1.txt

It prints this, with the day's date:

```
Proposed reorder settings for Greek yogurt 500 g
------------------------------------------------
Saved on 2027-01-08 (UTC) for a manager's review. It hasn't been applied.
Reason: Empty most Mondays
A figure with ~ holds estimated demand, or depends on it.

Settings
--------
                        Old          New
Reorder level            24           33  changed
Target stock             84           84
Case size                12           12
Delivery delay       2 days       2 days
Ordering days   Mon Wed Fri  Mon Wed Fri

Results of the replay
---------------------
                     Old     New  Change
Missed sales        ~160     ~54   -~106
```

The file goes on with the other results, both stock balances, the method and both day-by-day ledgers. To save somewhere other than `changes/`, add `--out FOLDER` when you start the program. The product's file is never changed.

## The keys
| Key | What it does |
|-|-|
| ↑ ↓, Tab, Enter | Choose a field |
| 0 to 9, Backspace | Type a number. On the ordering days, 1 to 7 switch Monday to Sunday |
| ← →, - + | Change the number by one |
| v | Switch between the chart and the day-by-day figures |
| [ ], Page Up, Page Down, Home, End | Scroll through the days |
| f | Find the lowest reorder level that serves a chosen share of demand |
| r | Recommend a level and a target that serve that share in every period |
| s | Save the change, with a reason |
| q | Quit |

A digit starts a new number, unless the key just before it was a digit or Backspace in the same field.

The share of demand that `f` and `r` aim for is the goal. In either dialog, ← and → change the goal, Enter puts the answer in the form once the search is done, and Escape leaves the form alone. Both keep the form's other settings.

## Your own files
**The product** is a JSON file, like [sample/yogurt.json](sample/yogurt.json). It has a name, the stock on the first morning, the shelf life and the current settings. Leave out `shelf_life_days` if the product doesn't spoil.

**A supplier's minimum** goes beside the shelf life, as in `"minimum_order": 48`. It's a number of units from 0 to 999999999, and there's no minimum if it's 0 or left out, as in the sample. The form shows it and a saved change states it, but it isn't a setting, and no key changes it.

**The sales** are a CSV file, like [sample/yogurt.csv](sample/yogurt.csv), with one row for each day. The columns are `date`, `sold` and `shelf_empty`, which is `yes` if the shelf was empty at any time that day, and otherwise `no`. The rows may be in any order, but a missing or repeated day is refused.

A day when the shop was closed is a row that sold 0, with `shelf_empty` as `no`. It counts as a stocked day, so it can lower later estimates, and orders and deliveries still happen on it.

## How it replays
On the morning of an ordering day, if the stock on the shelf and on order is at or below the reorder level, the replay orders the fewest cases that reach the target. Then the day's delivery arrives, the oldest stock is sold first, and expired stock is thrown out.

An order that's smaller than the supplier's minimum is raised to it, even if that takes the stock past the target. The supplier never splits a case, so a minimum of 50 in cases of 12 means 60. The minimum never causes an order. It applies to the old and the new settings, and to all that `f` and `r` replay.

On a day when the shelf was empty, customers may have wanted more than was sold. That day's demand is estimated from the last 56 stocked days before it. The program takes those on the same weekday (or all of them, if there are none), and averages the ones that sold at least as much. The part above the recorded sales is kept apart, and marked with a `~`. Once a replay has sold some of it, its stock and spoilage depend on the estimates, so those results have a `~` too. [NOTES.md](NOTES.md) says exactly which figures have one.

## Recommending a level and a target
On the sample, `r` recommends level 49 and target 61. They serve 95% in each of four periods and spoil ~8, where `f`'s answer spoils ~33.

**Periods** are 28 days, counted back from the last day. Days left over at the start join the first, so a history under 56 days is one period. Each replay runs unbroken through them all. A period meets the goal if it serves at least that share of its demand, estimates included, and one with no demand serves 100%. Its shortfall is the fewest further units that it had to sell to meet the goal.

**The choice** is among every target from 0 up to the limit, with every level up to that target. `r` takes the pair with the least total shortfall. Ties go to the least spoilage, then the least average stock before rounding, then the lower target and then the lower level. If no pair meets the goal in every period, it says so, and offers the closest.

**The limit** is the larger of the old target and the form's, so raise the form's to look further. Once you accept a recommendation, the limit stays what it was until you next type a digit in the target. Arrows and Backspace don't move it. From that digit on, it follows the form again. A year of sales with a limit of 500 takes two or three seconds, and twice the limit takes four times as long.

**The trial** tries the same rules on days that they haven't seen. It chooses a pair for the history without its last period, under the same limit. It then replays the whole history, and reports the share that this pair serves in that last period. It needs 56 days of sales.

A saved change includes the last recommendation that you accepted, if its five new settings are exactly those that the recommendation left in the form. That section has all that the dialog showed, and each period's dates and share served under the old and the new settings.

## Warnings
A warning changes no choice, verdict or figure, and stops nothing from being accepted or saved. A saved recommendation keeps those that its dialog showed.

- **Some empty days had nothing added.** An empty day gets no estimate if no stocked day came before it (`?`), and an estimate of nothing if the comparable days give no more than it sold (`~0`). `f`, `r` and a saved change say how many such days there are, and that more sales may have been missed.
- **No order is placed.** If the settings that `f` or `r` offers, or the new ones in a saved change, place no order in the whole replay, the program says that this history doesn't test them. That happens when the opening stock outlasts the history, for example.
- **Sales were missed before the first possible delivery.** That delivery is on the history's first ordering day plus the delay, by the form's settings, and with no ordering day there's none. When the sales missed before it are by themselves enough to fail a period, `r` says so, and that a higher limit won't help. Those days still count toward the goal.

## What the evidence can't tell you
- **`f` and `r` choose with hindsight.** A replay's orders use only what was known that day, but both searches choose settings by looking at the whole history.
- **The trial is one period's evidence, and no forecast.** On the sample, its pair serves only ~75.8% in that period.
- **Your own hindsight can reach the trial.** A target that you type after seeing results can set the trial's limit. So can the digits of a recommended target that you keep, by Backspace and then a digit.
- **Some demand can't be known.** An empty day with nothing added is replayed on what it sold. Later days are never used for an estimate, so estimates are low when a history opens on empty shelves.
- **Some figures with no `~` can depend on estimates.** They are the "recorded" line of missed sales, and the stock in the chart, the ledgers and the saved balance.

## What's proved
`stet prove` shows that these hold for every input, whenever the program gives an answer. They are about what it works out. How that gets from your files and keys to the screen and the page is in the next section.

**The history**
- No sales row is dropped, changed or made up, and no date is skipped or repeated. If a day is refused as missing or repeated, it is.
- An estimate is drawn only from earlier stocked days, and never makes a day busier than the busiest of those.
- An empty day never counts as stocked. It's unknown exactly when no stocked day came before it.

**Every replay**
- Orders use no hindsight. With the same product and settings, two sales files that agree before a date give the same order on that date.
- An order is placed on an ordering day exactly when the stock on the shelf and on order is at or below the reorder level, and short of the target.
- Each order is the fewest whole cases that reach both the target and the minimum, and it arrives after the delay.
- Opening stock plus deliveries equals sales plus spoilage plus closing stock, on each day and in the totals. No sale is missed while there's stock.
- With the oldest sold first, no unit is sold before it arrives or after its last day. An unsold unit is thrown out on its last day, and on no other. With no shelf life, nothing is thrown out.

**The figures**
- The comparison's figures, from "Missed sales" to "Left at the end", and their changes are what the replay gives, with a `~` exactly where NOTES.md says. So are a ledger's estimates, and its columns from Open to Left.
- A replay's totals never count an estimate as a recorded sale.
- An Old or New figure in the comparison that has no `~` is what the recorded sales alone would give, except in the "recorded" line.
- The counts of orders placed and of empty days with nothing added are the replay's.

**`f` and `r`**
- Both use the chosen goal and the form's other settings. Using `f`'s answer changes only the level, and accepting `r`'s changes only the level and the target.
- `f` finds the lowest level that meets the goal. If no level up to the target does, it finds one that misses the least.
- `r` finds the best pair up to the limit, by the order given above. Its results come from replays of the old and the recommended settings.
- That pair counts as meeting the goal exactly when it does in every period. If it doesn't, no pair up to the limit does.
- When `r` finds that a higher limit won't help, no level and target at all meet the goal with the form's other settings.
- There's a trial exactly when there are 56 days or more. It has the best pair for the history without its last period, so for a given limit, that period's sales and empty shelves can't affect its choice.
- Asking, accepting, using `f`'s answer and saving never move the limit. Once you've accepted a recommendation, no edit moves it until a digit is typed in the target.

**A change**
- The old and the new replay use the same history, and the new one uses the settings in the form. A change is made from those two replays.
- A change includes the last recommendation that you accepted exactly when the form has the five settings that it left there.
- Saving can't replace a change, since apart from reading, the program only makes folders and new files.
- A save makes at most one file, which holds that change's document. Settings only count as saved if the save reports success.

## What's only tested
None of these is proved. `stet test --scripts` tries them on examples, and many of them on generated inputs too.

- **Input.** Tests cover reading the two files, which key does what, when a digit starts a new number, and the question before quitting.
- **The size of an estimate.** It's compared with a plain model, but nothing proves that it's large enough.
- **The screen.** Tests cover putting every answer on the screen, the chart and its marks, the verdicts behind the colors for better and worse, and the title's counts of days. They also check that a minimum is shown only when there is one, that each dialog is whole at 80 by 24, and that it leaves no part of a figure showing.
- **The saved document.** Tests cover putting every answer in it, its stock balance and notes, and a ledger's dates and recorded sales.
- **What `f` and `r` say.** Tests cover the wording of their answers, and the text of `r`'s figures with their `~`. They also cover the share that the trial reports for the last period, and whether that met the goal.
- **The warnings.** A plain model checks that each appears just when it should, and with the right figures. That includes `r` noticing every time that early missed sales fail a period.
- **Saving under faults.** It's tried with crashes, disk faults and several planners at once.
- **Speed.** A script times a year's recommendation.

Replays and the choice of a pair are compared with plain models too, beside their proofs.

## What's checked at run time
The program checks for arithmetic overflow and bad indexes as it runs. It also checks the range of each number that's read or typed, and that there's at least one day to replay.

# Reorder Settings Workbench

A terminal form for a product's replenishment settings. At each key it replays the product's sales history under the old and the new settings, and shows the empty shelves, stock and spoilage that each would have caused. It can search for a reorder level, or recommend a level and a target together, and saves the change with its evidence for a manager.

```
╭ Greek yogurt 500 g ───────────────╮╭ 112 days replayed, 20 estimated (~) ────╮
│                     Old       New ││                       Old    New Change │
│ Reorder level        24        33 ││ Missed sales         ~160    ~54  -~106 │
│ Target stock         84        84 ││   recorded              0      7     +7 │
│ Case size            12        12 ││   estimated          ~160    ~47  -~113 │
│ Delivery delay        2         2 ││ Demand served      ~86.0% ~95.2% +~9.2% │
│ Ordering days   M·W·F··   M·W·F·· ││ Empty-shelf days       20     ~9   -~11 │
│                                   ││ Average stock        31.1  ~32.0  +~0.9 │
│ Order at or below this many units ││ Spoilage               91    ~33   -~58 │
│                                   ││ Left at the end         6     ~6   same │
╰───────────────────────────────────╯╰─────────────────────────────────────────╯
╭ Stock at closing · x empty shelf · s spoilage · ~ estimated demand ──────────╮
│         78 ▁        █▄       ▇▃       ▁      ▃         █▄▃▁       █▆▄▃▂      │
│ Old        █▆▄▂     ███▅▁    ██▇▄▂    █▆▃▁   ██▆▄▂     ████▇▆▄    █████▇▅    │
│            ████▇▂   █████▆▄  ██████▅  ████▇▄ █████▅▁   ███████    ███████    │
│            ──────xxx───────sx───────sx──────x───────xxx───────sxxx───────sxx │
│         78 ▁     ▁      ▂             ▁      ▃           ▅▃▁             ▃   │
│ New        █▆▄▂  █▇▅▂   ██▅▄▁  █▆▄▂   █▆▃▁   ██▆▄▂  ▇▄▂  ████▆▅▂  █▆▅▃▃  ██▆ │
│            ████▇▂████▇▃ █████▆▂████▇▂ ████▇▄ █████▅▁███▇▃███████  ██████▆███ │
│            ────────────x─────────────x──────x───────────────────sx───────s── │
│ Estimated        ~~~        ~        ~      ~       ~~~        ~~~        ~~ │
│            ╵2026-09-07   ╵2026-09-21   ╵2026-10-05   ╵2026-10-19             │
╰──────────────────────────────────────────────────────────────────────────────╯
 ↑↓ field  0-9 ←→ edit  [ ] scroll  v view  f find  r recommend  s save  q quit
```

## Running it

    stet build
    tmp/main sample/yogurt.json sample/yogurt.csv

The sample is a made-up shop. Use a terminal of at least 80 by 24. Press `f` and Enter to get the screen above, and then `s` and Enter to save it.

| Key | What it does |
|-|-|
| ↑ ↓, Tab, Enter | Choose a field |
| 0 to 9, Backspace | Type a number. On the ordering days, 1 to 7 switch Monday to Sunday |
| ← →, - + | Change the number by one |
| v | Switch between the chart and the day-by-day figures |
| [ ], Page Up, Page Down, Home, End | Scroll through the days |
| f | Find the lowest reorder level that serves a chosen share of demand |
| r | Recommend a level and a target that serve that share in every period |
| s | Save the change, with a reason |
| q | Quit |

A digit starts a new number, unless the key just before it was a digit or Backspace in the same field.

A saved change is a text file in `changes/`, or in the folder after `--out`. It has both sets of settings, their results, their stock balances, the method and both day-by-day ledgers. The product's file is never changed.

## Recommending a level and a target
`r` opens a recommendation. ← and → change its goal, Enter puts the pair in the form once the search is done, and Escape leaves the form alone. On the sample it recommends level 49 and target 61, which serve 95% in each of four periods and spoil ~8, where `f`'s answer spoils ~33.

- **Periods** are 28 days, counted back from the last day. Days left over at the start join the first, so a history under 56 days is one period. Each replay runs unbroken through them all. A period meets the goal if it serves at least that share of its demand, estimates included, and one with no demand serves 100%. Its shortfall is the fewest further units that it had to sell to meet the goal.
- **The choice** is among every target from 0 up to the limit, with every level up to that target. The other settings are the form's. It takes the least total shortfall, then the least spoilage, the least average stock before rounding, the lower target and the lower level. If no pair meets the goal in every period, it says so, and offers the closest.
- **The limit** is the larger of the old target and the form's, so raise the form's to look further. Once you accept a recommendation, the limit stays what it was until you next type a digit in the target. Arrows and Backspace don't move it. From that digit on, it follows the form again. The trial has the same limit, so **a target that you type after seeing results can carry your own hindsight into the trial.** So can the digits of a recommended target that you keep, by Backspace and then a digit.
- **The trial** is the pair that the same rules choose for the history without its last period, and the share that this pair serves in that period when the whole history is replayed. It needs 56 days. **The trial is one period's evidence, and no forecast.** On the sample, its pair serves only ~75.8% there.

A year of sales with a limit of 500 takes about three seconds, and twice the limit takes four times as long.

If the five new settings are exactly those that the last recommendation you accepted left in the form, the saved change has a section with all that the dialog showed then, and each period's dates and share served under the old and the new settings.

## Warnings
A warning changes no choice, verdict or figure, and stops nothing from being accepted or saved. A saved recommendation keeps those that its dialog showed.

- **Empty days with nothing added.** An empty day gets no estimate if no stocked day came before it (`?`), and an estimate of nothing if the comparable days give no more than it sold (`~0`). **The demand on such a day can't be known** from the sales, so it's replayed on what it sold. `f`, `r` and a saved change say how many there are, and that more may have been missed.
- **No order is placed.** If the settings that `f` or `r` offers, or the new ones in a saved change, place no order in the whole replay, it says that this history doesn't test them. That happens when the opening stock outlasts the history, for example.
- **Sales missed before the first possible delivery.** That delivery is on the history's first ordering day plus the delay, by the form's settings, and with no ordering day there's none. When the sales missed before it are by themselves enough to fail a period, `r` says so, and that a higher limit won't help. Those days still count toward the goal.

## Its files
- **The product** is JSON, like [sample/yogurt.json](sample/yogurt.json): a name, the stock on the first morning, the shelf life and the current settings. Leave out `shelf_life_days` if it doesn't spoil.
- **A supplier's minimum** goes in the product, beside the shelf life, as in `"minimum_order": 48`. It's a number of units from 0 to 999999999, and there's no minimum if it's 0 or left out, as in the sample. The form shows it and a saved change states it, but it isn't a setting, and no key changes it.
- **The sales** are CSV, like [sample/yogurt.csv](sample/yogurt.csv), with one row for each day: `date`, `sold`, and `shelf_empty`, which is `yes` if the shelf was empty at any time that day, and otherwise `no`.

A day when the shop was closed is a row that sold 0, with `shelf_empty` as `no`. It counts as a stocked day, so it can lower later estimates, and orders and deliveries still happen on it.

## How it replays
Each morning of an ordering day, if the stock on the shelf and on order is at or below the reorder level, it orders the fewest cases that reach the target. Then the day's delivery arrives, the oldest stock is sold first, and expired stock is thrown out.

An order that's smaller than the supplier's minimum is raised to it, even if that takes the stock past the target. The supplier never splits a case, so a minimum of 50 in cases of 12 means 60. The minimum never causes an order. It applies to the old and the new settings, and to all that `f`, `r` and the trial replay.

An empty day's demand is estimated from the last 56 stocked days before it. It takes those on the same weekday (or all, if there are none), and averages the ones that sold at least as much. The part above the recorded sales is kept apart, and a figure that holds any of it has a `~`. Once a replay has sold some of it, its stock and spoilage depend on the estimates, so those results have a `~` too. An empty day with no stocked day before it is unknown (`?`). Missed sales and the share served have a `~` whenever any day was empty. Later days are never used, so estimates are low when a history opens on empty shelves.

## What's proved
The proofs cover what the program works out, whenever it gives an answer. **Reading the two files, which key does what, and putting the answers on the screen and in a saved change are only tested.** That goes for every rule below.

- **The history is the sales rows.** No row is dropped, changed or made up, and no date is skipped or repeated. If the program says that a day is missing or repeated, it is.
- **No hindsight.** With the same product and settings, two sales files that agree before a date give the same order on that date. This is about a replay's orders: `f` and `r` do choose settings by looking at the whole history.
- **Estimates** are drawn only from earlier stocked days, and never make a day busier than the busiest of those. An empty day never counts as stocked, and is unknown exactly when no stocked day came before it. The size of an estimate is only tested, so nothing proves that it's large enough.
- **Orders** are placed on an ordering day exactly when the stock on the shelf and on order is at or below the reorder level, and short of the target. Each is the fewest whole cases that reach both the target and the minimum, and arrives after the delay.
- **No order is smaller than the product's minimum,** in any replay: the old settings, the new ones, `f`, `r` or the trial.
- **The stock balances.** Opening stock plus deliveries equals sales plus spoilage plus closing stock, on each day and in the totals. No sale is missed while there's stock.
- **Shelf life.** With the oldest sold first, no unit is sold before it arrives or after its last day. A unit that's unsold is thrown out on its last day, and on no other. With no shelf life, nothing is thrown out.
- **The figures** in the comparison, from "Missed sales" to "Left at the end", and their changes are what the replay gives, with a `~` exactly where NOTES.md says. So are a ledger's estimates, and its columns from Open to Left. Its dates and its column of recorded sales are only tested.
- **Estimates are kept apart.** A replay's totals never count them as recorded sales. In the comparison, an Old or New figure with no `~` is what the recorded sales alone would give. The exception is the "recorded" line of missed sales. That line, and the stock in the chart, the ledgers and the saved balance, can depend on estimates and have no `~`.
- **The evidence is for the form's settings.** The old and the new replay use the same history, and the new one uses the settings in the form. A change is made from those two replays. `f` and `r` use the chosen goal, and the form's other settings. Using `f`'s answer changes only the level, and accepting `r`'s changes only the level and the target.
- **A change includes the last recommendation that you accepted** exactly when the form has the five settings that it left there.
- **`f` finds the lowest level that meets the goal.** If no level up to the target does, it finds one that misses the least.
- **`r` finds the best pair** up to the limit, by the periods and the order given above. The pair counts as meeting the goal exactly when it does in every period, and if it doesn't, no pair up to the limit does. Its results come from replays of the old and the recommended settings. The text of `r`'s figures, with their `~`, is only tested.
- **The trial** has the best pair for the history without its last period, so for a given limit, that period's sales and empty shelves can't affect its choice. There's a trial exactly when there are 56 days or more. The share that it reports for the last period, and whether that met the goal, are only tested.
- **Only your own edits move the limit.** Asking, accepting, using `f`'s answer and saving never do, and once you've accepted a recommendation, no edit does until a digit is typed in the target. So however often you ask and accept, the last period can't reach the trial through the limit, unless you type a target.
- **The counts behind the warnings,** of empty days with nothing added and of orders placed, are the replay's. **When `r` finds that a higher limit won't help, no level and target at all meet the goal** with the form's other settings. That it finds this whenever the early missed sales fail a period, the figures that it gives, and that each warning appears just when it should are only tested.
- **Saving can't replace a change.** Apart from reading, the program only makes folders and new files. A save makes at most one file, which holds that change's document, and settings only count as saved if the save reports success.

## What's checked at run time
Arithmetic overflow, indexes, the range of each number that's read or typed, and that the workbench has at least one day to replay.

## What's only tested
Besides the jobs named above: when a digit starts a new number, the chart and its marks, the colors for better and worse, the title's counts of days, the wording of `f`'s and `r`'s answers, a saved change's stock balance and notes, that a minimum is shown only when there is one, that each dialog is whole at 80 by 24 and leaves no part of a figure showing, and the question before quitting.

Estimates, replays, the choice of a pair, the warnings and typing are compared with plain models. A script times a year's recommendation. Saving is tested under crashes and disk faults, and with several planners at once.

# Notes

## Rules that must always hold
1. A replayed order uses only what was known that day.
2. An order counts the stock that's already on order, so nothing is ordered twice.
3. Every order comes in whole cases, and none is smaller than the product's minimum.
4. Opening stock plus deliveries equals sales plus spoilage plus closing stock, on each day and over the whole replay.
5. Estimated demand is always marked apart from recorded sales, by a `~`:
   - **If any day of the whole history was empty,** missed sales and the share served have one. So do every period's share, and both figures in the warning about the first possible delivery.
   - **If a replay sold any estimated demand,** its other results have one, including its number of orders.
   - A day's sales or missed sales have one if any of them are estimated. A change has one if either of its figures does, unless it's "same".
   - The estimated part of missed sales always has one. Their recorded part never does, and nor does the stock in the chart, the ledgers and the balance, so that it still tells estimated units from real ones. The saved change says that estimates can bear on those.
6. The evidence that I see and save is for the settings that are in the form.
7. Saving never damages or replaces a change that was saved before.
8. Stock is never sold after its shelf life, or thrown out before it.
9. A number that I type is never joined to one that I typed before I pressed some other key.
10. A recommendation is said to meet the goal just when it does in every period, and no pair up to the limit is better by the order in README.md.
11. What was sold in the last period never affects which pair the trial chooses, however often I ask and accept. So once I accept a recommendation, its limit is held until I type a digit in the target, and nothing else frees it. Any digit there makes the target my own choice, even if I've seen results, it follows Backspace, or it leaves the number as it was.
12. Each warning is given exactly when its condition holds, and each dialog is whole at 80 by 24 with all of its warnings.
13. While a dialog is open, nothing else is on the screen, so it never leaves part of a figure showing.

## Other rules
### The replay
- A replay starts with fresh stock and nothing on order.
- A sale that's missed is lost, and isn't made up on a later day.
- The delay is in calendar days, and 0 means the same morning. A shelf life includes the day of arrival.
- On an empty day, recorded sales are served before estimated demand.
- An order that's still on its way at the end isn't a delivery, but it counts as placed, both in the number of orders and for the warning that there was none.
- A replayed day has an empty shelf if nothing is left when selling ends, before spoilage is thrown out. Average stock is the mean closing stock. A share of demand served, in a period or in all, is rounded down.

### The form
- Numbers are whole, and have at most nine digits, so that totals stay exact. A tenth digit is ignored.
- A paste ends a number, as a key that does nothing would. A tenth digit, waiting and resizing the terminal don't.
- Backspace takes the last digit off the number that's shown, whatever came before it, and digits after it add to what's left.
- Keys that are typed in a dialog aren't typed in the field.
- A reorder level above the target, or a case of 0, shows no new figures and can't be saved. Nor can unchanged settings. Having no ordering days is allowed.
- q asks before it drops unsaved settings, and Ctrl-C doesn't.

### The screen and the saved change
- The comparison's title counts unknown days (`?`) apart from estimated ones.
- A minimum order is under both Old and New in the form, in the line that's otherwise blank, and with the method in a saved change. Both give the product's own number, before it's rounded up to cases.
- A total that's too wide for the comparison, which takes about 11 digits at 80 columns, keeps its `~` and ends in `…`. The saved change has it whole.
- When a page of days is too wide for the screen, it leaves out In, then Order, and then Spoil, so that no figure is cut at 80 columns. A wider terminal and the saved change have them all.

### `f` and `r`
- `f`, `r` and the trial share one goal, which starts at 95%, counts estimated demand, and stays changed after Escape.
- A level above the target stops neither `f` nor `r`, and with a case of 0 neither opens.
- The last recommendation that was accepted is kept through edits, saves and changes of the goal, so its section comes back if the form returns to its five settings.
- The old settings and the trial's pair get no warning that they place no order.
- Sales missed before the first possible delivery include estimates, and leave out the day of that delivery. The warning gives them for the first period that they fail, beside its demand. A history that ends before its first ordering day has no possible delivery.

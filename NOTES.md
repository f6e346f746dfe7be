# Notes

## Open questions about the spec
- Should Backspace and then a digit in a recommended target free the limit? The ticket says that any digit does, so it does. But the digits that are left came from the last period's sales, so 51 becomes 55 where 72 would become 75, and the trial's limit differs. That's taken to be a target that I typed, under rule 11.

## Rules that must always hold
1. A replayed order uses only what was known that day.
2. An order counts the stock that's already on order, so nothing is ordered twice.
3. Every order comes in whole cases.
4. Opening stock plus deliveries equals sales plus spoilage plus closing stock, on each day and over the whole replay.
5. Estimated demand is always marked apart from recorded sales.
6. The evidence that I see and save is for the settings that are in the form.
7. Saving never damages or replaces a change that was saved before.
8. Stock is never sold after its shelf life, or thrown out before it.
9. A number that I type is never joined to one that I typed before I pressed some other key.
10. A recommendation is said to meet the goal just when it does in every period, and no pair up to the limit is better by the order in README.md.
11. What was sold in the last period never affects which pair the trial chooses, however often I ask and accept. A target that I type is my own choice, even if I've seen results.
12. No replayed order is smaller than the product's minimum.
13. With no minimum, nothing on a screen or in a saved change mentions one or is changed by one.
14. Each warning is given exactly when its condition holds, and each dialog is whole at 80 by 24 with all of its warnings.
15. No dialog ever leaves part of a figure showing.

## Other rules
- A sale that's missed is lost, and isn't made up on a later day.
- A replay starts with fresh stock and nothing on order. Orders that are still on their way at the end aren't deliveries.
- The form shows a minimum order under both Old and New, in the line that's otherwise blank. The saved change states it with the method. Both give the product's own number, before it's rounded up to cases.
- The delay is in calendar days, and 0 means the same morning. A shelf life includes the day of arrival.
- On an empty day, recorded sales are served before estimated demand.
- An empty day with no stocked day before it gets no estimate, and is marked `?`. It's replayed on its recorded sales, and the title counts it as unknown. One that outsold every comparable day, or sold just their average, is marked `~0`.
- The share served and missed sales have a `~` if any day of the history was empty. The estimated part of missed sales always does, and their recorded part never. The other results have one if that replay sold any estimated demand. A change has one if either of its figures does, unless it's "same". A day's sales or missed sales have one if any of them are estimated.
- A replayed day has an empty shelf if nothing is left when selling ends, before spoilage is thrown out. Average stock is the mean closing stock. The share of demand served is rounded down.
- The recorded part of the missed sales, and the stock in the chart, the ledgers and the balance, have no `~`, so that it still tells estimated units from real ones. The saved change says that estimates can bear on them.
- Sales rows may be in any order, but a missing or repeated day is refused.
- Numbers are whole, and have at most nine digits, so that totals stay exact. A tenth digit is ignored, and doesn't end the number. Nor does waiting, or resizing the terminal.
- A paste ends a number, as a key that does nothing would. Keys that are typed in a dialog aren't typed in the field.
- Backspace takes the last digit off the number that's shown, whatever came before it, and digits after it add to what's left.
- A reorder level above the target, or a case of 0, shows no new figures and can't be saved. Nor can unchanged settings. Having no ordering days is allowed.
- A total that's too wide for the comparison, which takes about 11 digits at 80 columns, keeps its `~` and ends in `…`. The saved change has it whole.
- When a page of days is too wide for the screen, it leaves out In, then Order, and then Spoil, so that no figure is cut at 80 columns. A wider terminal and the saved change have them all.
- `f` and `r` keep the other settings as they are in the form. They share one goal, which starts at 95%, counts estimated demand, and stays changed after Escape. A level above the target stops neither, and with a case of 0 neither opens.
- A period's share is rounded down, and has a `~` if any day of the whole history was empty, even one in another period. The number of orders has one when spoilage does, and counts those that are still on their way at the end.
- An order that's still on its way at the end counts as placed, so it's enough to prevent the warning that there was none. The old settings and the trial's pair get no such warning.
- Sales missed before the first possible delivery include estimates, and leave out the day of that delivery. The warning gives them for the first period that they fail, beside its demand, and both have a `~` when missed sales do. A history that ends before its first ordering day has no possible delivery.
- The trial has the same goal and limit as the recommendation. After a recommendation is accepted, any digit in the target frees the limit, even one that leaves the number as it was. A digit in another field or in a dialog doesn't, and nor does a save or using `f`'s answer.
- Only Enter accepts a recommendation, and only the last one that was accepted can go in a saved change. It's kept through edits, saves and changes of the goal, so its section comes back if the form returns to its five settings.
- A manager reviews a change by reading the saved document. The program doesn't approve or apply it.
- While a dialog is open, nothing else is on the screen.
- q asks before it drops unsaved settings, and Ctrl-C doesn't.

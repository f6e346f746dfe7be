# Notes

## Open questions about the spec
- **How is demand estimated?** The spec doesn't say. Only earlier days are used, since an estimate drawn from later sales would leak them into the replayed orders. That makes estimates low when the history opens on empty shelves.
- **What makes a reorder level suitable?** Taken to be the lowest that serves a share of demand which the planner chooses, with the other settings as they are in the form.
- **Where does spoilage come from?** The five settings don't decide it, so the product's file gives a shelf life, with the opening stock and the old settings.
- **How does a manager review a change?** By reading the saved document. The program doesn't approve or apply a change.

## Rules that must always hold
1. A replayed order uses only what was known that day.
2. An order counts the stock that's already on order, so nothing is ordered twice.
3. Every order comes in whole cases.
4. Opening stock plus deliveries equals sales plus spoilage plus closing stock, on each day and over the whole replay.
5. Estimated demand is always marked apart from recorded sales.
6. The evidence that I see and save is for the settings that are in the form.
7. Saving never damages or replaces a change that was saved before.

# Notes

## Open questions about the spec
- **What does "fewer shops hold a full range" ask for?** It's read as gathering the stock into fewer
  shops, each with a full range. It isn't read as lowering the number of full ranges.
- **Is a set of core sizes in one color?** It's taken to be: a red small and a blue large aren't a
  set. So a donor keeps each core size in each color that it had it in, and giving up a style means
  giving up all of its colors.
- **What is margin on goods that are already paid for?** It's taken to be the price less what a
  piece fetches if it's left over. No extra sales are assumed from a set being complete, since the
  spec gives no figure for that.

## Rules that must always hold
1. A donor store keeps every core size that it had, or gives up the style entirely.
2. A transfer never loses or invents a piece: the total of each size and color stays the same.
3. No transfer is proposed or approved unless its estimated extra margin exceeds its shipping cost.
4. Every transfer helps to complete a set of core sizes, or clears the style out of a store.
5. A day on which a size was sold out never counts against its demand.
6. No store's stock is ever below zero, and nothing is recorded twice by a retry with the same key.
7. Nothing moves until a merchandiser approves it, and staff see and change only their own store.

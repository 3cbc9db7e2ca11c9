# Notes

## Open questions
- **Which month has a week that spans two?** The one with its Thursday, as ISO 8601 does for years. A week is never split.
- **What if the edited total lies inside a locked subtotal?** Its own rows can't absorb the change, so it's refused. With `--rebalance`, the other free rows of the smallest lock around it move the opposite way.
- **When are overlapping locks refused?** As soon as they would overlap: when the second is made, when an import adds a row that makes them cross, or when an edit brings a hold. A lock may cut across the edited total, as a pen's whole year cuts across a site's March.
- **Must limits nest too?** With each other, yes, and they are refused by name in the same way. A limit may cut across a lock.

## Rules that must always hold
1. The total that I edit comes out exactly as I entered it, in whole kilograms.
2. A figure that I locked or held doesn't change.
3. No figure goes outside its limits, and no row goes below zero.
4. The free rows share the change in proportion, each to within a kilogram, and no other row moves.
5. Locks that overlap without nesting are refused, and I'm told which ones.
6. If the free rows can't absorb the change, or I only asked for a preview, nothing is written.
7. A change is saved whole or not at all, and never overwrites a colleague's.

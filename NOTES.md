# Notes

## Open questions
None.

## Rules that must always hold
1. The total that I edit comes out exactly as I entered it, in whole kilograms.
2. A figure that I locked or held doesn't change, no figure goes outside its limits, and no row goes below zero. That goes for each part under `--each` too, even one that's imported later.
3. The free rows share the change in proportion, each to within a kilogram, and no other row moves.
4. Locks that overlap without nesting are refused, and I'm told which ones.
5. If the free rows can't absorb the change, or I only asked for a preview, nothing is written.
6. A change is saved whole or not at all, and never overwrites a colleague's. The one exception is an import without `--revision`, which sets its file's values however old they are.
7. A rebalance is for a total inside one lock, and the rows of the locks within that one don't move. If it can keep every lock and limit that way, it's accepted.
8. With `--each`, an edit has the same writes, or is refused just the same, as with a separate lock or limit on each part.
9. An import with `--measures-only` never changes a kilogram or adds a row.
10. Without `--new-names`, no import gives a plan that has rows a new site or feed, or a site a new pen.
11. A rename changes only that name in those rows. No row is added or lost, and each keeps its kilograms and measures. Every lock and limit keeps its rows, its parts and its value or bounds, and stays on the pens at other sites.
12. No value that I give an option is replaced by a later one.

## Other rules

### Figures
- A figure is refused if any value that it names matches none of its rows.
- Case matters in names, but not in column headings. In a figure, quote a name that has a comma as CSV does: `"site=Våg, north",pen=P1`.

### Sharing a change
- All of a total's rows move the same way. What a full limit or an emptied row can't take is shared among all the other free rows. A limit that isn't reached makes no difference.
- Spare kilograms go to the largest remainders. A tie goes to the first row by site, pen, week and feed. A limit that the exact shares reach is filled to the kilogram by its own rows, and a row is passed over if the limits leave no room for it.
- A row whose kilograms or measure is zero gets no share by that column, so a fallow pen isn't fed by accident. To fill an empty total, use `--evenly` or a measure. An edit never creates a row.
- Sharing by a measure is refused if a free row lacks it.
- A rebalance shares the total's own rows first. One is held back only when no sharing among the other free rows could make up for it, and the rest of its share goes to the total's remaining rows. The other free rows then make up for those rounded shares. They all move the opposite way, in proportion, except as far as a limit or zero makes some give more or less.

### Locks, holds and limits
- Whether two figures nest depends on the rows that they have, and not on how they're written. Locks are refused when they first cross: when the second is made, when an import adds a row that makes them cross, or when an edit brings a hold. Two limits that cross are refused in the same way.
- A lock may cut across the edited total, as a pen's whole year cuts across a site's March. A limit may cut across a lock.
- A hold has to nest only among the rows of its edit, and is refused if it has none of them. But one that contains the whole total has to nest in the whole plan with the other locks and holds that do.
- A limit has to be met when it's made.
- Repeating a lock changes nothing. When a lock or a limit is given again, its figure's values and the dimensions of `--each` may come in any order, and keep the order that they first had. With other values or dimensions, its name is refused as in use for another figure.
- A part whose rows are all removed is gone. Its lock or limit stays, even with no parts.
- If parts don't nest, the refusal names the first lock, limit or part that crosses an earlier one, and the first of those that it crosses.
- "No higher than" and "no lower than" name the first three parts of each lock or limit that's in the way, and count the rest.

### Imports
- An import that lists a row twice is refused whole.
- An import keeps the measures that it has no column for, and a blank cell clears one. A measure is 0 or more, with up to six decimals.
- An import with `--revision` is refused at any other revision, even if it would change nothing.
- A name is known while a row has it, even one with 0 kg. One that only a lock or a limit has is new.
- The file's first new name is in its first row that has any, where the site comes before the pen, and the pen before the feed. A stale revision or an invisible character is reported before a new name, and a broken lock or limit after it.
- An invisible character is refused by the row, so a pen that already has one can't be given a new week or feed. The names of locks, limits and measures aren't checked.

### Renames
- A rename drops the `'` that an export puts before a name like `+G`, as an import does.
- A lock or a limit takes a new name even if it has no rows just now, unless `--site` names a site that its figure leaves out. It keeps the old name if only that gives it the same rows.
- A lock or a limit that names a value with no rows doesn't make that name "in use".

### Saving
- A command that changes nothing succeeds, and makes no revision. That includes an import of values that the plan already has, whichever columns it lists, and setting a total to what it is, even with a mistyped hold or measure.
- After exit code 3, a change may or may not have been saved, and `history` says which.

# Reviews

## 2027-01-08, at 97dd17e

**No bug found.** There are gaps for the owner to decide, below.

### What I tried, with the built program
- About 8,000 random plans with locks, limits, parts, holds and renames, against a separate model in Python. It checked each total, lock and limit, each refusal and its furthest value (by a maximum flow), and that rows share in proportion to within a kilogram. Amounts went up to the plan's 2^63 - 1 kg.
- CSV with a byte order mark, other separators, stray quotes, repeated or blank headings, a second header, and bad numbers and weeks. Names with commas, quotes, accents, formula marks and invisible characters, through `rename`, figures, and an export piped into an import.
- 60 imports and renames at once, half of the imports through a link to the folder, and 20 commits of one revision, of which one won. Kills during a save, a plan file that's cut short or is a link, and a full disk for the output.
- A million rows under three layers of limits, with measures from 0.001 to a million. No edit, rebalance or rename took over 6 seconds or 1 GB.

### For the owner to decide
The worst come first. "The demo" is a new plan with demo/farm.csv imported.

1. **Renaming a pen at one site can take a limit off a pen at another, with no warning.** Import `Nordvik,P1,2027-W09,Medicated,300` and `Sandvik,P1,2027-W09,Grower,800`, and run `limit vet pen=P1,feed=Medicated --max 400`. Importing `Sandvik,P1,2027-W10,Medicated,9000` is refused. After `rename pen P1 P5 --site Nordvik`, the limit is on `pen=P5,feed=Medicated` and the same import is accepted, though Sandvik's pen wasn't renamed. If you rename at Sandvik instead, the limit stays on P1, and Sandvik's P5 can be given the 9000 kg. This follows NOTES.md, since a rename looks only at the rows that a limit has now. Should it be refused when a figure names the pen, and covers both the renamed site and another that has that pen?
2. **An export from before a rename counts the feed twice.** On the demo, export, `lock a feed=Grower`, `rename feed Grower "Grower 9"`, and import the export. It's accepted, and 24,900 kg becomes 49,800, with the new half outside the lock. README.md warns of this, but it's the harm that the ticket set out to end. Should an import refuse a name that was renamed away?
3. **A total that spans two locked months can't be rebalanced, though rule 8 reads as if it can.** On the demo, run `lock order site=Nordvik --each month`. Then `set site=Nordvik,pen=P2 4600 --rebalance` says "no higher than 4500 kg". Yet rebalancing P2's February to 1380 and its March to 3220 gives 4600, and keeps every lock. README.md says that a rebalance works only inside one lock. Should it span several, or should rule 8 say so?
4. **If `--site` is given twice, the first is dropped with no warning.** On the demo, `rename pen P1 P9 --site Nordvik --site Sandvik` commits, and renames only Sandvik's pen. `show --by` and `limit --max` keep only the last too, while `--hold` and `--each` add up. Neither README.md nor NOTES.md says so. Should a repeat be refused?
5. **A look-alike name escapes a lock.** On the demo, `lock a feed=Grower,site=Sandvik` and `rename feed Grower "Grower 9"`. Import `Sandvik,P1,2027-W09,Grower 9,800` with a no-break space (U+00A0) in the feed, as pasted text may have. Sandvik goes from 2400 to 3200 kg, and `show` lists "Grower 9" twice. README.md says that other look-alikes aren't caught. Should this one be read as a space?
6. **Giving a limit one new bound drops the other.** After `limit a pen=P1 --min 5000 --max 6000`, `limit a pen=P1 --max 7000` leaves no minimum. NOTES.md says so, but README.md and the command's output don't.
7. **`--revision` can't tell a restored plan from the one that was previewed.** Preview at revision 2, put back a copy of the file from revision 1, and make a different lock. `--commit --revision 2` then saves other writes than the preview showed. README.md assumes that only feedplan writes the file.
8. **On a network drive, two computers may not take turns.** The program locks the folder, and `stet doc io.lock` says that on NFS and SMB this may keep out only programs on the same machine. One change could then overwrite a colleague's, against rule 7. I couldn't try this here. Will the plan be kept on one?

These gaps still behave as described, and the owner has settled them: a plain import of an older export undoes a colleague's edit, a CSV file that's cut off in its last number is read as it stands, and setting a total to what it is doesn't check its holds or measure.

## 2027-01-08, at ce14d80

A second review of the same code, which looks where the first didn't. **One minor bug found,** which loses no data. I saw no wrong total, share, lock or limit.

### The bug
**A plan can't be changed if its FOLDER ends in `/.`**

    feedplan farm/. init
    feedplan farm/. import demo/farm.csv

The import should print "Committed as revision 1.", since `farm/.` is the folder in which `init` has just made a plan. It exits with 3 and saves nothing:

    feedplan: (an invalid path, such as one with a name that's empty, . or .., or contains a slash): the path or the operation is invalid

So do `set --commit`, `lock`, `limit` and `rename`, while `show` and a preview work. The same happens with `./.`, `../.` and a full path that ends so, as a script's `"$PWD/$1"` does when it's given `.`. The folders `farm`, `farm/`, `.` and `..` all work.

### What I tried, with the built program
- 2,500 random plans saved by builds of 73960e5, 728fc9b and 2abff6f. Each opens with the same rows, locks and history, and edits get the same answers as from the later two. The first two refuse a plan that this version has saved with a lock.
- About 26,000 previews on those plans, with and without limits that are never reached. No write or furthest value differed.
- About 8,500 exports imported again, with separators, quotes and formula marks in the measures' headings and in names. None changed the plan. Files in Latin-1 or UTF-16, or with bare CRs, trailing NULs or decimal commas, are refused.
- Odd numbers, options and folder names, a plan inside another's folder, closed standard streams, a save that's too large for the file size limit, and signals while reading a pipe or waiting for a turn.
- 104 limits one inside another, 200 measures on 20,000 rows, figures that list up to 1,000 values, and a limit on each of a million rows. No command took over 11 seconds.

### For the owner to decide
These are in addition to the eight above, and the worst come first.

1. **A spreadsheet that alters a name makes the feed count twice, even with `--revision`.** Import `Våg,P1,2027-W09,Grower,1000` and `Våg,P2,2027-W09,Grower,500`, lock `site=Våg`, and export. The export has no byte order mark, and `stet doc csv.Writer.for_people` says that Excel then misreads letters like å. Read as Windows-1252 and saved as UTF-8, the site is `VÃ¥g`. Importing that with `--revision 2` is accepted, and 1500 kg becomes 3000, with the new half outside the lock. So it is when pen `01` comes back as `1`. The import prints only "Committed as revision 3." There's no spreadsheet here, so I altered the files myself. Should an export have the mark, and should an import say how many rows it adds?
2. **With each pen's month locked, a week's total can't be rebalanced, though rule 8 reads as if it can.** On the demo, run `lock order site=Nordvik,month=2027-03` and `lock pens site=Nordvik,month=2027-03 --each pen`. Then `set site=Nordvik,week=2027-W09 7600 --rebalance` says "no higher than 7500 kg". Yet rebalancing that week one pen at a time, to 1013, 1520, 2027 and 3040, gives 7600 and keeps every lock. This follows NOTES.md, since the rows of an inner lock don't move. It's akin to gap 3 above.
3. **A hold around the total has to nest in the whole plan, though NOTES.md says "only among the rows of its edit".** On the demo, run `lock order site=Nordvik,month=2027-03`. Then `set site=Nordvik,pen=P2,week=2027-W09 1600 --rebalance --hold pen=P2` is refused as overlapping without nesting. `--hold pen=P1` crosses the lock in the same way and is accepted, and so is `--hold pen=P2,month=2027-03`. SPEC.md allows the refusal, and a test expects it. Should it be accepted, or should NOTES.md give the exception?
4. **Long figures cost more than README.md says.** It says that a lock without `--each` adds under 0.1 seconds. On a million rows with 5,000 pens, a lock that lists 1,000 of them takes an edit of one site from 0.8 to 7.7 seconds. A lock that lists 50 sites, with `--each pen,week` (125,000 parts), takes that edit from 0.5 to 3 GB.
5. **A CSV file can't be imported through a link that leads out of the plan's folder.** In that folder, with `sheets` a link to `../share`, `feedplan . import sheets/farm.csv` says "access is denied" (exit 2), and tells the planner to edit package.stet. Giving `../share/farm.csv` works. README.md doesn't mention it.

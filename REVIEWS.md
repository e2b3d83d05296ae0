# Reviews

## 2027-01-07, at ca3d585

Three bugs: one of speed, and two small ones. None gives a wrong price or loses data.

### What was tried

- A separate model, with its own parser, rounding and search, on 33,000 drawn rows that mix misreadings,
  splits, dividends, every rounding, marks, blanks and gaps. Every status and price agreed, and every
  reason but one (bug 2).
- Odd figures, amounts and dates, the largest prices, terms and costs, control characters, ditto marks,
  line endings, repeated headers, and a table that's empty, doubled or cut short.
- Links, pipes, the program's own output as its input, three runs with one `--out`, and a kill while it
  saves. That leaves a hidden partial folder and no results, and a second run clears it up.
- 12 million true rows with the sample's confusions, which took 16 s and 4.4 GB.

### Bugs

All use sample/confusions.csv, unless they say otherwise.

**1. Saying that the scanner may drop a digit turns seconds into minutes, even on a perfect table.**
Add ten lines to the confusions, and make a table of a million true rows:

    cp sample/confusions.csv dropped.csv
    for digit in 0 1 2 3 4 5 6 7 8 9; do echo ",$digit,9" >> dropped.csv; done
    python3 - > table.csv <<'END'
    import datetime
    print("date,share,high,low,close,change")
    for share in range(200):
        for n in range(5000):
            day = datetime.date(1960, 1, 1) + datetime.timedelta(n)
            print(f"{day},S{share},46 1/2,44 7/8,{('45 3/8,-1/4', '45 5/8,+1/4')[n % 2]}")
    END
    tmp/main table.csv --confusions dropped.csv --out results

- Right: a few seconds. A dropped digit is an ordinary slip, README.md allows it, and every row already
  agrees. Without those ten lines, the same prices.csv takes 1.1 s.
- Seen: 64 s. A million true rows of varied prices took 122 s, against 1.4 s. At that rate, the 12 million
  rows that README.md gives half a minute would take about 24 minutes. A lower `--review-cost` (10) made
  no difference. `--max-swaps 1` is fast, but gives up cells with two slips.

**2. A blank change is given as the reason ahead of a dividend's rounding.**

    date,share,high,low,close,change        date,share,amount,rounding
    1962-05-28,A,21,19,20 1/16,0            1962-05-29,A,1/8,
    1962-05-29,A,21,19,20,

- Right: `unchecked: the dividend has no declared rounding`. The reduced close, 19 15/16, is an odd
  sixteenth, and the figures agree only if it's rounded to an eighth. README.md puts a dividend's rounding
  before a blank change, and `unch` in place of the blank does get those words.
- Seen: `unchecked: the change is blank`, and the same for `x` alone. Both days rightly go to review, but
  review.txt never mentions the dividend, so the reader looks for a lost change that isn't there.

**3. A summary that can't be printed goes unreported if any row is in review.**

    tmp/main sample/table.csv --confusions sample/confusions.csv --out results > /dev/full

- Right: exit code 101, as README.md says for results that are saved when the summary can't be printed.
- Seen: exit code 1, and no message. With no row in review, it gives 101 and a message.

### For the owner to decide

README.md or NOTES.md allows each of these. Each was run, and gives a figure that may be wrong with exit
code 0 and no row in review. Should any go to review instead?

1. **An empty price can be filled in from nothing.** With the confusion `,1,3` (a dropped 1), a day with
   high 46, close 45 1/2 and an empty low is `repaired` to a low of 1, even with `--review-cost 1`. A
   share's only row, with all four cells empty, becomes 1, 1, 1 and 0. That follows from the rule that a
   cell's cheapest reading is never too dear, but README.md doesn't warn of it.
2. **A lost change that's scanned as dots or a speck.** After a close of 20 3/8, a true 20 5/8 with the
   change `...` or `'` is repaired to 20 3/8.
3. **A blank change that can't be checked is given as 0.** A close of 20, a missing issue, and then 25
   with a blank change is `ok`, with a change of 0.
4. **A dividend that's unmarked and undeclared, or a lost Saturday in a table with none.** After a close
   of 20, a true 20 3/8, +5/8 has its change repaired to +3/8. So does a dividend that's declared under a
   misspelled name, though that gets a warning.
5. **A wrong amount accounts for a mark.** With a dividend of 1/2 declared as 1/4, after a close of 20, a
   true 20 1/8, `x+5/8` is repaired to +3/8.
6. **A paper that rounded to a quarter.** 20 1/4 less 1/8, with a blank rounding, and then a true 20 3/8,
   `x+1/8` is repaired to +1/4. README.md names this limit, but rule 8 in NOTES.md has no such exception.
7. **A misreading that happens to agree** across an undeclared gap, a split with a blank rounding or a
   blank change. 20 5/8 misread as 20 3/8 is `ok`, and the next day's true 21, +3/8 is repaired to +5/8.
8. **Exactly halfway, with `nearest 1/8`.** After 45 1/8, split 2-for-1, a close of 22 5/8 whose +1/8 was
   lost is `ok`, with a change of 0. This is the open question in NOTES.md.
9. **A high that's misread as higher.** A high of 80 1/2 over a low of 30 is `ok`.

One more does put rows in review, but not the wrong one: with a blotted high two days later, and a `%` in
the close between, 20 5/8 misread as 20 3/8 is `ok`. Without the blot, it's repaired.

## 2027-01-08, at 80d0fea

Two more bugs: a wrong price with no warning, and a slow case. The code hasn't changed since the review
above, so its three bugs are still open.

### What was tried

- The reports, on 99,000 drawn rows with misreadings, dividends and gaps. review.txt marks just the rows in
  review. Putting the 26,000 cells of repairs.csv into the table makes each repaired row `ok`, at the same
  prices. Shuffling each file's rows and columns, and doubling the confusions and gaps, changes no price.
- Files made by hand or by a spreadsheet: spaces after commas, byte-order marks, blank lines and columns,
  misnamed columns, formulas, wide characters, and marks in the wrong place.
- Odd `--out` paths, a limit on file size, a shared folder's modes, and a full or closed standard error.
- A million rows with monthly dividends, a million declared gaps, a million shares, 2,000 confusions, every
  digit confused with every other, or `--max-swaps 4`. Each took 7 s or less.

### Bugs

**1. Spaces after the commas in the confusions give wrong prices, with exit code 0 and no warning.**

    date,share,high,low,close,change        scanned, printed, cost
    1962-05-28,A,25,23,24,0                 3, 5, 1
    1962-05-29,A,25,23,23,+1                +, -, 3

- Right: the second close is repaired to 25, for a cost of 1, as it is without the spaces. Or else the file
  is refused. NOTES.md says that spaces around a cell are ignored, and no page excepts the confusions. The
  other four files can be written this way, and so can this one's header and costs.
- Seen: the row is `repaired`, with a close of 23 and a change of -1, for a cost of 3. Both are wrong.
  Likewise `l, 1, 1` repairs a high of `1l/16` to 1.0625, where `l,1,1` gives 0.6875.
- A cell that's only a space does have a use: the sample's `, ,1` is a dropped space.

**2. With `--max-swaps 4`, each different cell of stray text takes about a third of a second.**

    python3 - > table.csv <<'END'
    print("date,share,high,low,close,change")
    for n in range(1000):
        print(f"1962-05-28,S{n},21,19,20,Continued on Page {n} Column 3 Sales in 100s High Low")
    END
    tmp/main table.csv --confusions sample/confusions.csv --max-swaps 4 --out results

- Right: seconds. The option allows 4, a scanner can run a heading into a cell, and no four of these
  confusions could make a figure of that text. A million true rows take 5 s with `--max-swaps 4`.
- Seen: 346 s for these 1,000 rows. `--max-swaps 3` takes 12 s and the default takes 0.3 s, and every row
  goes to review each time.

### For the owner to decide

Each was run with sample/confusions.csv. The first six give a figure that may be wrong with exit code 0, no
warning and no row in review. Should any be refused, warned of or sent to review?

1. **A repaired high can be absurd.** Between days near 45, a high of 45 1/2 misread as 42 1/2, a slip that
   isn't in the confusions, is `repaired` to 82 1/2. A high of 41 1/2 and a low of 41 in each other's
   columns give a high of 47. README.md warns that `ok` may be wrong, but not that `repaired` may be.
2. **A true figure in another notation is repaired to a different value.** A high of `20 6/16` becomes
   20 5/16, a high of `0 5/8` becomes 8 5/8, and a first day's change of `+0` becomes +8.
3. **A misnamed `share` column in the gaps applies each line to every share.** With `date,reason,stock` and
   `1962-05-29,no trading,B`, share A's lost line for that day is no gap. After a close of 20, its true
   20 3/8, +5/8 is repaired to +3/8, given a next day that confirms the close. With `share`, it goes to review.
4. **A holiday is believed even if the table has lines for it.** With `1962-05-29,no trading` for all, and
   a line for B on that day, A's true change is repaired in the same way.
5. **A misread name makes a new share, with nothing to check it against.** After `Acme Steel` closes at 20,
   a last day of `Acme SteeI`, 20 3/8, +5/8 is `ok`.
6. **A misreading can hide a marked dividend.** After a close of 20 and an undeclared dividend of 1/4, a
   true 20 3/8, `x+5/8` misread as `x+3/8` is `ok`. README.md names this limit for gaps, splits and blanks,
   but not for marks.
7. **A true figure can be repaired to fit a close that's itself in review.** After a close of 20 1/4, a true
   20 1/4 with a blank change is misread as 20 3/4, so both days go to review. But the next day's true
   20 1/2, +1/4 is `repaired` to -1/4.

Two smaller things. Rule 12 in NOTES.md lacks README.md's exception for a second dividend: with 1/4 declared
on a holiday after a close of 20, and another 1/4 undeclared the next day, a true 20 1/8, `x+5/8` is repaired
to +3/8. And repairs.csv is for spreadsheets but has no byte-order mark. By `stet doc csv.Writer.for_people`,
Excel would then garble `⅜` or an accented name. There was no spreadsheet here to try that in.

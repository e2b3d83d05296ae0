# Old Stock Page Repair

`stock-repair` repairs scanned market tables that were printed in eighths and sixteenths. It works
out what each cell may have said, and finds the cheapest readings under which each close lies between
its low and high and equals the previous close plus the change. It leaves ties for a person.

Build it with `stet release -o out/stock-repair`, and try the sample:

    $ out/stock-repair sample/table.csv --confusions sample/confusions.csv \
        --splits sample/splits.csv --dividends sample/dividends.csv --gaps sample/gaps.csv --out results
    14 rows for 2 shares: 10 as transcribed, 3 repaired, 1 for review
    $ grep less results/prices.csv
    9,1962-05-29,Union Zinc,ok,7.5,7.25,7.25,0.125,previous close less 0.2,7½,7¼,7¼,x+⅛
    $ cat results/review.txt
    Acme Steel, 1962-06-05
       line  date        high    low  close   change
         12  1962-06-04  24 1/2  24   24      -1/2    change unchecked: 1962-06-01 is missing
    >    14  1962-06-05  24 3/4  24   24 3/8  +5/8    equally cheap repairs; close may be 24 3/8 or 24 5/8; change may be +3/8 or +5/8

It exits with 0 if every row is settled, 1 if some need review, 2 if an input is refused, and 3 if
the results can't be saved. If they're saved but the summary can't be printed, it exits with 101, or
141 for a closed pipe. With rows in review, though, a lost summary may give just 1, and no message.

Thirty years of 1,600 shares (12 million rows) took about half a minute and 5 GB of memory, even allowing
for any digit to be dropped. Each different text in a cell is worked out once, and that grows steeply if
you both allow for dropped digits and raise `--max-swaps`.

## What it reads

All are CSV in UTF-8, with a header that repeats no name. Other columns are ignored, and rows may be
in any order. Dates are trading days, written as 1962-05-28. A `"` is a CSV quote, never a ditto mark.

| File | Columns | |
|-|-|-|
| the table | `date`, `share`, `high`, `low`, `close`, `change` | Figures look like `45 3/8`, `45⅜` or `-1/16`. A change may begin with the mark `x`. |
| `--confusions` | `scanned`, `printed`, `cost` | The scanner may give `scanned` for `printed`. This goes one way only. Either may be several characters, or none, or a lone space. Spaces around anything else, as in `3, 5, 1`, refuse the run. A cost is a whole number from 1, and is lower for a likelier slip. |
| `--splits`, optional | `date`, `share`, `new`, `old`, optionally `rounding` | From that date, there are `new` shares for every `old`. `rounding` is how the paper adjusted the previous close: `up 1/8`, `down 1/8`, `up 1/16`, `down 1/16`, `nearest 1/8`, `nearest 1/16`, or blank if you don't know. |
| `--dividends`, optional | `date`, `share`, `amount`, optionally `rounding` | `date` is the first day of trading without the dividend. `amount` is like a price (`3/8`, `1`) or a decimal with one to six places (`0.30`, `.3`), above zero and under a billion. `rounding` has a split's choices, so 20 less 0.30, `down 1/8`, is 19 5/8. |
| `--gaps`, optional | `date`, `reason`, optionally `share` | `missing` is a lost issue or line, so the next change isn't checked. `no trading` is a holiday or an idle day, so it is. |

A cell may have up to 2 confusions (`--max-swaps`). A repair is proposed only if it costs less than
setting a day aside for review (`--review-cost`, by default 3 times the dearest confusion, plus 1).
Raise that to get more repairs, and more far-fetched ones. The cheapest way to make a figure of a cell
that isn't one, such as 45 for `4S`, doesn't count toward it.

### Dividends

A dividend or a split counts between two of a share's lines if it's dated after the first, and on or
before the second. They apply in order of date, each rounded by itself, and on one date the dividend
comes first. A previous close that a dividend, once rounded, leaves at zero or less fits nothing.
Misreadings are repaired as on any day. Your prices stay as printed, and `change_from` names the steps:
`previous close less 0.3 and split 2-for-1`.

With a blank `rounding`, a whole number of eighths is subtracted exactly, and repairs go ahead. Any
other amount follows the rule below for a split with no declared rounding, with `unchecked: the dividend
has no declared rounding`. Whole eighths go to review with those words in just one case: the reduced
close is an odd sixteenth, and the figures agree as transcribed only if it's rounded to an eighth.

A dividend that's neither declared nor marked can't be told from a misreading, so its day goes to review
or true figures are repaired to fit it.

### Rounding to the nearest

`nearest 1/8` or `nearest 1/16` says that the paper took the eighth or sixteenth nearest to the exact
figure. So 20 less 0.30 is 19 3/4 or 19 11/16, and with `nearest 1/8`, 50 split 3-for-2 is 33 3/8.
Misreadings are repaired across these as across any declared rounding.

From exactly halfway, the paper may have gone either way, so the change may be from either: 45 1/8,
split 2-for-1, `nearest 1/8`, is 22 1/2 or 22 5/8. If the two lead to different repairs that are equally
cheap, that's left for review.

The limit of this rule is that a misreading or a lost change that happens to fit the other side of
halfway can't be caught there. If you know which way such a close went, declare `up` or `down`.

### A marked change

A change may begin with one `x` or `X`, with or without spaces, and `x` alone is a blank change. The mark
costs nothing, and no confusion makes, alters or removes one.

If no dividend is declared since the line before, the mark is ignored where the figures agree as
transcribed. Otherwise both days go to review, with `unchecked: no dividend is declared`, and nothing is
repaired to fit. review.txt then says what to look up, as in `the figures imply a dividend of 1/4`, unless
that isn't above zero, the change is blank, a figure can't be read or a split lies between.

The limit of this rule is that the implied amount is only as good as the three figures that it comes
from. And any dividend that's declared between the two lines accounts for the mark, so true figures may
be repaired to fit a wrong amount, or a second dividend that you left out. A misreading that happens to
make the figures agree hides a marked dividend.

### An undeclared gap

A weekday between two of a share's lines is a gap. So is a Saturday, if the table has a line for any
share on that day, or on a Saturday at most 364 days before or after it. The same goes for Sundays. A
gap that isn't declared is taken for a holiday if the figures on its two sides agree as transcribed,
and otherwise both days go to review.

A misreading that happens to agree across an undeclared gap makes it look like a holiday, and other
figures may be repaired to fit it. So declare the gaps that you know of.

The limit of the weekend rule is that the table can't show just when the exchange opened at weekends.
With no such line, a lost weekend issue has to be declared, or true figures may be repaired across it.
With one, even a misdated one, each such day for a year on either side is a gap, so a misreading across
it goes to review unless you declare the day `no trading`.

### A split with no declared rounding

If any split between two lines has a blank `rounding`, the previous close, adjusted for splits and
dividends, plus the change has to equal the close exactly, as transcribed. Otherwise both days go to
review, and nothing is repaired to fit the split. The second day's `change_from` is then `unchecked: the
split has no declared rounding`. If an issue between the two lines is missing, or they disagree across an
undeclared gap, that's handled as any other gap is.

The limit of this rule is that it can't tell a rounding from a misreading. A misreading in one of those
three figures goes to review, even one as plain as `l6` for 16. One that happens to make them agree
exactly raises no doubt about the split, and other figures may be repaired to fit it. So declare the
rounding if you know it.

### A blank change

A change that's empty or only spaces means no change if the close equals the previous close, adjusted
for splits and dividends, both as transcribed. Otherwise the scanner may have lost it, so both days go to
review, and nothing is repaired to fit the blank. The second day's `change_from` is then `unchecked: the
change is blank`, unless another reason already leaves it unchecked.

The limit of this rule is that it can't tell a lost change from a misread close. Beside a true blank, a
misread close goes to review, even one as plain as `l6` for 16. A misreading that happens to make the
two closes equal hides a lost change, and other figures may be repaired to fit it. The same goes for a
change that was scanned as a speck or as dots, since that isn't blank. On a share's first day, or after
a missing issue, a blank is given as 0 even if the change was lost.

### A repair that isn't trusted

A row goes to review if its high or low would be repaired to a figure that's further from the close it
would be given than both a fifth of that close and 1. review.txt says `high may be 82 1/2, far from the
close`. A high or low that stays as transcribed never causes this.

A change is *in doubt* if the figures don't agree as transcribed, and the rules above say that an
undeclared gap, a blank rounding, a mark with no declared dividend or a blank change may be why. Then the
next day also goes to review if its change is checked against that day's close, reads as a figure as
transcribed, and would be repaired to another. review.txt says `change may be -1/4, to fit a close in
review`. A repaired close, or a change like `+l/8`, doesn't cause this.

Each rule takes only that row into review, with no prices and nothing in repairs.csv. Neither alters which
repair is cheapest, any `change_from`, or any other row.

The limit of these rules is that a right repair may go to review, as when a price really moved that far in
a day. And a repaired figure may still be wrong: a high or low that's nearer, or a close or a change like
`+l/8` that was made to fit a close in review.

### Other limits

- An empty price can be filled in from nothing. With the confusion `,1,3`, a share's only row, with every
  cell empty, is repaired to 1, 1, 1 and 0.
- A true figure in another notation is taken for a misreading, so `20 6/16` may become 20 5/16, and an
  unchecked `+0` may become +8. So are a high and a low in each other's columns.
- A misread name makes a new share, with nothing to check it against. A dividend or a split that's
  declared under a misspelled name gets a warning, but counts as undeclared.
- If the gaps' `share` column is misnamed, each line applies to every share. And `no trading` is believed
  even if other shares have lines for that day. Either way, true figures may be repaired across a lost line.

## What it writes

`--out` has to be a new folder. It appears whole or not at all.

- **prices.csv** has every row, by share and date: its line in the table, its status (`ok`, `repaired`
  or `review`), exact decimal prices, what its change was checked against, and the transcribed cells.
  A row in review has no prices. It's for programs, so import its transcribed columns as text.
- **repairs.csv** has each repaired cell, with its cost. It's for spreadsheets, so `3/8` is `'3/8`. It
  has no byte-order mark, so import it as UTF-8, or Excel may garble `⅜`.
- **review.txt** has the passages that need a human eye. Correct a copy of the table and run it again.
- **transcription.csv** is the table, byte for byte.

Where several reasons leave a change unchecked, `change_from` gives the first of: first day, missing
issue, undeclared gap, split's rounding, dividend's rounding, undeclared dividend, blank change.

`ok` means consistent, which isn't always right. A high that's misread as higher, a low that's misread
as lower, and an unchecked change contradict nothing, so they can't be caught. One unreadable cell sets
its whole day aside, so a blotted high also takes away the evidence of that day's close and change, and
a misread close two days off can come out `ok`.

## How sure it is

**Proved,** for every table, from the rows and declarations that were read to each row's verdict

- Each close that you're given lies between its low and high.
- Each repaired high or low that you're given is within a fifth of its close, or within 1.
- A change that reads as a figure is never given as another, if it's checked against a day whose own
  change is in doubt.
- If two neighboring days have prices, and no gap parts them, the second close is the first, adjusted
  for each dividend and split between them in order of date, plus the change. A dividend takes off just
  its amount and a split keeps a holding's worth, apart from their declared roundings.
- With `nearest`, an adjusted close is the eighth or sixteenth nearest to the exact figure. If two are
  equally near, either is accepted. The other declared roundings give at most one price.
- Each figure that you're given comes from its own cell, by at most `--max-swaps` of your confusions.
  No such spelling is overlooked, unless it's longer than 48 bytes.
- A day's prices are the ones that every cheapest repair of its share gives it. A repair may set a day
  aside, for the review cost. src/sequences.stet has the exact definition.
- A day goes to review in these cases, and no others: the cheapest repairs differ on it; one of them sets
  it aside, or sets aside a neighbor that it's checked against; its change or the next day's is in doubt;
  or its repair isn't trusted, as above.
- A change is called unchecked in these cases, and no others: it's on a share's first day, it follows a
  declared missing issue, or it's in doubt. The reason given is one that applies. It's also the first in
  the order under "What it writes", except that a blank change is put before the rounding of a dividend
  of whole eighths.
- An implied dividend is the previous close plus the change, less the close. It's left out only in the
  cases under "A marked change".
- A true transcription is never repaired, even with roundings or changes left blank. Only the two days
  beside a change that's in doubt go to review, and the others get their figures as transcribed. This
  assumes that:
  - The page has no misprint, and uses the notation in NOTES.md, which has no `6/16`.
  - Every split is declared, and all that you declare is right.
  - The dividends between each two lines are all declared, or else none is and the change is marked.
  - After a dividend of whole eighths, the paper didn't round in a way that can't be declared, such as to
    a quarter.
  - A lost weekend issue is declared, unless the table has a line on that day of the week within 364 days.
- No row that was read is lost. A row with prices is `ok` just if every figure is as transcribed. The
  cells chosen for repairs.csv are just the changed ones in rows with prices, and the passages
  chosen for review.txt hold just the rows in review.
- Turning sixteenths into a decimal rounds nothing.
- The only thing that the program writes to disk is a new folder, so it can't replace your files. What's
  handed over to be saved there is the table as it was read, and the repair of that table.

These proofs are about runs that finish. That a run doesn't crash or hang is only tested. None of them
relies on a check at run time.

**Only tested**
- Reading the CSV files and the options, gathering each share's rows, the options' defaults, and handing
  the confusions, splits, dividends and gaps that were read to the repair.
- What a text such as `45 3/8`, `0.30` or a blank is worth, the spaces in it, and writing a figure's
  digits. The proofs take that worth as given.
- That a mark adds nothing to a change's worth, and that no confusion makes, alters or removes one.
- Writing out the four files, the summary and the exit code. On drawn tables, the reports are compared
  with the table and with each other.
- That dropped digits and stray text don't make a run slow. test/speed.py times both.
- A crash or a failing disk leaves all of the results or none.
- That the cheapest repair is usually the true one. test/archive.py misreads 30 years of invented
  prices, and checks the output against the truth.

# Old Stock Page Repair

`stock-repair` repairs scanned market tables that were printed in eighths and sixteenths. You give it the
transcribed prices and a list of the characters that your scanner confuses. It finds the cheapest repairs
under which each close lies between its low and high, and equals the previous close plus the change. You
get exact decimal prices, a list of the repairs, and the passages that need a human eye.

## Try it

Build it with `stet release -o out/stock-repair`, and run it on the sample:

    $ out/stock-repair sample/table.csv --confusions sample/confusions.csv \
        --splits sample/splits.csv --dividends sample/dividends.csv --gaps sample/gaps.csv --out results
    14 rows for 2 shares: 10 as transcribed, 3 repaired, 1 for review
    $ cat results/review.txt
    Acme Steel, 1962-06-05
       line  date        high    low  close   change
         12  1962-06-04  24 1/2  24   24      -1/2    change unchecked: 1962-06-01 is missing
    >    14  1962-06-05  24 3/4  24   24 3/8  +5/8    equally cheap repairs; close may be 24 3/8 or 24 5/8; change may be +3/8 or +5/8

On line 14, either the close or the change was misread, and only the printed page can say which.

## What to do with the results

`--out` has to be a new folder. It appears whole or not at all, with four files in it.

- **review.txt** is the place to start. Look up each row that has a `>` on the printed page. Then correct
  a copy of the table, or declare what happened that day, and run the program again.
- **repairs.csv** lists each repaired cell with its cost, for you to look over in a spreadsheet. It writes
  `3/8` as `'3/8`. Import it as UTF-8, or Excel may garble `⅜`.
- **prices.csv** is the finished table, by share and date. Each row has its line number, its status (`ok`,
  `repaired` or `review`), its decimal prices, what its change was checked against (`change_from`), and its
  transcribed cells, which you should import as text. A row in review has no prices.
- **transcription.csv** is your table, byte for byte.

The program exits with 0 if every row is settled, 1 if some need review, 2 if an input is refused, and 3
if the results can't be saved. Read the [limits](#limits) before you rely on the prices.

## Your own files

Each file is CSV in UTF-8, with a header that repeats no name. Other columns are ignored, and rows may be
in any order. Dates are trading days, written as 1962-05-28. A `"` is a CSV quote, never a ditto mark.

| File | Columns | Meaning |
|-|-|-|
| the table | `date`, `share`, `high`, `low`, `close`, `change` | Figures look like `45 3/8`, `45⅜` or `-1/16`. A change may begin with one `x` or `X`, the *mark* for a dividend. |
| `--confusions` | `scanned`, `printed`, `cost` | The scanner may give `scanned` for `printed`, but not the other way round. Either may be several characters, or none, or a lone space. Spaces around anything else, as in `3, 5, 1`, refuse the run. A cost is a whole number from 1, and is lower for a likelier slip. |
| `--splits`, optional | `date`, `share`, `new`, `old`, optionally `rounding` | From that date, there are `new` shares for every `old`. |
| `--dividends`, optional | `date`, `share`, `amount`, optionally `rounding` | `date` is the first day of trading without the dividend. `amount` is a price (`3/8`) or a decimal with one to six places (`0.30`, `.3`), above zero and under a billion. |
| `--gaps`, optional | `date`, `reason`, optionally `share` | `missing` is a lost issue or line, so the next change isn't checked. `no trading` is a holiday or an idle day, so it is. |

A cell may have up to 2 confusions (`--max-swaps`). A repair is proposed only if it costs less than
setting a day aside for review (`--review-cost`, by default 3 times the dearest confusion, plus 1).
Raise that to get more repairs, and more far-fetched ones. The cheapest way to make a figure of a cell
that isn't one, such as 45 for `4S`, doesn't count toward it.

### Splits, dividends and their roundings

A change is measured from the previous close, adjusted for each dividend and split that's dated after that
close, up to the day itself. They apply in order of date, each rounded by itself, and on one date the
dividend comes first. Your prices stay as printed, and `change_from` names the steps, as in `previous close
less 0.3 and split 2-for-1`.

`rounding` says how the paper rounded the adjusted close. It's `up 1/8`, `down 1/8`, `nearest 1/8`, any of
those with `1/16`, or blank if you don't know. So 20 less 0.30 is 19 5/8 with `down 1/8`, and 19 3/4 with
`nearest 1/8`. From exactly halfway, `nearest` accepts either side.

## Why a row goes to review

A row goes to review if its cheapest repairs tie. If no repair is cheap enough, it's set aside as
`unexplained`, and takes the neighbors that it's checked against into review too. There are two more reasons.

### A change in doubt

Sometimes true figures don't add up, because of something that the program wasn't told. A change is *in
doubt* if it doesn't agree with its two closes as transcribed, and one of the things below may be why. Both
days then go to review, and nothing is repaired to fit that change. If the figures do agree, the change is
checked as usual. So declare all the gaps, roundings and dividends that you know of.

| Kind | When it applies | `change_from` is `unchecked:` and then |
|-|-|-|
| An undeclared gap | An undeclared weekday lies between the two lines. A Saturday or a Sunday counts too, if any share has a line on that day of the week within 364 days. | `nothing is declared for 1962-05-30` |
| A split's rounding | A split between the lines has a blank `rounding`. | `the split has no declared rounding` |
| A dividend's rounding | A dividend between the lines has a blank `rounding`. But whole eighths are subtracted exactly, unless that leaves an odd sixteenth and the figures agree only if it's rounded to an eighth. | `the dividend has no declared rounding` |
| An undeclared dividend | The change is marked, and no dividend is declared between the lines. Where it can, review.txt gives the amount that the figures imply. | `no dividend is declared` |
| A blank change | The cell has nothing but spaces or a mark. That reads as no change, but the scanner may have lost one. | `the change is blank` |

A change on a share's first day, or after a declared missing issue, is unchecked too, but is never in doubt.

### A repair that isn't trusted

Two kinds of repair send their own row to review, even if they're the cheapest:

- A high or low would be repaired to a figure that's further from the close than both a fifth of that close
  and 1. review.txt says `high may be 82 1/2, far from the close`.
- A change that already reads as a figure would be repaired to another, and it's checked against a day whose
  own change is in doubt. review.txt says `change may be -1/4, to fit a close in review`.

## Limits

**`ok` means consistent, which isn't always right.**

- A high that's misread as higher, a low that's misread as lower, and an unchecked change contradict
  nothing. On a first day, or after a missing issue, a blank is given as 0 even if the change was lost.
- A misreading that happens to make the figures agree hides any of the five kinds of doubt, and other
  figures may be repaired to fit it. The same goes for a lost change that's scanned as a speck or as dots.
- A misreading or a lost change that fits the other side of halfway can't be caught. If you know which way
  such a close went, declare `up` or `down`.
- One unreadable cell sets its whole day aside. So a blotted high takes away the evidence of that day's
  close and change, and a misread close two days off can come out `ok`.
- Names have to match exactly, so a misread one makes a new share, with nothing to check it against.

**A repair may be wrong.**

- An empty price can be filled in from nothing. With the confusion `,1,3`, a share's only row, with every
  cell empty, is repaired to 1, 1, 1 and 0.
- A true figure in another notation is taken for a misreading, so `20 6/16` may become 20 5/16, and an
  unchecked `+0` may become +8. So are a high and a low in each other's columns.
- A wrong high or low is trusted if it's near the close. So is a close, or a change like `+l/8`, that was
  made to fit a close in review.

**True figures may be repaired, or go to review, if a declaration is wrong or left out.**

- A split that isn't declared, or a dividend that's neither declared nor marked, looks like a misreading.
  One that's declared under a misspelled name gets a warning, but counts as undeclared.
- Any declared dividend accounts for a mark, even if its amount is wrong or you left out a second one.
- A lost weekend issue has to be declared, if no line is on that day of the week within 364 days.
- If the gaps' `share` column is misnamed, each line applies to every share. And `no trading` is believed
  even if other shares have lines for that day.

**Some rows go to review needlessly.**

- Wherever a kind of doubt applies, a misread close or change goes to review, even one as plain as `l6`
  for 16. An implied dividend is only as good as the three figures that it comes from.
- One weekend line, even a misdated one, makes a gap of each such day for a year on either side, unless you
  declare it `no trading`.
- A right repair may not be trusted, as when a price really moved that far in a day.

**A large table takes time and memory.** Thirty years of 1,600 shares (12 million rows) took about half a
minute and 5 GB, even allowing for any digit to be dropped. The work for each different text in a cell
grows steeply if you both allow for dropped digits and raise `--max-swaps`.

**The summary can be lost.** If the results are saved but the summary can't be printed, the exit code is
101, or 141 for a closed pipe. With rows in review, though, it may be just 1, with no message.

## What is proved

These hold for every table, from the rows and declarations that were read to each row's verdict.

- Each close that you're given lies between its low and high.
- Each repaired high or low that you're given is within a fifth of its close, or within 1.
- A change that reads as a figure is never given as another, if it's checked against a day whose own
  change is in doubt.
- If two neighboring days have prices, and no gap parts them, the second close is the first, adjusted
  for each dividend and split between them in order of date, plus the change. A dividend takes off just
  its amount and a split keeps a holding's worth, apart from their declared roundings.
- With `nearest`, an adjusted close is the eighth or sixteenth nearest to the exact figure. If two are
  equally near, either is accepted. The other declared roundings give at most one price.
- Each figure that you're given comes from its own cell, by at most `--max-swaps` of your confusions.
  No such spelling is overlooked, unless it's longer than 48 bytes.
- A day's prices are the ones that every cheapest repair of its share gives it. A repair may set a day
  aside, for the review cost. src/sequences.stet has the exact definition.
- A day goes to review in these cases, and no others: the cheapest repairs differ on it; one of them sets
  it aside, or sets aside a neighbor that it's checked against; its change or the next day's is in doubt;
  or its repair isn't trusted.
- A change is called unchecked just if it's on a share's first day, follows a declared missing issue, or is
  in doubt. The reason given is the first that applies, with the kinds of doubt in the order above, except
  that a blank change is put before the rounding of a dividend of whole eighths.
- An implied dividend is the previous close plus the change, less the close. It's left out only if that
  isn't above zero, the change is blank, a figure can't be read or a split lies between.
- A true transcription is never repaired, even with roundings or changes left blank. Only the two days
  beside a change that's in doubt go to review, and the others get their figures as transcribed. This
  assumes that:
  - The page has no misprint, and uses the notation in NOTES.md, which has no `6/16`.
  - Every split is declared, and all that you declare is right.
  - The dividends between each two lines are all declared, or else none is and the change is marked.
  - After a dividend of whole eighths, the paper didn't round in a way that can't be declared, such as to
    a quarter.
  - A lost weekend issue is declared, unless the table has a line on that day of the week within 364 days.
- No row that was read is lost. A row with prices is `ok` just if every figure is as transcribed. The
  cells chosen for repairs.csv are just the changed ones in rows with prices, and the passages
  chosen for review.txt hold just the rows in review.
- Turning sixteenths into a decimal rounds nothing.
- The only thing that the program writes to disk is a new folder, so it can't replace your files. What's
  handed over to be saved there is the table as it was read, and the repair of that table.

None of these proofs relies on a check at run time. They're about runs that finish.

## What is only tested

- A run doesn't crash or hang, and a crash or a failing disk would leave all of the results or none.
- The CSV files and the options are read rightly, with their defaults. Each share's rows are gathered, and
  the confusions, splits, dividends and gaps are handed to the repair.
- A text such as `45 3/8`, `0.30` or a blank is given its true worth, whatever its spaces, and a figure's
  digits are written rightly. The proofs take that worth as given.
- A mark adds nothing to a change's worth, and no confusion makes, alters or removes one.
- The four files, the summary and the exit code agree with the table and with each other.
- A day between two changes in doubt is described by the first kind in the table above.
- Dropped digits and stray text don't make a run slow. test/speed.py times both.
- The cheapest repair is usually the true one. test/archive.py misreads 30 years of invented prices, and
  checks the output against the truth.

To check all of this, run `stet prove --thorough`, and then `stet test --thorough --scripts`. NOTES.md has
the finer rules, and AGENTS.md says where things are in the code.

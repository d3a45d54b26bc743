# Find Registers Into Objects

`remodel` turns an antiquities register of bagged, divided, mended and renumbered finds into
objects, their physical components and their boxes. It also writes a finding list for the old
numbers, and a list of contradictions.

    stet release -o out/remodel
    out/remodel example/register.csv example/notes.csv --out records

That prints `60 fragments, 8 objects, 9 components, 5 boxes, 1 contradiction`, since the example's
last division is one bead short. Correct the sheets and run it again, and the records are replaced.

It exits with 0 if all is well, 1 if it wrote the records but found contradictions, 2 if a sheet
can't be read, and 3 if the records can't be saved. With 2, it writes nothing, and lists each bad
row as far as the first that isn't valid CSV.

## What it reads
Both sheets are UTF-8 CSV with a row of headings. [example/](example) has one of each.
A quotation mark can't stand for ditto, since CSV takes all that lies between two of them for one
cell. So a sheet is refused if a cell that isn't blank begins with a line break or the separator.

**The register** has the columns `number`, `fragments`, `box` and `description`, and others are
ignored. A number is written like `JE 1202`, `JE 1202a` or `TR 14.6.24.12`, and a range like
`JE 1203-1205`, `JE 1203-05` or `JE 1202a-c`. Each number in a range gets the row's count. A statue
counts as one fragment. A slash never makes a range or a list, so `JE 1201/1202` is one number, just
as `SR 4/11234` is. If it means two finds, write `JE 1201-1202`.
Roman numerals can't make a range, so the register refuses a range of letters that goes past `az`,
or is `i-v`, `i-x` or `v-x`. Enter those parts a row each.

**The notes,** which may be left out, have `date`, `action` and `numbers`, and any of `as`,
`parts`, `from`, `to` and `remark`. A date is `1932-05-17`, `1932-05` or `1932`. Separate numbers
and ranges with `+`, `;` or `,`.

| action | What happened | Other columns |
|-|-|-|
| `divide` | One number was split into lettered parts, which are separate objects until they're joined | `parts`, such as `a=12; b-d=1` |
| `mend` | Pieces were stuck together into one component | `to`, its box, which is needed if they were in different ones |
| `join` | Pieces belong to one object, but remain separate components | |
| `possible join` or `join?` | Pieces may belong together. Nothing is merged | |
| `move` | Pieces went to another box | `to`, and `from` if it's known |
| `renumber` | Finds were given new numbers | `as`, the new numbers, in the same order as the old |

Enter a renumbered find in the register once, under its first number. `TR 1-3` as `JE 10-12` makes
TR 2 into JE 11, and a number that's in lettered parts keeps their letters. The records then use the
new number, and the finding list has them all. Later moves, mends and joins may use any of them, but
a division or another renumbering has to use the latest. A renumbering whose remark has doubt is set
aside.

To cancel a number, keep its note and renumber the find back, as in `JE 9` as `TR 5`. A find may go
back to any number that it has had, if, ignoring letters, no piece bears it now and the note gives
it to just the pieces that it leads to. One part can also go back by itself to a lettered number
that it has itself borne, if the note writes those letters, as in `CG 9` as `TR 5b`. It can't take
plain `TR 5` by itself, nor go back to `TR 5b` once it's been divided again. Nor can a piece take
letters that meant another. The cancelled number stays in the finding list, like any old one.

A `join`, or a `mend` of two or more numbers, whose remark has doubt, such as "possibly?", is kept
as a possible join and reported. Nothing is merged, mended or moved. "May" is doubt unless a year
from 1800 to 2099 follows it, as in "17-May-1932" or "May 5th, 1941".

A move with no `from`, or a mend with a `to`, is made but reported as `uncertain order` if it takes
a piece out of a box where a note of overlapping date put it. The report says how to confirm the
order.

## What it writes
| File | One row for each |
|-|-|
| objects.csv | object, with its count of components and fragments |
| components.csv | physical piece or bag, with its object, its one box and its numbers |
| boxes.csv | box that holds something, with its totals |
| possible_joins.csv | object on each side of a possible join |
| finding_list.csv | number, old or new, and present piece that it leads to, with its component, object and box |
| contradictions.csv | contradiction, with its row and what was done about it |

The folder also gets `.remodel-checksums`, by which the next run knows its own tables. If you've
edited one, or put anything else there, that run replaces nothing and exits with 3. Move what it
names out of the folder, and run it again.

A note that can't be followed is *set aside* whole. [NOTES.md](NOTES.md) says when.

## What can still go wrong
**A run drops the output folder's access list (ACL),** and says nothing. If you shared a private
folder with one reader, that reader loses access, and the folder's whole group can then read where
every find is kept. Put the access list on the folder above it, which a run doesn't replace.

The checks on the sheets have limits, and what gets past them isn't reported:
- **Ditto.** A quotation mark with words after it, as in `" (rim)`, looks like the start of a real
  cell. It still swallows the rows up to the next quotation mark, and their finds or notes are lost.
  Between tabs, two marks side by side make one blank cell, and shift the rest of the row. The word
  `ditto` is just a word, so it names a box, and doesn't repeat the doubt of the remark above.
- **Roman numerals** are always letters. `JE 7 iv` is one part, and the register reads `i-l` or
  `c-d` as a range of letters. The notes read every range that way, so there `i-v` is the 14 letters
  from i to v. List such parts with `+`.
- **May** is a month before any year, so "may 1932 be its lid" makes a firm join, even if 1932 is a
  find. The reverse mistake is reported: "May '32", "May of 1932" and "1932 May 17" are doubt.
- **Doubt** is known only by a question mark or [the listed words](src/remarks.stet). A join
  remarked "does not join", "rejected" or "dubious" is made, and so is a move, whatever its remark.
  A word is missed if it has a look-alike letter other than the Persian yeh or kaf, or if only a
  soft hyphen parts it from another word. Other invisible marks don't hide it.

These slips aren't reported either:
- A count typed as `1,200` can give one fragment in a box called `200`, if the register has other
  columns for the row to spill into.
- A note that's misdated, as 2932 for 1932, comes after all the real ones and overrides their moves.
- `Box 7 + Box 8` is the name of one box.
- `CG 10 + 11` in the `as` column gives `CG 10` and plain `11`, so `CG 11` leads nowhere.
- A word after a number becomes its letters, so `JE 7 cancelled` is the part `JE 7cancelled`.

And in what it writes:
- A spreadsheet may turn a number or a box such as `MAR 12` into a date, even in the finding list.
- `JE 10` counts as lower than `JE 009`, both in the tables' order and in naming an object.
- If standard output is full or closed, a run may exit with 101 after it has saved the records.

## How far it can be trusted
**Proved,** of the *storeroom*, which is the program's picture of the pieces after it has read the
sheets and before it makes the tables:
- Whatever the notes say, the present pieces hold as many fragments as the register did, and the
  parts of each divided number add up to it.
- Each piece is in one component, and each component is in one box and one object.
- An old number leads to each present piece that came from it, once, and to no others. That covers
  the numbers that divisions and renumberings gave, and plain `JE 5` where the register or a
  renumbering lists `JE 5a-c`.
- A number, once given, leads to the same fragments whatever notes follow. That holds with letters
  too, and however often a find goes back to it.
- A renumbering never gives a piece a number that another piece bears.
- Each entry starts as an object of its own, in the register's box. Each note is then taken once, in
  date order, and notes of the same day go in the order of their rows.
- A possible join changes nothing. Nor does a join, or a mend of two or more numbers, whose remark
  has doubt. Other joins and mends are *firm*.
- A note is set aside just when [NOTES.md](NOTES.md) says that it can't be followed, or it's a firm
  mend of pieces in different boxes with no `to`. It then changes nothing, and its row is among the
  contradictions. No other row is reported as set aside.
- Any other note does this to the pieces that its numbers lead to, and changes no other piece's
  number, count, component, object or box:
  - A division gives each part its letters and its count, in the box that the whole was in. The
    parts are separate objects, unless the whole had been joined, when they stay in its object.
  - A firm join makes their objects one, and moves nothing.
  - A firm mend makes their components one, and their objects. The mended piece goes to the note's
    box, or if it gives none, stays in the box that they shared.
  - A move takes them to its box, with whatever is mended to them.
  - A renumbering gives each the new number that's paired with its old one, and a part of the old
    one keeps its letters. It changes no piece's count, register row or box, nor which pieces share
    a component or an object, nor what's been mended, nor which note put a piece in its box.
- No note whose remark has doubt makes two objects one, whatever its action.
- A note whose order is found to be uncertain still puts its pieces in its box, and moves no others.
- So pieces of `JE 5` and `JE 6` are one object only if a chain of firm joins, firm mends and
  renumberings links those numbers or their parts. And if no move or mend names `JE 5`, a number
  that renumberings link to it, or a part of one of those, all of it is still where the register put
  it.

The proofs start from the rows as they were read, so they can't tell if a row was misread or missed.
They take as given which remarks have doubt, and which spellings are the same number or box. They
rule out taking a doubted join or mend for a firm one. The reverse mistake, which would leave pieces
unjoined, is only tested for. They don't rule out a crash, or running out of memory.
[src/rules.stet](src/rules.stet) has the exact rule for each kind of note.

Of the reading, only two refusals are proved. A division can't list a letter twice. A renumbering
can't have lists of different lengths, repeat a number in either, or give a number both with and
without letters.

**Checked on every run,** before anything is saved:
- The finding list has one row for each present piece under each number that it has had, however
  often, with its count, and no other rows.
- Each component is listed once and agrees with the finding list about its box and object, and the
  fragments of the objects and of the boxes add up.
- The output folder holds nothing but what an earlier run wrote, going by its checksums. That's
  checked once the new tables are written. A file that another program saves there between this
  check and the swap, which is a few milliseconds, would still be lost.

It's proved that no records are saved without the first two, and that no save succeeds unless the
third has passed first. The checks themselves are only tested, and so is how late the third comes.

**Only tested:**
- Reading the sheets, with their numbers, ranges, dates, boxes and remarks, and refusing ditto marks
  and Roman numerals. Doubt in a remark is known by a list of words, so the sure way to keep a join
  from merging is `possible join`.
- The reason that's given for setting a note aside, and the other contradictions: numbers entered
  twice, moves from the wrong box, moves and mends of uncertain order, and doubted joins and mends.
- That each possible join, and each doubted join or mend, is listed in possible_joins.csv.
- The exit codes, and the words of each refusal.
- That the tables show the storeroom's objects, components and boxes, and how they're written out.
  Random registers and histories, with repeated numbers and tied dates, are compared in all six
  tables with a model that follows each fragment. It leaves out the contradictions' wording, and why
  a note was set aside.
- That a run never leaves a mix of old and new records, under simulated kills, power cuts and a
  second run at the same time.

200,000 numbers with 300,000 notes take about 3 seconds and 750 MB. Memory grows with the numbers
that the notes' ranges cover, so 100 moves of a 100,000-number range take about 2 GB.
Renumbering 100,000 numbers takes about a second, and so does taking them back.

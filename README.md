# Find Registers Into Objects

In an old antiquities register, one number may mean a statue, forty sherds, or a bag that was later
divided into lettered parts. Notes then say that some of them were mended, joined, moved or
renumbered. `remodel` reads the register and its notes, follows the notes in date order, and writes
the records that a collections system expects. It also writes a finding list, which leads from every
old number to where its pieces are now, and a list of the contradictions that it met.

The records use four words, from the smallest thing to the largest:
- A **fragment** is what the register counts. A whole statue counts as one.
- A **piece** is the fragments that bear one number today, such as a statue, a bag or a lettered
  part.
- A **component** is stored and moved as one. It's a piece, or several that were mended together.
- An **object** is one or more components that belong together, though they may be stored apart.

## An example
The folder [example/](example) has two sheets. This is the register, `example/register.csv`:

    number,fragments,box,description
    JE 1201,1,Bay 1,"Seated statue, headless"
    JE 1202,40,Box 7,Bag of pottery fragments
    JE 1203-05,1,Box 9,Shabti
    JE 1206,3,Box 9,Rim of a painted jar
    JE 1207,12,Box 7,Bag of faience beads
    TR 14.6.24.12,1,Box 30,Granite head

These are the notes, `example/notes.csv`, which may come in any order:

    date,action,numbers,parts,from,to,remark
    1951-11-20,move,JE 1206,,Box 12,Box 15,
    1931-02-09,divide,JE 1202,a=12; b=27; c=1,,,sorted by fabric
    1932-05,mend,JE 1202a + JE 1206,,,Box 12,
    1948,join,JE 1201 + TR 14.6.24.12,,,,the break matches
    1960-01-14,possible join,JE 1202c + JE 1206,,,,same paint
    1972-03-02,divide,JE 1207,a=6; b=5,,,

Build the program and run it, from the top of this project:

    stet release -o out/remodel
    out/remodel example/register.csv example/notes.csv --out records

It prints a summary, and writes six tables in the folder `records`:

    60 fragments, 8 objects, 9 components, 5 boxes, 1 contradiction

The finding list, `records/finding_list.csv`, begins like this:

    old_number,register_row,fragments,present_number,component,object,box
    JE 1201,2,1,JE 1201,JE 1201,JE 1201,Bay 1
    JE 1202,3,12,JE 1202a,JE 1202a,JE 1202a,Box 15
    JE 1202,3,27,JE 1202b,JE 1202b,JE 1202b,Box 7
    JE 1202,3,1,JE 1202c,JE 1202c,JE 1202c,Box 7

So the bag JE 1202 is now three pieces. Two are still in Box 7, but JE 1202a was mended to JE 1206,
and went with it to Box 15.

The last division is one bead short, so it was *set aside*, which means that it changed nothing.
`records/contradictions.csv` says so:

    sheet,row,date,kind,outcome,detail
    notes,7,1972-03-02,counts differ,set aside,"JE 1207 has 12 fragments, but its parts add up to 11."

Correct the sheet and run the command again, and the records are replaced.

## Writing the sheets
Both sheets are UTF-8 CSV files with a row of headings. This section has what most sheets need, and
[NOTES.md](NOTES.md) has the finer rules.

### The register
The register has the columns `number`, `fragments`, `box` and `description`, and any others are
ignored. A number is written like `JE 1202`, `JE 1202a` or `TR 14.6.24.12`, and a range like
`JE 1203-1205`, `JE 1203-05` or `JE 1202a-c`. Each number in a range gets the row's count.

### The notes
The notes may be left out. They have the columns `date`, `action` and `numbers`, and any of `as`,
`parts`, `from`, `to` and `remark`. A date is written `1932-05-17`, `1932-05` or `1932`. Separate
numbers and ranges with `+`, `;` or `,`.

| action | What happened | Other columns |
|-|-|-|
| `divide` | One number was split into lettered parts. | `parts` lists them, as in `a=12; b-d=1`. |
| `mend` | Pieces were stuck together into one component. | `to` is its box, which is needed if they were in different ones. |
| `join` | Pieces belong to one object, but remain separate components. | |
| `possible join` or `join?` | Pieces may belong together, so nothing is merged. | |
| `move` | Pieces went to another box. | `to` is that box, and `from` is the last one, if it's known. |
| `renumber` | Finds were given new numbers. | `as` lists them, in the same order as the old ones. |

**Dividing.** The parts of a number are separate objects until a join or a mend says otherwise, so
two jars don't become one by taking sherds from the same bag. But if the number had already been
joined, its parts stay in its object.

**Moving.** A move is made but reported if its `from` isn't the recorded box. A move with no `from`,
or a mend with a `to`, is made but reported as `uncertain order` if it takes a piece out of a box
where a note of overlapping date put it. The report says how to confirm the order.

**Renumbering.** Enter a renumbered find in the register once, under its first number. `TR 1-3` as
`JE 10-12` makes TR 2 into JE 11, and a number that's in lettered parts keeps their letters. The
records then use the new number, with the same description, and the finding list has every number.
Later moves, mends and joins may use any of them, but a division or another renumbering has to use
the latest. To cancel a number, keep its note and renumber the find back, as in `JE 9` as `TR 5`.
The cancelled number stays in the finding list, like any old one.

**Doubt.** A remark has doubt if it has a question mark, or one of
[the listed words](src/remarks.stet) in English, French or Arabic, such as "possibly". A `join` with
such a remark is kept as a possible join and reported, and so is a `mend` of two or more numbers. A
renumbering with such a remark is set aside. A remark with no such sign, such as "to be checked",
isn't reported.

### Shorthand that isn't understood
- A quotation mark can't stand for ditto, since CSV takes all that lies between two of them for one
  cell. So a sheet is refused if a cell that isn't blank begins with a line break or the separator.
- Roman numerals can't make a range. So the register refuses a range of letters if either end is
  past `az`, or if it's `i-v`, `i-x` or `v-x`, however it's typed. Enter those parts a row each.
- A slash never makes a range or a list, so `JE 1201/1202` is one number, just as `SR 4/11234` is.
  If it means two finds, write `JE 1201-1202`.

## What it writes
The records are plain CSV tables, and aren't made for any one collections system.

| File | It has one row for each |
|-|-|
| objects.csv | object, with its count of components and fragments |
| components.csv | component, with its object, its one box and its numbers |
| boxes.csv | box that holds something, with its totals |
| possible_joins.csv | object on each side of a possible join |
| finding_list.csv | number, old or new, and present piece that it leads to, with its component, object and box |
| contradictions.csv | contradiction, with its row and what was done about it |

The folder also gets `.remodel-checksums`, by which the next run knows its own tables. If you've
edited one, or put anything else there, that run replaces nothing. Move what it names out of the
folder, and run it again.

| Exit code | Meaning |
|-|-|
| 0 | The records were written, and there are no contradictions. |
| 1 | The records were written, but there are contradictions. |
| 2 | A sheet can't be read, so nothing was written. Each bad row is listed, as far as the first that isn't valid CSV. |
| 3 | The records can't be saved. |

## What can still go wrong
**A run drops the output folder's access list (ACL),** and says nothing. If you shared a private
folder with one reader, that reader loses access, and the folder's whole group can then read where
every find is kept. Put the access list on the folder above it, which a run doesn't replace.

The checks on the sheets have limits, and what gets past them isn't reported:
- **Ditto.** A quotation mark with words after it, as in `" (rim)`, looks like the start of a real
  cell. It still swallows the rows up to the next quotation mark, and their finds or notes are lost.
  Between tabs, two marks side by side make one blank cell, and shift the rest of the row. The word
  `ditto` is just a word, so it names a box, and doesn't repeat the doubt of the remark above.
- **Roman numerals** are always letters. `JE 7 iv` is one part, and the register reads `i-l` or
  `c-d` as a range of letters. The notes read every range that way, so there `i-v` is the 14 letters
  from i to v. List such parts with `+`.
- **May** is a month before any year, so "may 1932 be its lid" makes a firm join, even if 1932 is a
  find. The reverse mistake is reported: "May '32", "May of 1932" and "1932 May 17" are doubt.
- **Doubt** is known only by a question mark or [the listed words](src/remarks.stet). A join
  remarked "does not join", "rejected" or "dubious" is made, and so is a move, whatever its remark.
  A word is missed if it has a look-alike letter other than the Persian yeh or kaf, or if only a
  soft hyphen parts it from another word. Other invisible marks don't hide it.

These slips aren't reported either:
- A count typed as `1,200` can give one fragment in a box called `200`, if the register has other
  columns for the row to spill into.
- A note that's misdated, as 2932 for 1932, comes after all the real ones and overrides their moves.
- `Box 7 + Box 8` is the name of one box.
- `CG 10 + 11` in the `as` column gives `CG 10` and plain `11`, so `CG 11` leads nowhere.
- A word after a number becomes its letters, so `JE 7 cancelled` is the part `JE 7cancelled`.

And in what it writes:
- A spreadsheet may turn a number or a box such as `MAR 12` into a date, even in the finding list.
- `JE 10` counts as lower than `JE 009`, both in the tables' order and in naming an object.
- If standard output is full or closed, a run may exit with 101 after it has saved the records.

## What is proved, and what is only tested
What's proved holds for every possible input. What's only tested has been tried on many, but could
still be wrong for another. In short, what each note does to the pieces is proved, while reading the
sheets and writing the tables are only tested.

### Proved
The proofs are about the program's picture of the storeroom, after it has read the sheets and before
it makes the tables.
- Whatever the notes say, the present pieces hold as many fragments as the register did, and the
  parts of each divided number add up to it.
- Each piece is in one component, and each component is in one box and one object.
- An old number leads to each present piece that came from it, once, and to no others. That covers
  the numbers that divisions and renumberings gave, and plain `JE 5` where the register or a
  renumbering lists `JE 5a-c`.
- A number, once given, leads to the same fragments whatever notes follow. That holds with letters
  too, and however often a find goes back to it.
- A renumbering never gives a piece a number that another piece bears.
- Each entry starts as an object of its own, in the register's box. Each note is then taken once, in
  date order, and notes of the same day go in the order of their rows.
- A possible join changes nothing. Nor does a join, or a mend of two or more numbers, whose remark
  has doubt. Other joins and mends are *firm*.
- A note is set aside just when [NOTES.md](NOTES.md) says that it can't be followed, or it's a firm
  mend of pieces in different boxes with no `to`. It then changes nothing, and its row is among the
  contradictions. No other row is reported as set aside.
- Any other note does this to the pieces that its numbers lead to, and changes no other piece's
  number, count, component, object or box:
  - A division gives each part its letters and its count, in the box that the whole was in. The
    parts are separate objects, unless the whole had been joined, when they stay in its object.
  - A firm join makes their objects one, and moves nothing.
  - A firm mend makes their components one, and their objects. The mended component goes to the
    note's box, or if it gives none, stays in the box that they shared.
  - A move takes them to its box, with whatever is mended to them.
  - A renumbering gives each the new number that's paired with its old one, and a part of the old
    one keeps its letters. It changes no piece's count, register row or box, nor which pieces share
    a component or an object, nor what's been mended, nor which note put a piece in its box.
- No note whose remark has doubt makes two objects one, whatever its action.
- A note whose order is found to be uncertain still puts its pieces in its box, and moves no others.
- So pieces of `JE 5` and `JE 6` are one object only if a chain of firm joins, firm mends and
  renumberings links those numbers or their parts. And if no move or mend names `JE 5`, a number
  that renumberings link to it, or a part of one of those, all of it is still where the register put
  it.

The proofs start from the rows as they were read, so they can't tell if a row was misread or missed.
They take as given which remarks have doubt, and which spellings are the same number or box. They
rule out taking a doubted join or mend for a firm one. The reverse mistake, which would leave pieces
unjoined, is only tested for. They don't rule out a crash, or running out of memory.
[src/rules.stet](src/rules.stet) has the exact rule for each kind of note.

Of the reading, only two refusals are proved. A division can't list a letter twice. A renumbering
can't have lists of different lengths, repeat a number in either, or give a number both with and
without letters.

### Checked on every run
Before it saves anything, the program checks these three things:
- The finding list has one row for each present piece under each number that it has had, however
  often, with its count, and no other rows.
- Each component is listed once and agrees with the finding list about its box and object, and the
  fragments of the objects and of the boxes add up.
- The output folder holds nothing but what an earlier run wrote, going by its checksums. That's
  checked once the new tables are written. A file that another program saves there between this
  check and the swap, which is a few milliseconds, would still be lost.

It's proved that no records are saved without the first two, and that no save succeeds unless the
third has passed first. The checks themselves are only tested, and so is how late the third comes.

### Only tested
- Reading the sheets is only tested, with their numbers, ranges, dates, boxes and remarks, and so is
  refusing ditto marks and Roman numerals. Doubt in a remark is known by a list of words, so the
  sure way to keep a join from merging is `possible join`.
- Tests alone check the reason that's given for setting a note aside, and the other contradictions.
  Those are numbers entered twice, moves from the wrong box, moves and mends of uncertain order, and
  doubted joins and mends.
- They also check the exit codes, the words of each refusal, and that possible_joins.csv lists each
  possible join and each doubted join or mend.
- Making the tables from the storeroom, and writing them out, is only tested. Random registers and
  histories, with repeated numbers and tied dates, are compared in all six tables with a model that
  follows each fragment. It leaves out the contradictions' wording, and why a note was set aside.
- Simulated kills, power cuts and a second run at the same time test that a run never leaves a mix
  of old and new records.

## Time and memory
200,000 numbers with 300,000 notes take about 3 seconds and 750 MB. Memory grows with the numbers
that the notes' ranges cover, so 100 moves of a 100,000-number range take about 2 GB.
Renumbering 100,000 numbers takes about a second, and so does taking them back.

## Reading the code
[src/main.stet](src/main.stet) reads the sheets, [src/history.stet](src/history.stet) applies each
note to the [storeroom](src/storeroom.stet), and [src/records.stet](src/records.stet) makes the
tables. What this page calls a piece is a *lot* in the code. A lot is kept after it's been divided,
so the pieces are the lots that are *present*.

The spec functions, [src/model.tests](src/model.tests) and [src/audit.stet](src/audit.stet) look
like copies of the code, but they're checks on it, so keep them independent of it. To check a
change, run `stet prove --thorough` and then `stet test --thorough --scripts`.

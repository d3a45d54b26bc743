# Find Registers Into Objects

`remodel` turns an antiquities register of bagged, divided and mended finds into objects, their
physical components and their boxes. It also writes a finding list for the old numbers, and a list
of contradictions.

    stet release -o out/remodel
    out/remodel example/register.csv example/notes.csv --out records

That prints `60 fragments, 8 objects, 9 components, 5 boxes, 1 contradiction`, since the example's
last division is one bead short. Correct the sheets and run it again, and the records are replaced.

It exits with 0 if all is well, 1 if it wrote the records but found contradictions, 2 if a sheet
can't be read, and 3 if the records can't be saved. With 2, it lists each bad row and writes nothing.

## What it reads
Both sheets are UTF-8 CSV with a row of headings. [example/](example) has one of each.

**The register** has the columns `number`, `fragments`, `box` and `description`, and others are
ignored. A number is written like `JE 1202`, `JE 1202a` or `TR 14.6.24.12`, and a range like
`JE 1203-1205`, `JE 1203-05` or `JE 1202a-c`. Each number in a range gets the row's count. A statue
counts as one fragment.

**The notes,** which may be left out, have `date`, `action` and `numbers`, and any of `parts`,
`from`, `to` and `remark`. A date is `1932-05-17`, `1932-05` or `1932`. Separate numbers and ranges
with `+`, `;` or `,`.

| action | What happened | Other columns |
|-|-|-|
| `divide` | One number was split into lettered parts, which are separate objects until they're joined | `parts`, such as `a=12; b-d=1` |
| `mend` | Pieces were stuck together into one component | `to`, its box, which is needed if they were in different ones |
| `join` | Pieces belong to one object, but remain separate components | |
| `possible join` or `join?` | Pieces may belong together. Nothing is merged | |
| `move` | Pieces went to another box | `to`, and `from` if it's known |

## What it writes
| File | One row for each |
|-|-|
| objects.csv | object, with its count of components and fragments |
| components.csv | physical piece or bag, with its object, its one box and its numbers |
| boxes.csv | box that holds something, with its totals |
| possible_joins.csv | object on each side of a possible join |
| finding_list.csv | old number and present part of it, with its component, object and box |
| contradictions.csv | contradiction, with its row and what was done about it |

The folder also gets `.remodel-checksums`, by which the next run knows its own tables. If you've
edited one, or put anything else there, that run replaces nothing and exits with 3.

A note that can't be followed is *set aside* whole. [NOTES.md](NOTES.md) says when.

## How far it can be trusted
**Proved,** of the storeroom that's built from the sheets once they've been read:
- Whatever the notes say, the present pieces hold as many fragments as the register did, and the
  parts of each divided number add up to it.
- Each piece is in one component, and each component is in one box and one object.
- A possible join changes nothing. No division or move merges or splits the objects of the numbers
  that were there before it, and no division or join moves anything.
- A move takes the pieces that were found for it to its box, with whatever is mended to them, and
  moves nothing else.
- Each number that the register or a division gave leads to every present piece that came from it.
- Sorting the notes by date loses none, and a note that's set aside changes nothing.

**Checked on every run,** before anything is saved: the finding list has one row for each present
piece under each number that it has had, with its count, and no other rows. Each component is listed
once and agrees with the finding list about its box and object, and the fragments of the objects and
of the boxes add up.

**Only tested:** reading the sheets, numbers and ranges; which notes are set aside or reported;
that a join or a mend merges just what it names, and where a mended piece goes; that a number leads
to no other number's pieces; that a plain number leads to lettered parts that the register lists;
and the rest of the tables. Random histories are compared with a model that follows each fragment.
Saving is tested under simulated kills, power cuts and a second run at the same time. The folder is
checked for other people's files once the new tables are written, so one that another program saves
there between that check and the swap would still be lost.

200,000 numbers with 300,000 notes take about 3 seconds and 700 MB.

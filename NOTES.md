# Notes

## Rules that must always hold
1. No fragment is lost or invented. The count in the register survives every division and mend.
2. Every physical piece is in exactly one box and one object, though an object's pieces may be in
   different boxes.
3. A join that's only possible never makes two objects one. A join or a mend between numbers whose
   remark has doubt changes no piece's component, object or box.
4. A number, once given, leads to the same fragments whatever notes follow. The finding list has all
   its present pieces and no others, each just once, however often it has borne the number.
5. Notes take effect in date order. One that can't be followed changes nothing, and is reported.
6. A run never leaves a mix of old and new records, and never removes a file that it didn't write.
   The one accepted gap is a file that another program saves in the output folder in the few
   milliseconds between the last check and the swap.
7. A report of uncertain order never changes where anything is recorded.
8. A renumbering changes no piece's count or box, nor which pieces share a component or an object,
   and never leaves two pieces with the same number.

## Other rules
These are the rules that neither SPEC.md nor README.md gives.

### Numbers and boxes
- Case, extra spaces and the script of the digits don't matter in a number or a box. Leading zeros
  and dots do, so `JE 045`, `JE 45` and `J.E. 45` are three numbers. A space that splits a word or a
  run of digits isn't an extra one, so `Box 1 2` isn't `Box 12`. The records write a number in one
  way, so `j.e.45` is `J.E. 45` and `SR 4 / 12` is `SR 4/12`.
- Latin letters at the end of a number are always a part's, even `bis` or the `ff` of `JE 100ff`.
  After z come aa and ab.
- One hyphen after the first digit makes a range, so `14-30` is always a range. `KV-62` and
  `14-3-22` are single numbers, and a range of the latter is written `14-3-22 to 25`.
  `14-3-22-25` is one number, and `14-30 to 35` is refused.
- A range has to rise, and spans at most 100,000 numbers, so that a slip can't fill memory. Its ends
  have to agree about leading zeros, so `JE 009-11` is read and `JE 9-011` is refused.
- What may be two numbers is refused, such as `JE 1 JE 2`, `JE 1 et 2`, `JE 1..5` or `JE1/JE2`. So
  between a number's digits there may be Latin letters, or single dots, slashes or hyphens with any
  letters, and spaces only beside a dot or a slash. Write `Tomb 5 no. 12` as `Tomb 5/12`.
- In a list, each number has its own series. `JE 5 + 6` names `JE 5` and `6`.

### The sheets
- A cell that holds only spaces and invisible marks is blank.
- The check for ditto marks covers every cell that isn't blank, even a heading or one in a column
  that's ignored. It passes over spaces and invisible marks at the start of the cell.
- A column that's read may have its heading only once. The register's other columns may repeat. The
  notes may have no others, since one such as `certainty` could change their meaning.
- A register row needs a box and a count. Write something like `unlocated` if no box is known. A bag
  that was never counted is refused, since a guess would be conserved as if it were a fact.
- A number that's entered twice, or both whole and as lettered parts, is reported. All its entries
  are kept and it leads to all of them, but a note that names it is set aside.

### Divisions, mends, joins and moves
- In putting notes in order, a month or a year counts as its first day.
- A note that names a number which doesn't exist on its date is set aside. If the number is given
  later, the note is `too early`. The report blames a division only if divisions made all the
  numbers that came too early.
- A division needs at least two parts, with new letters, that add up to the whole. Parts of `JE 5b`
  take further letters of `JE 5`, such as `JE 5d` and `JE 5e`. What's been mended, or already
  divided, can't be divided. Nothing undoes a mend or a join.
- A mend takes all the fragments of each number. To mend part of a bag, divide it first.
- A note may name a divided number only while its parts are together: in one box for a move, one
  object for a join, or one component for a mend. A possible join may always name it, and so may a
  doubted join or mend.
- A division whose date overlaps an earlier join isn't reported. The join names the undivided
  number, so it came first.
- An `uncertain order` is reported once for each number that the note takes out of the box. The
  earlier note counts even if the piece has since been divided or mended, or another note has named
  the same box. Of the notes that named the box, for any of the number's parts, the report gives the
  row of the one whose date can be latest. A note that names the box again and ties with it takes
  its place. A move with a `from` confirms the order, also for a mend that comes after it.

### Doubt
- A word of doubt counts even in "no doubt", and whatever invisible marks stand in it or beside it.
  A mark may be all that parts two words, but a soft hyphen never parts two words, since it marks
  where one may be broken. The Persian yeh and kaf, U+06CC and U+06A9, count as the Arabic letters.
- May is doubt unless a year follows it, with or without a day between. A year is exactly four
  digits, from 1800 to 2099. A day is 1 to 31 in one or two digits, perhaps with st, nd, rd or th
  straight after them. Digits may be in any script. Only spaces, line breaks, commas, dots, hyphens
  and slashes may stand between these, and nothing has to. The Arabic comma is a comma, a dash isn't
  a hyphen here, and invisible marks are ignored.
- A `doubted mend` moves nothing even if it has a `to`, and needs none. A mend of one number is made
  whatever its remark, as is a division or a move.

### Renumbering
- A `renumber` needs `as`, which no other action uses, and can't have `parts`, `from` or `to`.
- A number that's in lettered parts is renumbered part by part, wherever they're stored, and the new
  number leads to them all. A part that had been divided again gets no new number, so if `JE 5b` is
  in parts, `JE 5` as `CG 9` makes no `CG 9b`. A later division letters only the new number.
- One part may be renumbered by itself. It takes the new number as it's written, so `JE 5a` as
  `CG 9` makes plain `CG 9`.
- New numbers may have letters. `TR 1 + TR 2` as `JE 9a-b` joins nothing, but `JE 9` leads to both,
  and counts as being in lettered parts.
- A new number that, ignoring letters, is in the register or was given by an earlier note can be had
  only by going back to it, in one of two ways.
  - **A whole find goes back** if, ignoring letters, no piece bears the number just before the
    note's turn, and it leads to all the pieces that the note gives it to, and to no others. So one
    part of a bag can't take the bag's old number.
  - **A piece goes back alone** to a lettered number that it has itself borne and doesn't bear now,
    whatever the other parts bear. The note has to write those letters, as in `CG 9` as `TR 5b`.
    What the whole that it was divided from bore doesn't count, and a number that's since been
    divided isn't a piece.

  Either way, each piece takes letters that the number has never had, or that were given to that
  very piece, whether they're written or it keeps them. So after `TR 1-2` has been `JE 9a-b`,
  `TR 2 + TR 1` can't become `JE 9a-b`. Going back is otherwise like any renumbering, and the find
  may later go back to the cancelled number too.
- If any pair can't be followed, the whole note is set aside, with one report about such a pair.
  Besides an unknown number, the reasons are these. Where several apply, any one is given.
  - `number in use`: the new number has been given, and the find can't go back to it. If, ignoring
    letters, it already leads to a piece that the note gives it to, the report says that the find
    can't go back to it. Otherwise, if it's in the register, the report warns that the find may be
    counted twice, and gives the first row with that very number, or else with any letters.
  - `already renumbered`: the old number leads to a piece that has been renumbered since that number
    was last given. The report gives the number that the piece bore when the note's turn came. A
    division that names such a number is set aside likewise. Going back gives the plain number
    again, but only the letters that the pieces then take. So `JE 9a` is still an old number if its
    piece came back as `JE 9c`, or if it was in parts when they came back. Plain `JE 9` is an old
    number just while one of its pieces bears another, ignoring letters.
  - `already divided`: the old number is in parts, and the new one has letters.
  - `named twice`: two of the old numbers lead to the same piece.
  - `ambiguous number`: the old number, or one of its parts, was entered twice.
  - `doubted renumbering`: the remark has doubt.

### The records
- An object or a component is named after its lowest present number, with its register row added if
  that number was entered twice. Fewer digits count as lower. Its description lists those of the
  entries that it came from.
- The finding list and the contradictions are meant for a spreadsheet. They start with a byte-order
  mark, and a `'` guards a formula, or a number such as `14-3-22` that would become a date.
- The output folder is replaced whole, so the folder above it has to exist, and it can't be a link,
  be given as `.` or hold an input. A file that's someone else's, even a table with no checksum, is
  refused first. Otherwise the refusal names each table that's been edited. The folder keeps its
  mode, which is the way to keep the tables private, since they get a new file's usual permissions
  on each run.

import time
import ./fixtures { entries_of, example_notes, example_register, notes_of }
import ./history

type Slip = lost_finding | lost_component | wrong_count | wrong_box | wrong_object | repeated_box

test "the example passes, and doesn't after any slip" {
  (entries, all_notes) = (register.parse(example_register), notes.parse(example_notes))
  var all = records.build(entries, history.replay(entries, all_notes))
  expect passes(entries, numberings_in(all_notes), all)

  match each(Slip.all) {
    :lost_finding => _ = all.finding_list.remove(1)
    :lost_component => _ = all.components.pop()
    :wrong_count => all.objects[0].fragments += 1
    :wrong_box => all.finding_list[1].box = "Bay 1"
    :wrong_object => all.components[1].object = "JE 1201"
    :repeated_box => all.boxes.push(all.boxes[0])
  }

  expect not passes(entries, numberings_in(all_notes), all)
}

// JE 5b is made by one division and split by a second, and plain JE 6 isn't in the register.
fn twice_divided() -> (List<Entry>, List<Note>, Records) {
  entries = entries_of(["JE 5,3,A", "JE 6a-c,1,B"])
  all_notes =
    notes_of(["1930,divide,JE 5,,a=1;b=2", "1931,divide,JE 5b,,c-d=1", "1932,divide,JE 5b,,e-f=1"])
  all = records.build(entries, history.replay(entries, all_notes))
  expect passes(entries, numberings_in(all_notes), all) and all.finding_list.size == 14
  (entries, all_notes, all)
}

// The same, with JE 5 renumbered in its parts, and then one of those parts and JE 6a by themselves.
fn renumbered() -> (List<Entry>, List<Note>, Records) {
  (entries, divisions, _) = twice_divided()
  renumberings = notes_of(["1933,renumber,JE 5,CG 1", "1934,renumber,CG 1c + JE 6a,CG 2 + CG 3a"])
  all_notes = divisions + renumberings.map(note => Note { ..note, row: note.row + divisions.size })
  all = records.build(entries, history.replay(entries, all_notes))
  expect passes(entries, numberings_in(all_notes), all) and all.finding_list.size == 23
  (entries, all_notes, all)
}

// The same as the first, with JE 5 and JE 6 there and back, and a part of JE 5 away again.
fn gone_back() -> (List<Entry>, List<Note>, Records) {
  (entries, divisions, _) = twice_divided()
  renumberings = notes_of([
    "1935,renumber,JE 5c,CG 2",
    "1933,renumber,JE 5-6,CG 1 + CG 3",
    "1934,renumber,CG 1 + CG 3a-c,JE 5 + JE 6a-b + JE 6d",
  ])
  all_notes = divisions + renumberings.map(note => Note { ..note, row: note.row + divisions.size })
  all = records.build(entries, history.replay(entries, all_notes))
  expect passes(entries, numberings_in(all_notes), all) and all.finding_list.size == 28
  (entries, all_notes, all)
}

test "a finding list that has lost any number doesn't pass" {
  (entries, all_notes, all) = twice_divided()
  lost = each("JE 5", "JE 5a", "JE 5b", "JE 5c", "JE 6", "JE 6a")
  finding_list = all.finding_list.filter(it => it.old_number != lost)
  expect not passes(entries, numberings_in(all_notes), Records { ..all, finding_list })
}

type RowSlip = lost | repeated | other_number | extra_number | other_count | other_row | other_piece

test "a slip in any one row of the finding list doesn't pass" {
  (entries, all_notes, all) = match each(0..3) {
    0 => twice_divided()
    1 => renumbered()
    else => gone_back()
  }

  var rows = copy all.finding_list
  at = each(0..rows.size)
  row = copy rows[at]
  stranger = if row.present_number is "JE 5a" | "CG 1a" { "JE 6" } else { "JE 5a" }
  match each(RowSlip.all) {
    :lost => _ = rows.remove(at)
    :repeated => rows.push(row)
    :other_number => rows[at].old_number = stranger
    :extra_number => rows.push(records.Finding { ..row, old_number: stranger })
    :other_count => rows[at].fragments += 1
    :other_row => rows[at].register_row += 1
    :other_piece => {
      other = all.components.first_where(it => it.component != row.component) else panic("no other")
      rows[at] = records.Finding {
        ..row,
        component: other.component,
        object: other.object,
        box: other.box,
      }
    }
  }

  expect not passes(entries, numberings_in(all_notes), Records { ..all, finding_list: rows })
}

test "a division that was neither made nor reported doesn't pass" {
  (entries, all_notes, all) = twice_divided()
  lost = notes_of(["1929,divide,{each("JE 5", "JE 6a", "JE 7")},,x=1;y=2"])
  expect not passes(entries, numberings_in(lost + all_notes), all)
}

test "a renumbering that was neither made nor reported doesn't pass" {
  (entries, all_notes, all) = renumbered()
  pair = each("JE 6b,CG 7", "JE 6,CG 7", "JE 5,CG 7", "JE 5b,CG 7", "JE 7,CG 7", "CG 2,CG 1c")
  lost = notes_of(["1935,renumber,{pair}"])
  expect not passes(entries, numberings_in(lost + all_notes), all)
}

test "a change that was made before its number was given doesn't pass" {
  (entries, all_notes, all) = renumbered()
  var misdated = copy all_notes
  misdated[each(1, 4)].date.first = time.Date.parse("1900-01-01") else panic("no date")
  expect not passes(entries, numberings_in(misdated), all)
}

test "a going back that was neither made nor reported doesn't pass" {
  (entries, all_notes, all) = gone_back()
  pair = each("JE 6,CG 3", "CG 2,JE 5c", "CG 3,JE 6", "JE 6a,CG 3a")
  lost = notes_of(["1936,renumber,{pair}"])
  expect not passes(entries, numberings_in(lost + all_notes), all)
}

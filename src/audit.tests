import ./history
import ./notes

const register_text: Str = embed "../example/register.csv"
const notes_text: Str = embed "../example/notes.csv"

type Slip = lost_finding | lost_component | wrong_count | wrong_box | wrong_object | repeated_box

test "the example passes, and doesn't after any slip" {
  entries = register.parse(register_text)
  var all = records.build(entries, history.replay(entries, notes.parse(notes_text)))
  expect passes(entries, all)

  match each(Slip.all) {
    :lost_finding => _ = all.finding_list.remove(1)
    :lost_component => _ = all.components.pop()
    :wrong_count => all.objects[0].fragments += 1
    :wrong_box => all.finding_list[1].box = "Bay 1"
    :wrong_object => all.components[1].object = "JE 1201"
    :repeated_box => all.boxes.push(all.boxes[0])
  }

  expect not passes(entries, all)
}

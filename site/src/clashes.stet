// The editor's warning of a clash, with a box to tick for each pair. It goes inside a form whose
// call takes the ticks as `allowed`.
import ../../share/arabic
import ../../share/repeats { without_repeats }
import ../../share/term_names
import ../../src/rival { Rival }
import ./wording { ClashWarning, TakenBy }

// Each new pair has a box of its own, which is never ticked in advance. If either name changes,
// or the words do, it needs another tick.
pub view Clashes(name: Str, rivals: [Rival]) {
  if not rivals.is_empty() {
    <ClashWarning>
      <strong>
        if words_in(rivals.flat_map(it => it.forms)).size > 1 {
          "These words are taken"
        } else {
          "This word is taken"
        }
      </strong>
      for row, rival in rivals {
        <TakenBy rival={rival}/>
        <PairBox
          name={name}
          other={rival}
          row={row}
          key={(term_names.key(name), term_names.key(rival.name), words_in(rival.forms))}
        />
      }
    </ClashWarning>
  }
}

fn words_in(forms: [Text]) -> List<Text> {
  without_repeats(forms.map(it => arabic.bare(it))).sorted()
}

// A tick sends back the other term's id, and its name and forms as they're shown above the box.
view PairBox(name: Str, other: Rival, row: Int) {
  var is_ticked = false

  <label>
    <input type="checkbox" checked={edit @is_ticked}/>
    "Let “{name}” and “{other.name}” share {if words_in(other.forms).size > 1 { "them" } else { "it" }}"
  </label>
  if @is_ticked {
    <input type="hidden" name="allowed[{row}].id" value={other.id}/>
    <input type="hidden" name="allowed[{row}].name" value={other.name}/>
    for spelling in other.forms {
      <input type="hidden" name="allowed[{row}].forms" value={spelling}/>
    }
  }
}

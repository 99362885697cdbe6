// Showing and typing Arabic wording.
import icons { Icon }
import ../../share/arabic
import ../../src/glossary { Rival }

// Its direction is kept apart from the text around it, so punctuation doesn't change sides.
pub view Arabic(text: Str, ...bdi) {<bdi lang="ar" dir="rtl" ...>{text}</bdi>}

// What someone wrote, in either language or both.
pub view Prose(text: Str) {
  <bdi class="prose" dir={if arabic.is_mostly_arabic(text) { "rtl" } else { "ltr" }}>
    {text}
  </bdi>
}

pub view WordingField(label: Str, edit typed: Text, ...input) {
  <div>
    <label>
      {label}
      <input
        lang="ar"
        dir="rtl"
        autocomplete="off"
        spellcheck="false"
        required
        value={edit @typed}
        ...
      />
    </label>
  </div>
}

pub view ClashWarning(children: view()) {
  <div class="alert warning clash" role="status">
    <Icon name={icons.triangle_alert}/>
    <div class="stack">children()</div>
  </div>
}

// Several forms within a sentence.
pub view InLine(forms: [Text]) {
  for i, spelling in forms key i {
    if i > 0 { " and " }
    <Arabic text={spelling}/>
  }
}

pub view TakenBy(rival: Rival) {
  <p>"“{rival.name}” is already " <InLine forms={rival.forms}/></p>
}

// Whether a search finds a ruling by its letters. Both are as `arabic.bare` returns them.
pub fn has_letters(word: Str, sought: Str) -> Bool {
  not sought.is_empty() and word.contains(sought)
}

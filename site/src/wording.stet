// Showing and typing Arabic wording.
import icons { Icon }
import ../../share/arabic
import ../../src/rival { Rival }

// Its direction is kept apart from the text around it, so punctuation doesn't change sides.
pub view Arabic(text: Str, ...bdi) {<bdi lang="ar" dir="rtl" ...>{text}</bdi>}

// What someone wrote, in either language or both.
pub view Prose(text: Str) {
  <bdi class="prose" dir={if arabic.is_mostly_arabic(text) { "rtl" } else { "ltr" }}>
    {text}
  </bdi>
}

pub view WordingField(label: Str, edit typed: Text, ...input) {
  <div>
    <label>
      {label}
      <input
        lang="ar"
        dir="rtl"
        autocomplete="off"
        spellcheck="false"
        required
        value={edit @typed}
        ...
      />
    </label>
  </div>
}

pub view ClashWarning(children: view()) {
  <div class="alert warning clash" role="status">
    <Icon name={icons.triangle_alert}/>
    <div class="stack">children()</div>
  </div>
}

// Forms are set one to a line, since any of them may have a space or a slash in it.
pub view FormList(forms: [Text]) {
  if not forms.is_empty() {
    <span class="forms">
      for i, spelling in forms key i { <Arabic text={spelling}/> }
    </span>
  }
}

// Several forms within a sentence.
pub view InLine(forms: [Text]) {
  for i, spelling in forms key i {
    if i > 0 { " and " }
    <Arabic text={spelling}/>
  }
}

pub view TakenBy(rival: Rival) {
  <p>"“{rival.name}” is already " <InLine forms={rival.forms}/></p>
}

// It's quieter than a clash, since it needs no tick.
pub view NearWarning(near: [Rival]) {
  if not near.is_empty() {
    <div class="alert near" role="status">
      <Icon name={icons.info}/>
      <div class="stack">
        for rival in near {
          <p>"Near “{rival.name}”, which is " <InLine forms={rival.forms}/></p>
        }
      </div>
    </div>
  }
}

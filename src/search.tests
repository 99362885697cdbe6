// Searching the glossary and the editor's notes.
import test_tabs { BrowserTab, css }
import server/scenarios
import ../share/arabic
import ./cast { Cast }
import ./main { play }
import ./term { Name, Wording }

with scenarios, test_tabs

// Returns the terms that are found.
fn search(tab: BrowserTab, typed: Str) -> List<Text> {
  tab.type(css("input[type=search]"), typed)
  test_tabs.wait(1s)
  tab.texts(css("main .term")).sorted()
}

test "letter shapes pasted from a PDF find the ruling, as it's spelled" {
  screen = each("glossary", "notes")
  play(() => {
    desk = Cast()
    desk.rule("peace", "سَلام")
    desk.rule("war", "حرب")
    for name in ["peace", "war"] { _ = desk.hala.send(desk.noting(name, "Ask the author.")) }
    tab = desk.hala.open_tab("/books/{desk.book}/{screen}")
    for typed in ["\u{FEB3}\u{FEFC}\u{FEE1}", "سلام", "pea"] {
      expect search(tab, typed) == ["peace"]
      expect tab.texts(css("main [lang=ar]")) == ["سَلام"]
    }
  })
}

// Each word is written in every way that the comparison ignores.
const spellings: List<(Name, List<Wording>)> = [
  (
    "peace",
    ["سلام", "سَـلامٌ", "\u{FEB3}\u{FE77}\u{FEFC}\u{FEE1}", "\u{200F}س\u{200D}لا\u{08D4}م\u{06DD}"],
  ),
  ("property", ["الملكية", "\u{0671}لْمِلْكِيَّة", "المل\u{06A9}\u{06CC}ة", "ا\u{FCCC}لكي\u{FE94}"]),
  (
    "bad news",
    ["سوء نبأ", "سُو\u{0653}ء نبا\u{0654}", " سوء\u{00A0} نبأ ", "سو\u{FE80} نب\u{FE84}"],
  ),
]

test "any spelling of a word finds a ruling that has any other" {
  set_time_limit(5m)
  (screen, ruled) = (each("glossary", "notes"), each(0..4))
  play(() => {
    desk = Cast()
    for (name, ways) in spellings {
      desk.rule(name, ways[ruled])
      _ = desk.hala.send(desk.noting(name, "Ask the author."))
    }

    tab = desk.hala.open_tab("/books/{desk.book}/{screen}")
    for (name, ways) in spellings {
      for typed in ways {
        expect arabic.is_same_word(typed, ways[ruled])
        expect search(tab, typed) == [Text(name)]
      }
    }
  })
}

test "a search also finds text as it's written, and marks alone aren't a word" {
  screen = each("glossary", "notes")
  play(() => {
    desk = Cast()
    desk.rule("truce", "هدنة", guidance: "Not \u{FEB3}\u{FEFC}\u{FEE1}.")
    _ = desk.hala.send(desk.noting("truce", "Not \u{FEB3}\u{FEFC}\u{FEE1}."))
    _ = desk.hala.send(desk.noting("détente", "Ask the author."))
    tab = desk.hala.open_tab("/books/{desk.book}/{screen}")
    expect search(tab, "\u{FEB3}\u{FEFC}\u{FEE1}") == ["truce"]
    expect search(tab, "هدن") == ["truce"] and search(tab, "DETE") == ["détente"]
    expect search(tab, "\u{06DD}").is_empty() and search(tab, "") == ["détente", "truce"]
  })
}

test "a search looks in every form" {
  screen = each("glossary", "notes")
  play(() => {
    desk = Cast()
    desk.rule("power", "قوة", extra: ["سُلْطة"])
    desk.rule("authority", "سلطة", allowed: ["power"])
    desk.rule("war", "حرب")
    for name in ["power", "authority", "war"] { _ = desk.hala.send(desk.noting(name, "Ask.")) }
    tab = desk.hala.open_tab("/books/{desk.book}/{screen}")
    for typed in ["سلطة", "السلطة", "سلط", "\u{FEB3}لطة"] {
      expect search(tab, typed) == ["authority", "power"]
    }

    expect search(tab, "قوة") == ["power"]
    expect tab.texts(css("main [lang=ar]")) == ["قوة", "سُلْطة"]
  })
}

test "a search finds the forms that are near it, and guesses no others" {
  screen = each("glossary", "notes")
  play(() => {
    desk = Cast()
    desk.rule("state", "دولة")
    desk.rule("by the state", "بالدولة")
    desk.rule("civil society", "أهالي", extra: ["مجتمع مدني"])
    for name in ["state", "by the state", "civil society"] {
      _ = desk.hala.send(desk.noting(name, "Ask."))
    }

    tab = desk.hala.open_tab("/books/{desk.book}/{screen}")
    expect search(tab, "«الدوله»") == ["state"]
    expect search(tab, "المجتمع المدنى") == ["civil society"]
    expect search(tab, "الدول") == ["by the state"] and search(tab, "«»").is_empty()
  })
}

test "a search finds a term by any shape of its punctuation" {
  screen = each("glossary", "notes")
  play(() => {
    desk = Cast()
    for name in ["the \"people's\" by-law", "state"] {
      _ = desk.hala.send(desk.noting(Text(name), "Ask the author."))
    }

    tab = desk.hala.open_tab("/books/{desk.book}/{screen}")
    tab.type(css("input[type=search]"), "“people’s” by\u{2011}law")
    test_tabs.wait(1s)
    expect tab.texts(css("main .term")) == ["the \"people's\" by-law"]
  })
}

// The editor's leave to share a word: what a tick counts for, and when the page clears one.
import calls { Seen }
import test_tabs { css }
import server/scenarios
import ./cast { Cast }
import ./decisions { Decision }
import ./main { play }
import ./term_page { extra_forms_box, fill_in, half_typed, refile }
import ./terms

with scenarios, test_tabs

test "the editor is warned of a clash, and has to allow the pair" {
  play(() => {
    desk = Cast()
    desk.rule("science", "عِلْم")
    tab = desk.hala.open_tab("/books/{desk.book}/glossary")
    tab.click("Add a term")
    tab.type("Source term", "flag")
    tab.click("Go on to the ruling")
    tab.type("Arabic wording", "راية")
    expect tab.count(css(".clash")) == 0

    tab.type("Arabic wording", "عَـلَم")
    expect tab.texts(css(".clash p")) == ["“science” is already عِلْم"]
    tab.click("Give the ruling")
    expect tab.is_visible(
      "“science” already has this word. Allow the pair, or choose other wording."
    )

    tab.click("Let “flag” and “science” share it")
    tab.click("Give the ruling")
    expect tab.texts(css(".headword")) == ["عَـلَم"]
    expect tab.texts(css(".sharing")) == ["Allowed to share its word with science"]
    expect tab.count(css(".clash")) == 0

    tab.click("science")
    expect tab.texts(css(".sharing")) == ["Allowed to share its word with flag"]
  })
}

test "a ruling and a respelling are each refused for the first form that lacks its tick" {
  play(() => {
    desk = Cast()
    desk.rule("science", "عِلْم")
    desk.rule("brigade", "لواء")
    _ = desk.add_term("flag")
    tab = desk.hala.open_tab(desk.term_path("flag"))
    fill_in(tab, ["لِواء", "عَلَم"])
    expect tab.texts(css(".clash p")) == ["“science” is already عِلْم", "“brigade” is already لواء"]
    for (other, box) in [("brigade", "wording"), ("science", "extra_forms")] {
      tab.click("Give the ruling")
      expect tab.texts(css("label:has([name={box}]) + .field-error"))
        == ["“{other}” already has this word. Allow the pair, or choose other wording."]
      tab.click("Let “flag” and “{other}” share it")
    }

    tab.click("Give the ruling")
    expect desk.in_force("flag") == (1, ["لِواء", "عَلَم"], "")

    tab.click("Respell")
    tab.type("Source term", "banner")
    for other in ["brigade", "science"] {
      tab.click("Save")
      expect tab.is_visible("“{other}” has the same word. Allow the pair, or keep the term's name.")
      tab.click("Let “banner” and “{other}” share it")
    }

    tab.click("Save")
    expect desk.in_force("banner") == (2, ["لِواء", "عَلَم"], "")
  })
}

test "a tick from an old screen doesn't count for the other term's new name" {
  play(() => {
    desk = Cast()
    desk.rule("science", "عِلْم")
    late = desk.ruling("flag", "عَلَم", allowed: ["science"])
    desk.respell("science", "knowledge")
    expect desk.hala.send(late) fails e and e.message.contains("“knowledge” already has this word")
  })
}

test "a tick doesn't count for another term that has taken its name and its word" {
  play(() => {
    desk = Cast()
    desk.rule("science", "عِلْم")
    late = desk.ruling("flag", "عَلَم", allowed: ["science"])
    desk.rule("science", "معرفة")
    desk.respell("science", "knowledge")
    desk.rule("science", "عِلْم")
    expect desk.hala.send(late) fails e and e.message.contains("“science” already has this word")
  })
}

test "a tick doesn't count for a word that its warning didn't show" {
  play(() => {
    desk = Cast()
    desk.rule("science", "عِلْم")
    _ = desk.add_term("flag")
    seen = Seen.of(desk.dossier("flag").matter)
    late = Decision {
      wording: "راية",
      extra_forms: "",
      guidance: "",
      allowed: desk.ticks(["science"], ["عِلْم"]),
    }

    desk.rule("science", "راية")
    expect desk.hala.send(Server.terms.rule(desk.book, seen, late)) fails e
      and e.message.contains("“science” already has this word")
  })
}

test "a tick doesn't count for a word that the other term has gained since" {
  play(() => {
    desk = Cast()
    desk.rule("influence", "نفوذ")
    _ = desk.add_term("sway")
    seen = Seen.of(desk.dossier("sway").matter)
    late = Decision {
      wording: "نفوذ",
      extra_forms: "تأثير",
      guidance: "",
      allowed: desk.ticks(["influence"], ["نفوذ"]),
    }

    desk.rule("influence", "نفوذ", extra: ["تأثير"])
    expect desk.hala.send(Server.terms.rule(desk.book, seen, late)) fails e
      and e.message.contains("“influence” already has")
    expect desk.dossier("sway").rulings.is_empty()
  })
}

test "an extra form's word is taken, and a tick for it allows no other" {
  play(() => {
    desk = Cast()
    desk.rule("power", "قوة", extra: ["سُلْطة"])
    expect desk.flags("authority", "سلطة") == ["power: سُلْطة"]
    expect desk.rule("authority", "سلطة") fails e and e.message.contains("“power” already has")
    desk.rule("authority", "سلطة", allowed: ["power"])
    desk.rule("authority", "سلطة", guidance: "Of an office.")
    expect desk.flags("authority", "سلطة") == []

    expect desk.flags("authority", "قوة") == ["power: قوة"]
    expect desk.rule("authority", "سلطة", extra: ["قوة"]) fails e
      and e.message.contains("“power” already has")
    desk.rule("authority", "سلطة", allowed: ["power"], extra: ["قوة"])
    expect desk.dossier("authority").rulings.map(it => it.allowed_with)
      == [["power"], ["power"], ["power"]]
  })
}

test "a pair that parts on one word needs a tick to meet on it again, though it kept another" {
  play(() => {
    desk = Cast()
    desk.rule("power", "قوة", extra: ["سلطة"])
    desk.rule("authority", "سلطة", allowed: ["power"], extra: ["قوة"])
    desk.rule("power", "سلطة", extra: ["قوة"])
    desk.rule("power", "سلطة")
    expect desk.rule("power", "سلطة", extra: ["قوة"]) fails e
      and e.message.contains("“authority” already has")
  })
}

test "a tick covers only its own pair, if a third term takes the word meanwhile" {
  play(() => {
    desk = Cast()
    desk.rule("science", "عِلْم")
    _ = desk.add_term("flag")
    tab = desk.hala.open_tab(desk.term_path("flag"))
    tab.type("Arabic wording", "عَلَم")
    tab.type("Guidance for translators", "Print the vowels.")
    tab.click("Let “flag” and “science” share it")
    desk.rule("knowledge", "علم", allowed: ["science"])
    test_tabs.wait(3s)
    tab.click("Give the ruling")
    expect desk.dossier("flag").rulings.is_empty()

    tab.click("Let “flag” and “knowledge” share it")
    tab.click("Give the ruling")
    expect tab.texts(css(".sharing a")) == ["science", "knowledge"]
    expect tab.has_text(css(".in-force"), "Print the vowels.")
  })
}

test "a tick is cleared if either of its terms takes another name" {
  (name, new_name, pair, stays) = each(
    ("flag", "banner", "“banner” and “science”", false),
    ("science", "knowledge", "“flag” and “knowledge”", false),
    ("science", "Science", "“flag” and “Science”", true),
  )

  play(() => {
    desk = Cast()
    desk.rule("science", "عِلْم")
    _ = desk.add_term("flag")
    tab = desk.hala.open_tab(desk.term_path("flag"))
    tab.type("Arabic wording", "عَلَم")
    tab.click("Let “flag” and “science” share it")
    desk.respell(name, new_name)
    test_tabs.wait(3s)
    expect tab.is_checked("Let {pair} share it") == stays
  })
}

test "a tick is cleared if the pair meets on another word" {
  play(() => {
    desk = Cast()
    desk.rule("science", "عِلْم")
    _ = desk.add_term("flag")
    tab = desk.hala.open_tab(desk.term_path("flag"))
    tab.type("Arabic wording", "عَلَم")
    tab.click("Let “flag” and “science” share it")
    desk.rule("science", "راية")
    tab.type("Arabic wording", "راية")
    expect tab.texts(css(".clash p")) == ["“science” is already راية"]
    expect not tab.is_checked("Let “flag” and “science” share it")
  })
}

test "a tick is cleared when its pair gains a word, and one fresh tick allows both" {
  play(() => {
    desk = Cast()
    desk.rule("influence", "نفوذ")
    _ = desk.add_term("sway")
    tab = desk.hala.open_tab(desk.term_path("sway"))
    tab.type("Arabic wording", "نفوذ")
    tab.type(extra_forms_box, "تأثير")
    tab.click("Let “sway” and “influence” share it")
    desk.rule("influence", "نفوذ", extra: ["تأثير"])
    test_tabs.wait(3s)
    tab.click("Give the ruling")
    expect desk.dossier("sway").rulings.is_empty()

    expect tab.texts(css(".clash p")) == ["“influence” is already نفوذ and تأثير"]
    tab.click("Let “sway” and “influence” share them")
    tab.click("Give the ruling")
    expect tab.texts(css(".sharing")) == ["Allowed to share نفوذ and تأثير with influence"]
  })
}

test "a reload doesn't put a tick back under a warning that shows more" {
  play(() => {
    desk = Cast()
    desk.rule("influence", "نفوذ", extra: ["سطوة"])
    _ = desk.add_term("sway")
    tab = desk.hala.open_tab(desk.term_path("sway"))
    tab.type("Arabic wording", "نفوذ")
    tab.type(extra_forms_box, "سطوة\nتأثير")
    tab.click("Let “sway” and “influence” share them")
    tab.set_network(:offline)
    desk.rule("influence", "نفوذ", extra: ["سطوة", "تأثير"])
    tab.set_network(:ok)
    tab.reload()
    test_tabs.wait(3s)
    expect not tab.is_checked("Let “sway” and “influence” share them")
  })
}

test "a tick doesn't come back for other names or words, and the typing isn't lost with it" {
  change = each("its name", "their name", "their words")
  play(() => {
    desk = Cast()
    desk.rule("government", "حكومة")
    desk.ask(desk.rami, "state", "حالة")
    tab = desk.hala.open_tab(desk.term_path("state"))
    fill_in(tab, half_typed)
    tab.click("Let “state” and “government” share it")
    refile(tab, "condition")
    match change {
      "its name" => desk.respell("state", "polity")
      "their name" => desk.respell("government", "cabinet")
      else => desk.rule("government", "حكومة", extra: ["حكومات"])
    }

    tab.back()
    test_tabs.wait(3s)
    expect tab.count(css(".clash input:checked")) == 0 and tab.screen().contains(half_typed[2])
  })
}

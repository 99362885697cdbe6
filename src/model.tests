// Plays generated days at the desk against the server and against a plain model, which has no
// ruling numbers and never compares Arabic. After each step, they have to agree on everyone's desk.
import calls { ExportCall, Seen }
import server/scenarios { TestClient, kill, start }
import ./books
import ./cards { Card, Footing }
import ./cast { Cast, spellings_of }
import ./decisions { Decision }
import ./desk { Counts, ToDo, Tray }
import ./glossary { Standing }
import ./main { play }
import ./near_pairs { NearPair, Pairing }
import ./queries
import ./query { Status }
import ./team
import ./term { Name, Remark, Wording }
import ./terms

type Topic = science | flag | knowledge
type Translator = rami | nour

// Two words of one `family` are near.
table Spelling    | text: Str                     | word: Int | family: Int {
  plain           | "علم"                         | 1         | 1
  vowelled        | "عِلْم"                         | 1         | 1
  stretched       | "عـلم"                        | 1         | 1
  pasted          | "\u{200F}\u{FECB}ل\u{08D4}م " | 1         | 1
  other           | "راية"                        | 2         | 2
  other_marked    | "رَايَة"                        | 2         | 2
  definite        | "العلم"                       | 3         | 1
  definite_marked | "العِلم"                       | 3         | 1
  quoted          | "«علم»"                       | 4         | 1
  loose           | "رايه"                        | 5         | 2
}

fn is_near(one: Spelling, other: Spelling) -> Bool {
  one.family == other.family and one.word != other.word
}

fn has_word(forms: [Spelling], word: Int) -> Bool { forms.any(it => it.word == word) }
fn texts_of(forms: [Spelling]) -> List<Text> { forms.map(it => Text(it.text)) }

// The ways to write a topic's name. Two with the same `term` differ only in spaces and marks,
// or in the shape of their punctuation.
table Naming | ending: Str          | term: Int {
  singular   | ""                   | 1
  spaced     | " \u{200F}"          | 1
  plural     | "s"                  | 2
  glossed    | " (sense 2)"         | 3
  straight   | "'s \"by-law\""      | 4
  curled     | "’s “by\u{2011}law”" | 4
}

// An earlier name is shown unless only its spaces and marks differ.
fn reads_alike(one: Naming, other: Naming) -> Bool { one == other or one.term == 1 == other.term }

// Which query or ruling a step is about, counting back from the newest.
type Pick = Int where 0 <= it < 6

// What follows a ruling's wording. A tick may be from a warning that showed only the wording's
// word.
type Extra = no_forms | one(Spelling) | two(Spelling, Spelling, is_tick_old: Bool)

type Step =
  | ask(topic: Topic, asker: Translator, proposal: Spelling)
  | confirm(pick: Pick, sender: Translator, reloads_first: Bool)
  | withdraw(pick: Pick, sender: Translator)
  | rule(topic: Topic, spelling: Spelling, extra: Extra, ticked: [Topic; 2])
  | reword_guidance(topic: Topic)
  | restore(topic: Topic, pick: Pick, ticked: [Topic; 2])
  | accept(pick: Pick, reloads_first: Bool)
  | take_back(topic: Topic)
  | respell(topic: Topic, naming: Naming, ticked: [Topic; 2])
  | uphold(pick: Pick)
  | refile(pick: Pick, topic: Topic)
  | change_team(absent: Translator?)
  | hand_over(editor: Translator?)

// `screen` is the query as its asker last loaded it. The model only passes that back.
data Asked {
  topic: Topic,
  asker: Translator,
  proposal: Spelling,
  screen: Footing,
  is_screen_stale: Bool = false,
  status: Status = :waiting,
  wordings_met: List<Spelling> = [],
  reply: Text = "",
  replied_under: Int = 0,
  respelled_from: List<Naming> = [],
  extra_forms_met: List<Spelling> = [],
}

// Two topics, in the order of their cases.
type Pair = (Topic, Topic)

fn pair_of(one: Topic, other: Topic) -> Pair {
  if Int(one) < Int(other) { (one, other) } else { (other, one) }
}

fn is_in(pair: Pair, topic: Topic) -> Bool { pair.0 == topic or pair.1 == topic }

// A near pair as the editor last loaded it.
data PairScreen { pair: Pair, pairing: Pairing, is_stale: Bool = false }

data Given { topic: Topic, forms: List<Spelling>, has_guidance: Bool }

// A person is a `Translator?`, where none is Hala. She's only on the book while she edits it.
data Model {
  rulings: Map<Topic, List<Spelling>> = Map(),
  guided: List<Topic> = [],
  history: List<Given> = [],
  accepted: List<Pair> = [],
  pair_screen: PairScreen? = none,
  namings: Map<Topic, Naming> = Map(),
  queries: List<Asked> = [],
  absent: Translator? = none,
  editor: Translator? = none,
}

type Outcome = done | invalid | forbidden | not_found

fn Model.is_on_book(self, person: Translator?) -> Bool {
  person == @editor or (person is not none and person != @absent)
}

fn name_of(topic: Topic, naming: Naming) -> Name { "{topic.name}{naming.ending}" }
fn Model.naming(self, topic: Topic) -> Naming { @namings.get(topic) else :singular }
fn Model.name(self, topic: Topic) -> Name { name_of(topic, @naming(topic)) }

fn Model.position(self, pick: Pick) -> Size? {
  if @queries.is_empty() { return none }
  @queries.size - 1 - pick % @queries.size
}

fn Model.forms(self, topic: Topic) -> List<Spelling> { @rulings.get(topic) else [] }

fn Model.extra_forms(self, topic: Topic) -> List<Spelling> {
  forms = @rulings.get(topic) else return []
  forms[1..]
}

// Oldest first.
fn Model.history_of(self, topic: Topic) -> List<Given> { @history.filter(it => it.topic == topic) }

fn Model.share_a_word(self, one: Topic, other: Topic) -> Bool {
  @forms(one).any(it => has_word(@forms(other), it.word))
}

// The terms that `topic` would newly share a word with.
fn Model.clashes(self, topic: Topic, spelling: Spelling) -> List<Topic> {
  if has_word(@forms(topic), spelling.word) { return [] }
  Topic.all.filter(other => has_word(@forms(other), spelling.word))
}

// The forms of `other` that a proposal is warned of being near.
fn Model.near(self, topic: Topic, proposal: Spelling, other: Topic) -> List<Spelling> {
  is_quiet = @accepted.has(pair_of(topic, other)) and @forms(topic).has(proposal)
  if other == topic or is_quiet { return [] }
  @forms(other).filter(it => is_near(it, proposal))
}

fn Model.listed(self) -> List<Pair> {
  pairs: List<Pair> = [(:science, :flag), (:science, :knowledge), (:flag, :knowledge)]
  pairs.filter(((one, other)) => {
    @forms(one).any(form => @forms(other).any(it => is_near(it, form)))
      and not @share_a_word(one, other)
      and not @accepted.has((one, other))
  })
}

fn Model.end_acceptances(edit self, topic: Topic) {
  @accepted.retain(it => not is_in(it, topic))
  if edit @pair_screen is some(screen) and is_in(screen.pair, topic) { screen.is_stale = true }
}

fn Model.rule(
  edit self,
  topic: Topic,
  forms: List<Spelling>,
  ticked: [Topic],
  shown: [Spelling],
  has_guidance: Bool,
  is_restored: Bool = false,
) -> Outcome {
  previous = @forms(topic)
  if previous == forms and @guided.has(topic) == has_guidance { return :invalid }
  for form in forms {
    is_unticked =
      @clashes(topic, form).any(it => not ticked.has(it) or not has_word(shown, form.word))
    if is_unticked or forms.count(it => it == form) > 1 { return :invalid }
  }

  if previous != forms { @end_acceptances(topic) }
  @rulings[topic] = forms
  @guided.retain(it => it != topic)
  if has_guidance { @guided.push(topic) }
  @history.push(Given { topic, forms, has_guidance })
  for edit asked in @queries {
    if asked.topic != topic { continue }
    asked.is_screen_stale = true
    if is_restored and asked.status is :waiting { continue }
    asked.status = if asked.status is :waiting { :ruled } else { :returned }
    if not asked.wordings_met.has(forms[0]) { asked.wordings_met.push(forms[0]) }
    for form in forms[1..] {
      if not asked.extra_forms_met.has(form) { asked.extra_forms_met.push(form) }
    }
  }

  :done
}

fn Model.respell(edit self, topic: Topic, naming: Naming, ticked: [Topic]) -> Outcome {
  previous = @naming(topic)
  if @rulings.has(topic) and naming.term != previous.term {
    sharers = Topic.all.filter(it => it != topic and @share_a_word(topic, it))
    if sharers.any(it => not ticked.has(it)) { return :invalid }
    @end_acceptances(topic)
    @history.push(Given { topic, forms: @forms(topic), has_guidance: @guided.has(topic) })
    for edit asked in @queries {
      if asked.topic != topic { continue }
      asked.is_screen_stale = true
      if asked.status is :waiting { continue }
      asked.status = :returned
      asked.respelled_from.push(previous)
    }
  }

  @namings[topic] = naming
  :done
}

fn Model.confirm(edit self, at: Size, sender: Translator) -> Outcome {
  if not @is_on_book(sender) { return :not_found }
  forms = @forms(@queries[at].topic)
  edit asked = @queries[at]
  if asked.asker != sender { return :forbidden }
  if asked.status is :waiting or asked.is_screen_stale { return :invalid }
  asked.status = :confirmed
  asked.wordings_met = forms[..1]
  asked.extra_forms_met = forms[1..]
  asked.respelled_from.clear()
  :done
}

fn Model.withdraw(edit self, at: Size, sender: Translator) -> Outcome {
  if not @is_on_book(sender) { return :not_found }
  if @queries[at].asker != sender { return :forbidden }
  if @queries[at].status is not :waiting { return :invalid }
  @queries.remove(at)
  :done
}

fn Model.uphold(edit self, at: Size, reply: Str) -> Outcome {
  if @queries[at].status is not :waiting or not @rulings.has(@queries[at].topic) { return :invalid }
  @queries[at].status = :ruled
  @queries[at].reply = reply
  @queries[at].replied_under = @history_of(@queries[at].topic).size
  @queries[at].wordings_met = @forms(@queries[at].topic)[..1]
  @queries[at].extra_forms_met = @forms(@queries[at].topic)[1..]
  :done
}

fn Model.refile(edit self, at: Size, topic: Topic) -> Outcome {
  if @queries[at].status is not :waiting { return :invalid }
  @queries[at].topic = topic
  :done
}

fn Model.tray(self, owner: Translator?, tray: Tray) -> List<Asked> {
  @queries.filter(it => owner == @editor or owner == it.asker).filter(it => match tray {
    :waiting => it.status is :waiting
    :to_confirm => it.status is :ruled | :returned and owner == it.asker
    :with_translators =>
      it.status is :ruled | :returned and owner != it.asker and @is_on_book(it.asker)
    :confirmed => it.status is :confirmed
    :near_pairs => false
  })
}

fn Model.standing(self, topic: Topic) -> Standing {
  if @tray(@editor, :waiting).any(it => it.topic == topic) { return :queried }
  unconfirmed = @tray(@editor, :to_confirm) + @tray(@editor, :with_translators)
  if unconfirmed.any(it => it.topic == topic) { return :to_confirm }
  if @rulings.has(topic) { :settled } else { :no_ruling }
}

fn wording_of(spelling: Spelling) -> Wording { Text(spelling.text) }

fn client_of(real: Cast, person: Translator?) -> TestClient {
  match person {
    none => real.hala
    some(:rami) => real.rami
    some(:nour) => real.nour
  }
}

// Cast's helpers act as Hala, so this puts the book's editor in her place.
fn under_editor(real: Cast, model: Model) -> Cast {
  Cast { ..real, hala: client_of(real, model.editor) }
}

fn outcome<T: Owned>(sender: TestClient, call: ExportCall<T>) -> Outcome {
  _ = sender.send(call) catch e {
    return Outcome.from_name(e.kind.name) else panic("an unexpected kind of failure")
  }

  :done
}

fn Model.load(self, real: Cast, at: Size) -> Footing {
  asked = @queries[at]
  shown = real.dossier(@name(asked.topic)).queries.map(it => it.footing)
  shown.first_where(it => it.query_id == asked.screen.query_id) else panic("the query is lost")
}

fn Model.reload(edit self, real: Cast, at: Size) {
  @queries[at].screen = @load(real, at)
  @queries[at].is_screen_stale = false
}

fn Model.topic_named(self, name: Str) -> Topic {
  Topic.all.first_where(it => @name(it) == name) else panic("nobody raised that term")
}

fn Model.pair_in(self, shown: NearPair) -> Pair {
  pair_of(@topic_named(shown.first.name), @topic_named(shown.second.name))
}

fn is_same_set(pairs: [Pair], others: [Pair]) -> Bool {
  pairs.size == others.size and others.all(it => pairs.has(it))
}

// Each tick is for the words of `shown`.
fn send_ruling(
  real: Cast,
  edit model: Model,
  topic: Topic,
  forms: List<Spelling>,
  ticked: [Topic],
  shown: [Spelling],
  has_guidance: Bool = false,
) {
  decision = Decision {
    wording: wording_of(forms[0]),
    extra_forms: texts_of(forms[1..]).join("\n"),
    guidance: if has_guidance { "No vowels." } else { "" },
    allowed: real.ticks(ticked.map(it => model.name(it)), texts_of(shown)),
  }

  _ = real.add_term(model.name(topic))
  call = Server.terms.rule(real.book, Seen.of(real.dossier(model.name(topic)).matter), decision)
  expect outcome(real.hala, call) == model.rule(topic, forms, ticked, shown, has_guidance)
}

fn take_step(real: Cast, edit model: Model, step: Step) {
  match step {
    :ask(topic, asker, proposal) => {
      sent = outcome(client_of(real, asker), real.asking(model.name(topic), wording_of(proposal)))
      if_on_book: Outcome = if model.editor == asker { :forbidden } else { :done }
      expect sent == if model.is_on_book(asker) { if_on_book } else { :not_found }
      if sent is not :done { return }
      screen = real.seen(client_of(real, asker), model.name(topic)).value
      model.queries.push(Asked { topic, asker, proposal, screen })
    }
    :confirm(pick, sender, reloads_first) => {
      at = model.position(pick) else return
      if reloads_first { model.reload(real, at) }
      call = Server.queries.confirm(real.book, Seen.of(model.queries[at].screen))
      expect outcome(client_of(real, sender), call) == model.confirm(at, sender)
    }
    :withdraw(pick, sender) => {
      at = model.position(pick) else return
      call = Server.queries.withdraw(real.book, model.queries[at].screen.query_id)
      expect outcome(client_of(real, sender), call) == model.withdraw(at, sender)
    }
    :rule(topic, spelling, extra, ticked) => {
      forms: List<Spelling> = match extra {
        :no_forms => [spelling]
        :one(second) => [spelling, second]
        :two(second, third, _) => [spelling, second, third]
      }

      shown = if extra is :two(_, _, true) { forms[..1] } else { forms[..] }
      send_ruling(real, edit model, topic, forms, ticked, shown)
    }
    :reword_guidance(topic) => {
      forms = model.forms(topic)
      if forms.is_empty() { return }
      send_ruling(real, edit model, topic, forms, [], [], has_guidance: not model.guided.has(topic))
    }
    :restore(topic, pick, ticked) => {
      history = model.history_of(topic)
      if history.is_empty() { return }
      at = history.size - 1 - pick % history.size
      Given { forms, has_guidance, .. } = history[at]
      call = real.restoring(model.name(topic), at + 1, ticked.map(it => model.name(it)))
      expect outcome(real.hala, call)
        == model.rule(topic, forms, ticked, forms, has_guidance, is_restored: true)
    }
    :accept(pick, reloads_first) => {
      listed = real.near_pairs()
      if not listed.is_empty() and (reloads_first or model.pair_screen is none) {
        shown = listed[pick % listed.size]
        model.pair_screen = PairScreen { pair: model.pair_in(shown), pairing: shown.pairing }
      }

      screen = model.pair_screen else return
      call = Server.near_pairs.accept(real.book, Seen.of(screen.pairing))
      expect outcome(real.hala, call) == if screen.is_stale { :invalid } else { :done }
      if not screen.is_stale and not model.accepted.has(screen.pair) {
        model.accepted.push(screen.pair)
      }
    }
    :take_back(topic) => {
      _ = real.add_term(model.name(topic))
      named = real.dossier(model.name(topic)).accepted.map(it => model.pair_in(it))
      expect is_same_set(named, model.accepted.filter(it => is_in(it, topic)))
      pair = named.first() else return
      real.hala.send(real.taking_back(model.name(topic)))
      model.accepted.retain(it => it != pair)
    }
    :respell(topic, naming, ticked) => {
      _ = real.add_term(model.name(topic))
      call =
        real.respelling(model.name(topic), name_of(topic, naming), ticked.map(it => model.name(it)))
      expect outcome(real.hala, call) == model.respell(topic, naming, ticked)
    }
    :uphold(pick) => {
      at = model.position(pick) else return
      reply: Remark = "A reply to query {at}."
      call = Server.queries.uphold(real.book, Seen.of(model.load(real, at)), reply)
      expect outcome(real.hala, call) == model.uphold(at, reply)
    }
    :refile(pick, topic) => {
      at = model.position(pick) else return
      seen = Seen.of(model.load(real, at))
      expect outcome(real.hala, Server.queries.refile(real.book, seen, model.name(topic)))
        == model.refile(at, topic)
      model.reload(real, at)
    }
    :change_team(absent) => {
      // An editor doesn't add or remove themselves.
      if model.editor is not none and [absent, model.absent].has(model.editor) { return }
      if model.absent is some(back) {
        real.hala.send(Server.team.add(real.book, "{back.name}@example.com"))
      }

      if absent is some(leaver) { real.take_off(leaver.name) }
      model.absent = absent
    }
    :hand_over(editor) => {
      real.hand_over_to(editor?.name else "hala")
      model.editor = editor
    }
  }
}

fn compare_card(model: Model, card: Card, asked: Asked) {
  expect card.term == model.name(asked.topic) and card.asker == asked.asker.name
  expect card.status == asked.status
  expect card.question.proposal == asked.proposal.text

  is_waiting = asked.status is :waiting
  answer = if is_waiting { none } else { model.forms(asked.topic).first() }
  expect card.answer?.wording == answer?.text

  if card.answer is some(given) {
    forms = model.forms(asked.topic)
    expect given.replaces == texts_of(asked.wordings_met.filter(it => it != forms[0]))
    expect given.reply == asked.reply
    if not asked.reply.is_empty() {
      is_followed = model.history_of(asked.topic).size > asked.replied_under
      expect given.replied_under == if is_followed { some(asked.replied_under) } else { none }
    }

    expect given.extra_forms == texts_of(forms[1..])
    expect given.dropped == texts_of(asked.extra_forms_met.filter(it => not forms.has(it)))
  }

  earlier = asked.respelled_from.filter(it => not reads_alike(it, model.naming(asked.topic)))
  expect (card.answer?.earlier_names else []) == earlier.map(it => Text(name_of(asked.topic, it)))

  flagged: List<Topic> = if is_waiting { model.clashes(asked.topic, asked.proposal) } else { [] }
  expect card.clashes.map(it => it.name).sorted()
    == flagged.map(it => Text(model.name(it))).sorted()

  for other in Topic.all {
    warned = card.near.filter(it => it.name == model.name(other)).flat_map(it => it.forms)
    near: List<Spelling> = if is_waiting {
      model.near(asked.topic, asked.proposal, other)
    } else {
      []
    }

    expect warned == texts_of(near)
  }
}

fn compare_desk(real: Cast, model: Model, owner: Translator?) {
  viewer = client_of(real, owner)
  badges = viewer.send(Server.books.mine()).map(it => it.to_do)
  if not model.is_on_book(owner) {
    expect badges.is_empty() and outcome(viewer, Server.desk.open(real.book, none, 1)) is :not_found
    return
  }

  (waiting, to_confirm) = (model.tray(owner, :waiting), model.tray(owner, :to_confirm))
  to_rule_on = if owner == model.editor { waiting.size } else { 0 }
  expect badges == [ToDo { to_rule_on, to_confirm: to_confirm.size }]
  counts = Counts {
    waiting: waiting.size,
    to_confirm: to_confirm.size,
    with_translators: model.tray(owner, :with_translators).size,
    confirmed: model.tray(owner, :confirmed).size,
    returned: to_confirm.count(it => it.status is :returned),
    clashing: waiting.count(it => not model.clashes(it.topic, it.proposal).is_empty()),
    near_pairs: if owner == model.editor { model.listed().size } else { 0 },
  }

  for tray in Tray.all.filter(it => it is not :near_pairs) {
    var first_page = model.tray(owner, tray)
    if tray is :confirmed { first_page.reverse() }
    first_page.truncate(20)

    shown = viewer.send(Server.desk.open(real.book, tray, 1))
    expect shown.counts == counts
    expect shown.cards.map(it => it.footing.query_id) == first_page.map(it => it.screen.query_id)
    for i, card in shown.cards { compare_card(model, card, first_page[i]) }
  }
}

fn compare_desks(real: Cast, model: Model) {
  compare_desk(real, model, none)
  for translator in Translator.all { compare_desk(real, model, translator) }
  listed = under_editor(real, model).near_pairs().map(it => model.pair_in(it))
  expect is_same_set(listed, model.listed())
  for entry in client_of(real, model.editor).send(Server.glossary.list(real.book)) {
    topic = model.topic_named(entry.name)
    expect entry.wording == (model.forms(topic).first()?.text else "")
    expect entry.extra_forms == texts_of(model.extra_forms(topic))
    expect entry.guidance == if model.guided.has(topic) { "No vowels." } else { "" }
    expect entry.standing == model.standing(topic)
  }
}

test "the desk agrees with a plain model" (steps: [Step; 60]) with scenarios {
  set_time_limit(5m)
  play(() => {
    real = Cast()
    var model = Model {}
    for step in steps {
      take_step(under_editor(real, model), edit model, step)
      compare_desks(real, model)
    }

    kill()
    start([])
    compare_desks(real, model)
    last = under_editor(real, model)
    for topic in Topic.all {
      _ = last.add_term(model.name(topic))
      expect last.statuses(model.name(topic))
        == model.queries.filter(it => it.topic == topic).map(it => it.status)
      expect last.dossier(model.name(topic)).rulings.first()?.wording
        == model.forms(topic).first()?.text

      history = model.history_of(topic).reversed()
      expect last.dossier(model.name(topic)).rulings
          .map(it => (spellings_of(it), it.can_be_restored))
        == history.map(it => (texts_of(it.forms), it != history[0]))
    }
  })
}

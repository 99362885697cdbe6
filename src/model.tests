// Plays generated days at the desk against the server and against a plain model, which has no
// ruling numbers and never compares Arabic. After each step, they have to agree on everyone's desk.
import calls { ExportCall, Seen }
import server/scenarios { TestClient, kill, start }
import ./books
import ./cards { Card, Footing }
import ./cast { Cast }
import ./desk { Counts, ToDo, Tray }
import ./glossary { Standing }
import ./main { play }
import ./queries
import ./query { Status }
import ./team
import ./term { Name, Wording }

type Topic = science | flag | knowledge
type Translator = rami | nour

table Spelling | text: Str                     | word: Int {
  plain        | "علم"                         | 1
  vowelled     | "عِلْم"                         | 1
  stretched    | "عـلم"                        | 1
  pasted       | "\u{200F}\u{FECB}ل\u{08D4}م " | 1
  other        | "راية"                        | 2
  other_marked | "رَايَة"                        | 2
}

// The ways to write a topic's name. Two with the same `term` differ only in spaces and marks.
table Naming | ending: Str  | term: Int {
  singular   | ""           | 1
  spaced     | " \u{200F}"  | 1
  plural     | "s"          | 2
  glossed    | " (sense 2)" | 3
}

// Which query a step is about, counting back from the newest.
type Pick = Int where 0 <= it < 6

type Step =
  | ask(topic: Topic, asker: Translator, proposal: Spelling)
  | confirm(pick: Pick, sender: Translator, reloads_first: Bool)
  | withdraw(pick: Pick, sender: Translator)
  | rule(topic: Topic, spelling: Spelling, ticked: [Topic; 2])
  | respell(topic: Topic, naming: Naming, ticked: [Topic; 2])
  | uphold(pick: Pick)
  | refile(pick: Pick, topic: Topic)
  | change_team(absent: Translator?)
  | hand_over(editor: Translator?)

// `screen` is the query as its asker last loaded it. The model only passes that back.
data Asked {
  topic: Topic,
  asker: Translator,
  proposal: Spelling,
  screen: Footing,
  is_screen_stale: Bool = false,
  status: Status = :waiting,
  last_confirmed: Spelling? = none,
  to_replace: Spelling? = none,
  respelled_from: List<Naming> = [],
}

// A person is a `Translator?`, where none is Hala. She's only on the book while she edits it.
data Model {
  rulings: Map<Topic, Spelling> = Map(),
  namings: Map<Topic, Naming> = Map(),
  queries: List<Asked> = [],
  absent: Translator? = none,
  editor: Translator? = none,
}

type Outcome = done | invalid | forbidden | not_found

fn Model.is_on_book(self, person: Translator?) -> Bool {
  person == @editor or (person is not none and person != @absent)
}

fn name_of(topic: Topic, naming: Naming) -> Name { "{topic.name}{naming.ending}" }
fn Model.naming(self, topic: Topic) -> Naming { @namings.get(topic) else :singular }
fn Model.name(self, topic: Topic) -> Name { name_of(topic, @naming(topic)) }

fn Model.position(self, pick: Pick) -> Size? {
  if @queries.is_empty() { return none }
  @queries.size - 1 - pick % @queries.size
}

// The terms that `topic` would newly share a word with.
fn Model.clashes(self, topic: Topic, spelling: Spelling) -> List<Topic> {
  if @rulings.get(topic)?.word == spelling.word { return [] }
  Topic.all.filter(other => @rulings.get(other)?.word == spelling.word)
}

fn Model.rule(edit self, topic: Topic, spelling: Spelling, ticked: [Topic]) -> Outcome {
  previous = @rulings.get(topic)
  if previous == spelling or @clashes(topic, spelling).any(it => not ticked.has(it)) {
    return :invalid
  }

  @rulings[topic] = spelling
  for edit asked in @queries {
    if asked.topic != topic { continue }
    asked.status = if asked.status is :waiting { :ruled } else { :returned }
    if asked.status is :returned {
      asked.to_replace = if asked.last_confirmed is none { previous } else { asked.last_confirmed }
    }

    asked.is_screen_stale = true
  }

  :done
}

fn Model.respell(edit self, topic: Topic, naming: Naming, ticked: [Topic]) -> Outcome {
  previous = @naming(topic)
  if @rulings.get(topic) is some(spelling) and naming.term != previous.term {
    sharers = Topic.all.filter(it => it != topic and @rulings.get(it)?.word == spelling.word)
    if sharers.any(it => not ticked.has(it)) { return :invalid }
    for edit asked in @queries {
      if asked.topic != topic { continue }
      asked.is_screen_stale = true
      if asked.status is :waiting { continue }
      asked.status = :returned
      asked.respelled_from.push(previous)
    }
  }

  @namings[topic] = naming
  :done
}

fn Model.confirm(edit self, at: Size, sender: Translator) -> Outcome {
  if not @is_on_book(sender) { return :not_found }
  edit asked = @queries[at]
  if asked.asker != sender { return :forbidden }
  if asked.status is :waiting or asked.is_screen_stale { return :invalid }
  asked.status = :confirmed
  asked.last_confirmed = @rulings.get(asked.topic)
  asked.to_replace = none
  asked.respelled_from.clear()
  :done
}

fn Model.withdraw(edit self, at: Size, sender: Translator) -> Outcome {
  if not @is_on_book(sender) { return :not_found }
  if @queries[at].asker != sender { return :forbidden }
  if @queries[at].status is not :waiting { return :invalid }
  @queries.remove(at)
  :done
}

fn Model.uphold(edit self, at: Size) -> Outcome {
  if @queries[at].status is not :waiting or not @rulings.has(@queries[at].topic) { return :invalid }
  @queries[at].status = :ruled
  :done
}

fn Model.refile(edit self, at: Size, topic: Topic) -> Outcome {
  if @queries[at].status is not :waiting { return :invalid }
  @queries[at].topic = topic
  :done
}

fn Model.tray(self, owner: Translator?, tray: Tray) -> List<Asked> {
  @queries.filter(it => owner == @editor or owner == it.asker).filter(it => match tray {
    :waiting => it.status is :waiting
    :to_confirm => it.status is :ruled | :returned and owner == it.asker
    :with_translators =>
      it.status is :ruled | :returned and owner != it.asker and @is_on_book(it.asker)
    :confirmed => it.status is :confirmed
    :near_pairs => false
  })
}

fn Model.standing(self, topic: Topic) -> Standing {
  if @tray(@editor, :waiting).any(it => it.topic == topic) { return :queried }
  unconfirmed = @tray(@editor, :to_confirm) + @tray(@editor, :with_translators)
  if unconfirmed.any(it => it.topic == topic) { return :to_confirm }
  if @rulings.has(topic) { :settled } else { :no_ruling }
}

fn wording_of(spelling: Spelling) -> Wording { Text(spelling.text) }

fn client_of(real: Cast, person: Translator?) -> TestClient {
  match person {
    none => real.hala
    some(:rami) => real.rami
    some(:nour) => real.nour
  }
}

// Cast's helpers act as Hala, so this puts the book's editor in her place.
fn under_editor(real: Cast, model: Model) -> Cast {
  Cast { ..real, hala: client_of(real, model.editor) }
}

fn outcome<T: Owned>(sender: TestClient, call: ExportCall<T>) -> Outcome {
  _ = sender.send(call) catch e {
    return Outcome.from_name(e.kind.name) else panic("an unexpected kind of failure")
  }

  :done
}

fn Model.load(self, real: Cast, at: Size) -> Footing {
  asked = @queries[at]
  shown = real.dossier(@name(asked.topic)).queries.map(it => it.footing)
  shown.first_where(it => it.query_id == asked.screen.query_id) else panic("the query is lost")
}

fn Model.reload(edit self, real: Cast, at: Size) {
  @queries[at].screen = @load(real, at)
  @queries[at].is_screen_stale = false
}

fn take_step(real: Cast, edit model: Model, step: Step) {
  match step {
    :ask(topic, asker, proposal) => {
      sent = outcome(client_of(real, asker), real.asking(model.name(topic), wording_of(proposal)))
      if_on_book: Outcome = if model.editor == asker { :forbidden } else { :done }
      expect sent == if model.is_on_book(asker) { if_on_book } else { :not_found }
      if sent is not :done { return }
      screen = real.seen(client_of(real, asker), model.name(topic)).value
      model.queries.push(Asked { topic, asker, proposal, screen })
    }
    :confirm(pick, sender, reloads_first) => {
      at = model.position(pick) else return
      if reloads_first { model.reload(real, at) }
      call = Server.queries.confirm(real.book, Seen.of(model.queries[at].screen))
      expect outcome(client_of(real, sender), call) == model.confirm(at, sender)
    }
    :withdraw(pick, sender) => {
      at = model.position(pick) else return
      call = Server.queries.withdraw(real.book, model.queries[at].screen.query_id)
      expect outcome(client_of(real, sender), call) == model.withdraw(at, sender)
    }
    :rule(topic, spelling, ticked) => {
      call = real.ruling(model.name(topic), wording_of(spelling), ticked.map(it => model.name(it)))
      expect outcome(real.hala, call) == model.rule(topic, spelling, ticked)
    }
    :respell(topic, naming, ticked) => {
      call =
        real.respelling(model.name(topic), name_of(topic, naming), ticked.map(it => model.name(it)))
      expect outcome(real.hala, call) == model.respell(topic, naming, ticked)
    }
    :uphold(pick) => {
      at = model.position(pick) else return
      call = Server.queries.uphold(real.book, Seen.of(model.load(real, at)), "")
      expect outcome(real.hala, call) == model.uphold(at)
    }
    :refile(pick, topic) => {
      at = model.position(pick) else return
      seen = Seen.of(model.load(real, at))
      expect outcome(real.hala, Server.queries.refile(real.book, seen, model.name(topic)))
        == model.refile(at, topic)
      model.reload(real, at)
    }
    :change_team(absent) => {
      // An editor doesn't add or remove themselves.
      if model.editor is not none and [absent, model.absent].has(model.editor) { return }
      if model.absent is some(back) {
        real.hala.send(Server.team.add(real.book, "{back.name}@example.com"))
      }

      if absent is some(leaver) { real.take_off(leaver.name) }
      model.absent = absent
    }
    :hand_over(editor) => {
      real.hand_over_to(editor?.name else "hala")
      model.editor = editor
    }
  }
}

fn compare_card(model: Model, card: Card, asked: Asked) {
  expect card.term == model.name(asked.topic) and card.asker == asked.asker.name
  expect card.status == asked.status
  expect card.question.proposal == asked.proposal.text

  is_waiting = asked.status is :waiting
  answer = if is_waiting { none } else { model.rulings.get(asked.topic) }
  replaced = if asked.to_replace != answer { asked.to_replace } else { none }
  expect card.answer?.wording == answer?.text and card.answer?.replaces == replaced?.text

  earlier = asked.respelled_from.filter(it => it.term != model.naming(asked.topic).term)
  expect (card.answer?.earlier_names else []) == earlier.map(it => Text(name_of(asked.topic, it)))

  flagged: List<Topic> = if is_waiting { model.clashes(asked.topic, asked.proposal) } else { [] }
  expect card.clashes.map(it => it.name).sorted()
    == flagged.map(it => Text(model.name(it))).sorted()
}

fn compare_desk(real: Cast, model: Model, owner: Translator?) {
  viewer = client_of(real, owner)
  badges = viewer.send(Server.books.mine()).map(it => it.to_do)
  if not model.is_on_book(owner) {
    expect badges.is_empty() and outcome(viewer, Server.desk.open(real.book, none, 1)) is :not_found
    return
  }

  (waiting, to_confirm) = (model.tray(owner, :waiting), model.tray(owner, :to_confirm))
  to_rule_on = if owner == model.editor { waiting.size } else { 0 }
  expect badges == [ToDo { to_rule_on, to_confirm: to_confirm.size }]
  counts = Counts {
    waiting: waiting.size,
    to_confirm: to_confirm.size,
    with_translators: model.tray(owner, :with_translators).size,
    confirmed: model.tray(owner, :confirmed).size,
    returned: to_confirm.count(it => it.status is :returned),
    clashing: waiting.count(it => not model.clashes(it.topic, it.proposal).is_empty()),
    near_pairs: 0,
  }

  for tray in Tray.all.filter(it => it is not :near_pairs) {
    var first_page = model.tray(owner, tray)
    if tray is :confirmed { first_page.reverse() }
    first_page.truncate(20)

    shown = viewer.send(Server.desk.open(real.book, tray, 1))
    expect shown.counts == counts
    expect shown.cards.map(it => it.footing.query_id) == first_page.map(it => it.screen.query_id)
    for i, card in shown.cards { compare_card(model, card, first_page[i]) }
  }
}

fn compare_desks(real: Cast, model: Model) {
  compare_desk(real, model, none)
  for translator in Translator.all { compare_desk(real, model, translator) }
  for entry in client_of(real, model.editor).send(Server.glossary.list(real.book)) {
    topic = Topic.all.first_where(it => model.name(it) == entry.name)
      else panic("nobody raised that term")
    expect entry.wording == (model.rulings.get(topic)?.text else "")
    expect entry.standing == model.standing(topic)
  }
}

test "the desk agrees with a plain model" (steps: [Step; 60]) with scenarios {
  set_time_limit(5m)
  play(() => {
    real = Cast()
    var model = Model {}
    for step in steps {
      take_step(under_editor(real, model), edit model, step)
      compare_desks(real, model)
    }

    kill()
    start([])
    compare_desks(real, model)
    last = under_editor(real, model)
    for topic in Topic.all {
      expect last.statuses(model.name(topic))
        == model.queries.filter(it => it.topic == topic).map(it => it.status)
      expect last.dossier(model.name(topic)).rulings.first()?.wording
        == model.rulings.get(topic)?.text
    }
  })
}

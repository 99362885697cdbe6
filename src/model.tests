// Plays generated days at the desk against the server and against a plain model, which has no
// ruling numbers and never compares Arabic.
import server/scenarios
import ./cast { Cast }
import ./main { play }
import ./query { Status }
import ./term { Name, Wording }

type Topic = science | flag | knowledge

table Spelling | text: Str | word: Int {
  plain        | "علم"     | 1
  vowelled     | "عِلْم"     | 1
  stretched    | "عـلم"    | 1
  other        | "راية"    | 2
}

type Step =
  | ask(topic: Topic, by_rami: Bool)
  | confirm(topic: Topic, by_rami: Bool)
  | rule(topic: Topic, spelling: Spelling, ticked: [Topic; 2])

data Asked { topic: Topic, by_rami: Bool, status: Status }

data Model { rulings: Map<Topic, Spelling> = Map(), queries: List<Asked> = [] }

fn name_of(topic: Topic) -> Name { Text(topic.name) }

// Returns whether the ruling is given.
fn Model.rule(edit self, topic: Topic, spelling: Spelling, ticked: [Topic]) -> Bool {
  previous = @rulings.get(topic)
  meets_unticked =
    @rulings.any((other, given) => given.word == spelling.word and not ticked.has(other))
  if previous == spelling or (previous?.word != spelling.word and meets_unticked) { return false }

  @rulings[topic] = spelling
  for edit asked in @queries {
    if asked.topic == topic {
      asked.status = if asked.status is :waiting { :ruled } else { :returned }
    }
  }

  true
}

fn take_step(desk: Cast, edit model: Model, step: Step) {
  match step {
    :ask(topic, by_rami) => {
      desk.ask(if by_rami { desk.rami } else { desk.nour }, name_of(topic), "علم")
      model.queries.push(Asked { topic, by_rami, status: :waiting })
    }
    :confirm(topic, by_rami) => {
      latest =
        model.queries.find_last_where(it => it.topic == topic and it.by_rami == by_rami) else return
      is_refused = desk.confirm(if by_rami { desk.rami } else { desk.nour }, name_of(topic)) fails e
        and e.kind is :invalid
      expect is_refused == (model.queries[latest].status is :waiting)
      if not is_refused { model.queries[latest].status = :confirmed }
    }
    :rule(topic, spelling, ticked) => {
      wording: Wording = Text(spelling.text)
      is_refused =
        desk.rule(name_of(topic), wording, ticked.map(name_of)) fails e and e.kind is :invalid
      expect model.rule(topic, spelling, ticked) != is_refused
    }
  }
}

test "the desk agrees with a plain model" (steps: [Step; 16]) with scenarios {
  set_time_limit(5m)
  play(() => {
    desk = Cast()
    var model = Model {}
    for step in steps { take_step(desk, edit model, step) }

    for topic in Topic.all {
      expect desk.statuses(name_of(topic))
        == model.queries.filter(it => it.topic == topic).map(it => it.status)
      expect desk.dossier(name_of(topic)).rulings.first()?.wording == model.rulings.get(topic)?.text
    }
  })
}

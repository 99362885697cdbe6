// Tells the editor whose queries a new ruling would send back.
import ../../share/repeats { without_repeats }
import ../../src/cards { Card }

pub view GoingBack(queries: [Card]) {
  live answered = queries.filter(it => it.status is not :waiting and not it.asker_has_left)
  live askers = without_repeats(@answered.map(it => it.asker))

  if not @answered.is_empty() {
    <p>
      "A change sends {@answered.size.with_noun("query", "queries")} back to "
      <bdi>{@askers.join(", ")}</bdi> "."
    </p>
  }
}

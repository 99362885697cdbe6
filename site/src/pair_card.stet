// A near pair, as the editor's desk lists it, and as its terms' screens name it once it's accepted.
import calls
import icons { Icon }
import ../../share/arabic
import ../../share/nearness
import ../../src/near_pairs { NearPair, PairedTerm }
import ./wording { Arabic, InLine }

pub view PairCard(book_id: Text, pair: NearPair) {
  live decision = calls.deciding_on(pair.pairing)

  <article class="card pair">
    <dl class="wordings">
      <Side book_id={book_id} side={pair.first} other={pair.second}/>
      <Side book_id={book_id} side={pair.second} other={pair.first}/>
    </dl>
    <button
      aria-label="Accept {pair.first.name} and {pair.second.name}"
      on.click={await Server.near_pairs.accept(book_id, @decision.seen)}
    >
      <Icon name={icons.check}/>"Accept"
    </button>
  </article>
}

// A form that's near one of the other term's is boxed, and says so.
view Side(book_id: Text, side: PairedTerm, other: PairedTerm) {
  // The two terms share no word, so forms that have one outline are near.
  live outlines = other.forms.map(it => outline_of(it))

  <div>
    <dt><a class="term" dir="auto" href="/books/{book_id}/terms/{side.id}">{side.name}</a></dt>
    <dd>
      <span class="forms">
        for i, spelling in side.forms key i {
          if @outlines.has(outline_of(spelling)) {
            <mark><small>"near "</small><Arabic text={spelling}/></mark>
          } else {
            <Arabic text={spelling}/>
          }
        }
      </span>
    </dd>
  </div>
}

fn outline_of(spelling: Str) -> Text { nearness.outline(arabic.bare(spelling)) }

// The screen's own term is the pair's first.
pub view AcceptedPair(book_id: Text, pair: NearPair, is_editor: Bool) {
  live decision = calls.deciding_on(pair.pairing)

  <div class="row accepted">
    <p>
      "Accepted as near "
      <a dir="auto" href="/books/{book_id}/terms/{pair.second.id}">{pair.second.name}</a>
      ", which is " <InLine forms={pair.second.forms}/>
    </p>
    if is_editor {
      <button
        class="ghost small"
        aria-label="Take back the acceptance of {pair.second.name}"
        on.click={await Server.near_pairs.take_back(book_id, @decision.seen)}
      >
        "Take back"
      </button>
    }
  </div>
}

// A near pair, as the editor's desk lists it.
import ../../src/glossary { Rival }
import ../../src/near_pairs { NearPair }
import ./wording { FormList }

pub view PairCard(book_id: Text, pair: NearPair) {
  <article class="card pair">
    <dl class="wordings">
      <Side book_id={book_id} side={pair.first}/>
      <Side book_id={book_id} side={pair.second}/>
    </dl>
  </article>
}

view Side(book_id: Text, side: Rival) {
  <div>
    <dt><a class="term" dir="auto" href="/books/{book_id}/terms/{side.id}">{side.name}</a></dt>
    <dd><FormList forms={side.forms}/></dd>
  </div>
}

// One query, with its answer and what the reader may do about it.
import text_search
import widgets/relative_time { RelativeTime }
import ../../share/form_lists { forms_of }
import ../../src/cards { Answer, Card }
import ../../src/query { Status }
import ./query_buttons { QueryButtons }
import ./wording { Arabic, ClashWarning, FormList, NearWarning, Prose, TakenBy }

table status_label(status: Status) -> Str {
  :waiting   => "Awaiting a ruling"
  :ruled     => "Ruling to confirm"
  :returned  => "Correction to confirm"
  :confirmed => "Confirmed"
}

table tone(status: Status) -> Literal {
  :waiting   => ""
  :ruled     => "primary"
  :returned  => "danger"
  :confirmed => "success"
}

fn reply_label(answer: Answer) -> Text {
  number = answer.replied_under else return "The editor's reply"
  "The editor's reply, given under ruling {number}"
}

// It's laid out like a facing-page edition, with the source on the left and the Arabic on the
// right. On a term's own screen, it leaves out the term's name and guidance.
pub view QueryCard(book_id: Text, card: Card, is_editor: Bool, names_term: Bool = false) {
  <article class="card query" tabindex="-1">
    <div class="row">
      if names_term {
        <h3>
          <a class="term" href="/books/{book_id}/terms/{card.footing.term_id}">{card.term}</a>
        </h3>
      }
      <Byline card={card}/>
      <span class="end badge {tone(card.status)}">{status_label(card.status)}</span>
    </div>
    if card.answer is some(answer) and not answer.earlier_names.is_empty() {
      <p class="respelled">
        "The term was respelled from "
        for i, name in answer.earlier_names key i {
          if i > 0 { ", then from " }
          "“" <bdi>{name}</bdi> "”"
        }
        "."
      </p>
    }
    <div class="facing">
      <div class="stack">
        <Quotation sentence={card.question.sentence} term={card.term}/>
        <Remark label="Reasoning" text={card.question.comment}/>
        if card.answer is some(answer) {
          if names_term { <Remark label="Guidance" text={answer.guidance}/> }
          <Remark label={reply_label(answer)} text={answer.reply}/>
        }
      </div>
      <Wordings
        proposal={card.question.proposal}
        answer={card.answer}
        is_returned={card.status is :returned}
      />
    </div>
    if not card.clashes.is_empty() {
      <ClashWarning>
        for rival in card.clashes { <TakenBy rival={rival}/> }
      </ClashWarning>
    }
    <NearWarning near={card.near}/>
    <QueryButtons book_id={book_id} card={card} is_editor={is_editor} links_to_term={names_term}/>
  </article>
}

view Byline(card: Card) {
  <p class="muted byline">
    <bdi>{card.asker}</bdi>
    if card.asker_has_left { " (has left the book)" }
    if not card.question.place.is_blank() { " · " <bdi>{card.question.place}</bdi> }
    " · " <RelativeTime at={card.asked_at} is_past={true}/>
  </p>
}

// Marks the term wherever the sentence has it.
view Quotation(sentence: Str, term: Str) {
  live spans = text_search.find_all(sentence, term.trim())

  <blockquote class="prose" dir="auto">
    for i, span in @spans key i {
      {sentence[(@spans.get(i - 1)?.end else 0)..span.start]}
      <mark>{sentence[span.start..span.end]}</mark>
    }
    {sentence[(@spans.last()?.end else 0)..]}
  </blockquote>
}

view Wordings(proposal: Str, answer: Answer?, is_returned: Bool) {
  <dl class="wordings">
    <div><dt>"Proposed"</dt><dd><Arabic text={proposal}/></dd></div>
    if answer is some(given) {
      if not given.replaces.is_empty() {
        <div><dt>"Was ruled"</dt><dd class="muted"><FormList forms={given.replaces}/></dd></div>
      }
      if not given.dropped.is_empty() {
        <div class="dropped">
          <dt>"Dropped"</dt><dd class="muted"><FormList forms={given.dropped}/></dd>
        </div>
      }
      <div class="ruled">
        <dt>
          if is_returned { "Now ruled" } else { "Ruled" }
        </dt>
        <dd><FormList forms={forms_of(given.wording, given.extra_forms)}/></dd>
      </div>
    }
  </dl>
}

view Remark(label: Str, text: Str) {
  if not text.is_blank() {
    <p><strong>"{label}: "</strong><Prose text={text}/></p>
  }
}

// The part of the People screen in which an admin hands a book to another editor.
import calls
import ../../src/handover { Assignment }
import ../../src/people { Person }

pub view HandoverList(everyone: [Person]) {
  live assignments = Server.handover.list()
  live editors = everyone.filter(it => it.role is not :translator and not it.is_disabled)

  if @assignments is some(assignments) and not assignments.is_empty() {
    <h2>"Books and their editors"</h2>
    <p class="muted">"A new editor gets the queries and rulings, but not the last one's notes."</p>
    <ul class="list">
      for assignment in assignments {
        <HandoverRow assignment={assignment} editors={@editors}/>
      }
    </ul>
  }
}

view HandoverRow(assignment: Assignment, editors: [Person]) {
  live decision = calls.deciding_on(assignment)

  <li>
    <div>
      <bdi>{assignment.title}</bdi><small>"Edited by " <bdi>{assignment.editor}</bdi></small>
    </div>
    <form
      class="row"
      on.submit={
        await Server.handover.give(@decision.seen, form)
        form.reset()
      }
    >
      <div>
        <select name="editor_id" aria-label="New editor of {assignment.title}" required>
          <option value="">"Choose an editor"</option>
          for editor in editors if editor.id != assignment.editor_id {
            <option value={editor.id}>{editor.name}</option>
          }
        </select>
      </div>
      <button aria-label="Hand over {assignment.title}">"Hand over"</button>
    </form>
  </li>
}

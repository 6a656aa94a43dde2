// A tutor's note to a child, as each of them sees it.
import drafts
import editing { Draft }
import icons { Icon }
import widgets/toasts
import ../../src/notes { NoteText }

pub view PinnedNote(text: Str) {
  if not text.is_blank() {
    <aside class="note" aria-label="Note from your tutor">
      <Icon name={icons.mail}/>
      <p><b>"Your tutor says: "</b>{text}</p>
    </aside>
  }
}

pub view NoteForm(child_id: Str, child_name: Str, saved: NoteText) {
  var draft = Draft.of(saved)

  <form
    class="card"
    edits={edit @draft}
    key={child_id}
    on.submit={
      await Server.notes.write(child_id, form)
      toasts.show("Saved", kind: :success)
    }
  >
    <label>
      "A note for {child_name}"
      <textarea
        value={edit @draft}
        placeholder="It shows above their dragon until you clear it."
      ></textarea>
    </label>
    <button class="primary">"Save note"</button>
    <drafts.Autosave name="note"/>
  </form>
}

// The screens where a tutor sets a sheet of homework, or changes one.
import drafts
import editing { Draft }
import icons { Icon }
import router
import ../../share/levels { default_level }
import ../../share/sheets { Sheet, max_problems, muddles_shown, suggested_problems }
import ../../share/subtraction { Problem }
import ../../src/homework
import ./homework_screen { Coverage }
import ./layout { Field, TutorShell }
import ./level_options { LevelOptions }
import ./wording

view NewSheet() at "/homework/new" in TutorShell {
  var draft = Draft<Sheet>.blank().preset((edit sheet) => { _ = sheet.problems.add() })

  <title>"Set homework"</title>
  <h1>"Set homework"</h1>
  <form
    class="card"
    edits={edit @draft}
    key={1}
    on.submit={
      await Server.homework.add(form)
      form.reset()
      router.push("/homework")
    }
  >
    <drafts.Autosave name="sheet"/>
    <SheetFields sheet={edit @draft}/>
  </form>
}

view EditSheet(id: Text) at "/homework/{id}" in TutorShell {
  live saved = await Server.homework.one(id)
  var draft = Draft.of(@saved)

  <title>"Edit homework"</title>
  <h1>"Edit homework"</h1>
  <form
    class="card"
    edits={edit @draft}
    key={id}
    on.submit={
      await Server.homework.update(id, form)
      router.push("/homework")
    }
  >
    <drafts.Autosave name="sheet"/>
    <SheetFields sheet={edit @draft}/>
  </form>
}

view SheetFields(edit sheet: Draft<Sheet>) {
  var level = default_level  // This is only for the suggestions, and isn't saved.
  live problems = @sheet.problems.filter_map(row => row.value())

  // Blank rows make way for the suggestions, and the rest stay.
  fn suggest() {
    @sheet.problems.retain(row => not (row.top.text().is_blank() and row.bottom.text().is_blank()))
    for problem in suggested_problems(@level) {
      if @sheet.problems.size < max_problems and not @problems.has(problem) {
        @sheet.problems.add().set(problem)
      }
    }
  }

  <Field label="Title" value={edit @sheet.title} required autocomplete="off"/>
  for i, _ in @sheet.problems key i {
    <ProblemRow
      number={i + 1}
      problem={edit @sheet.problems[i]}
      on.remove={_ = @sheet.problems.remove(i)}
    />
  }
  <div class="row">
    <button
      type="button"
      disabled={@sheet.problems.size >= max_problems}
      on.click={_ = @sheet.problems.add()}
    >
      <Icon name={icons.plus}/>"Add a problem"
    </button>
    <div class="row">
      <button type="button" on.click={suggest()}>
        <Icon name={icons.lightbulb}/>"Suggest problems"
      </button>
      <span class="suggested-level">
        "for"
        <select aria-label="Level for suggestions" value={edit @level}>
          <LevelOptions/>
        </select>
      </span>
    </div>
  </div>
  if not @problems.is_empty() { <Coverage problems={@problems}/> }
  <footer>
    <button
      type="button"
      on.click={
        form.reset()
        router.push("/homework")
      }
    >
      "Cancel"
    </button>
    <button class="primary">"Save"</button>
  </footer>
}

view ProblemRow(number: Int, edit problem: Draft<Problem>, on.remove) {
  <div class="problem">
    <input aria-label="Top number {number}" inputmode="numeric" value={edit @problem.top} required/>
    "−"
    <input
      aria-label="Bottom number {number}"
      inputmode="numeric"
      value={edit @problem.bottom}
      required
    />
    // The next row moves up under the pointer, where a double click would remove it too.
    <button
      type="button"
      class="ghost icon"
      aria-label="Remove problem {number}"
      on.click={if event.click_count <= 1 { on.remove() }}
    >
      <Icon name={icons.x}/>
    </button>
    if @problem.value() is some(finished) {
      <span class="catches">
        <small>"Catches"</small>
        shown = muddles_shown([finished])
        if shown.is_empty() { <small>"no muddle"</small> }
        for muddle in shown { <span class="badge">{wording.title(muddle)}</span> }
      </span>
    }
  </div>
}

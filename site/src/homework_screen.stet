// The tutor's list of homework sheets.
import calls
import icons { Icon }
import widgets/dialog
import widgets/relative_time { RelativeTime }
import ../../share/methods { muddles }
import ../../share/sheets { muddles_shown }
import ../../share/subtraction { Problem }
import ../../src/homework { ListedSheet }
import ./layout { TutorShell }
import ./wording

view HomeworkScreen() at "/homework" in TutorShell {
  live listed = await Server.homework.list()

  <title>"Homework"</title>
  <header>
    <hgroup>
      <h1>"Homework"</h1>
      <p>"Every dragon does every sheet, and does it again whenever it learns something."</p>
    </hgroup>
    <a class="button primary" href="/homework/new"><Icon name={icons.plus}/>"Set homework"</a>
  </header>
  if @listed.is_empty() {
    <p class="empty">
      "There's no homework yet. A sheet lets the children see where their dragons go wrong."
    </p>
  }
  <div class="stack" tabindex="-1">
    for one in @listed { <SheetCard listed={one}/> }
  </div>
}

view SheetCard(listed: ListedSheet) {
  live sheet = listed.sheet
  live decision = calls.deciding_on(listed)

  fn remove() {
    if await dialog.confirm("Remove “{@sheet.title}”?", accept: "Remove", is_destructive: true) {
      await Server.homework.remove(@decision.seen)
    }
  }

  <article class="card stack">
    <div class="row">
      <h2>{@sheet.title}</h2>
      <small class="muted"><RelativeTime at={listed.set_at} is_past={true}/></small>
      <a class="button ghost end" href="/homework/{listed.id}" aria-label="Edit {@sheet.title}">
        "Edit"
      </a>
      <button class="ghost" aria-label="Remove {@sheet.title}" on.click={await remove()}>
        "Remove"
      </button>
    </div>
    <ul class="problems">
      for i, problem in @sheet.problems key i { <li>{problem.text()}</li> }
    </ul>
    <Coverage problems={@sheet.problems}/>
  </article>
}

// Warns of any muddle that could get full marks on these problems.
pub view Coverage(problems: List<Problem>) {
  live shown = muddles_shown(problems)
  live hidden = muddles.filter(muddle => not @shown.has(muddle))

  if @hidden.is_empty() {
    <p class="coverage success">"Only a fully grown dragon can get full marks."</p>
  } else {
    <p class="coverage warning">
      "These muddles would still get full marks: {@hidden.map(wording.title).join(", ")}."
    </p>
  }
}

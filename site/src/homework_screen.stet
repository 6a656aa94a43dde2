// The tutor's list of homework sheets.
import calls
import icons { Icon }
import widgets/dialog
import widgets/relative_time { RelativeTime }
import ../../share/levels { Level }
import ../../share/sheets { muddles_missed, problems_at }
import ../../share/subtraction { Problem }
import ../../src/homework { ListedSheet }
import ./layout { TutorShell }
import ./wording

view HomeworkScreen() at "/homework" in TutorShell {
  live listed = await Server.homework.list()

  <title>"Homework"</title>
  <header>
    <hgroup>
      <h1>"Homework"</h1>
      <p>
        "Every dragon does the problems within its level, and does them again whenever it learns something."
      </p>
    </hgroup>
    <a class="button primary" href="/homework/new"><Icon name={icons.plus}/>"Set homework"</a>
  </header>
  if @listed.is_empty() {
    <p class="empty">
      "There's no homework yet. A sheet lets the children see where their dragons go wrong."
    </p>
  }
  <div class="stack" tabindex="-1">
    for one in @listed { <SheetCard listed={one}/> }
  </div>
}

view SheetCard(listed: ListedSheet) {
  live sheet = listed.sheet
  live decision = calls.deciding_on(listed)

  fn remove() {
    if await dialog.confirm("Remove “{@sheet.title}”?", accept: "Remove", is_destructive: true) {
      await Server.homework.remove(@decision.seen)
    }
  }

  <article class="card stack">
    <div class="row">
      <h2>{@sheet.title}</h2>
      <small class="muted"><RelativeTime at={listed.set_at} is_past={true}/></small>
      <a class="button ghost end" href="/homework/{listed.id}" aria-label="Edit {@sheet.title}">
        "Edit"
      </a>
      <button class="ghost" aria-label="Remove {@sheet.title}" on.click={await remove()}>
        "Remove"
      </button>
    </div>
    <ul class="problems">
      for i, problem in @sheet.problems key i { <li>{problem.text()}</li> }
    </ul>
    <Coverage problems={@sheet.problems}/>
  </article>
}

// Says how many of these problems each level gets, and warns of any muddle that could get full
// marks.
pub view Coverage(problems: List<Problem>) {
  <ul class="coverage">
    for level in Level.all key level {
      count = problems_at(level, problems).size
      missed = muddles_missed(level, problems)
      <li>
        <b>
          "{level.label} gets {if count == 0 { "none" } else { count.with_noun("problem", "problems") }}. "
        </b>
        if count == 0 {
          <span class="muted">"Its dragons leave this sheet out."</span>
        } else if missed.is_empty() {
          <span class="success">"Only a fully grown dragon can get full marks."</span>
        } else {
          <span class="warning">
            "These muddles would still get full marks: {missed.map(wording.title).join(", ")}."
          </span>
        }
      </li>
    }
  </ul>
}

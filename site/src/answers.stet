// A dragon's answers to the homework, marked.
import icons { Icon }
import ../../share/sheets { Sheet, score }
import ../../share/subtraction { Problem }
import ../../src/homework { ListedSheet }
import ../../src/summary { Summary }
import ./sum { DragonSum }
import ./watch { Watch }

pub view Answers(dragon: Summary, sheets: List<ListedSheet>) {
  var watching: List<Problem> = []

  if sheets.is_empty() {
    <p class="empty">"The tutor hasn't set any homework yet."</p>
  }
  for i, listed in sheets {
    <MarkedSheet
      dragon={dragon}
      sheet={listed.sheet}
      is_newest={i == 0}
      on.watch={@watching = value}
    />
  }
  if not @watching.is_empty() {
    <Watch dragon={dragon} problems={@watching} on.close={@watching = []}/>
  }
}

// `on.watch` is given the problem that was chosen, and those after it.
view MarkedSheet(dragon: Summary, sheet: Sheet, is_newest: Bool, on.watch: List<Problem>) {
  live right = score(dragon.method, sheet.problems)
  live has_full_marks = @right == sheet.problems.size

  <details class="sheet" open={is_newest}>
    <summary>
      <span class="title">{sheet.title}</span>
      <span class="badge score" class.success={@has_full_marks}>
        "{@right} of {sheet.problems.size} right"
      </span>
    </summary>
    <div class="tiles">
      for i, problem in sheet.problems key i {
        is_right = dragon.method.solves(problem)
        <button
          class="plain tile"
          class.right={is_right}
          aria-label="Watch {problem.text()}, marked {if is_right { "right" } else { "wrong" }}"
          on.click={on.watch(sheet.problems[i..])}
        >
          <span class="mark">
            <Icon name={if is_right { icons.check } else { icons.x }}/>
          </span>
          <DragonSum method={dragon.method} problem={problem}/>
          <small><Icon name={icons.play}/>"Watch"</small>
        </button>
      }
    </div>
    if @has_full_marks and dragon.method is not :correct {
      <p class="muted">
        "Full marks! But {dragon.name} has a muddle that these problems don't show."
      </p>
    }
  </details>
}

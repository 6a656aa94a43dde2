// A dragon's answers to the homework, marked.
import icons { Icon }
import ../../share/levels { Level }
import ../../share/sheets { Problems, Sheet, problems_at, score }
import ../../share/subtraction { Problem }
import ../../src/homework { ListedSheet }
import ../../src/summary { Summary }
import ./sum { DragonSum }
import ./watch { Watch }

// Key this by the dragon's number, or another dragon would carry on with the problems being
// watched.
pub view Answers(dragon: Summary, sheets: List<ListedSheet>) {
  var watching: List<Problem> = []
  live own_sheets = sheets.filter_map(listed => cut_to_level(listed, dragon.level))

  if sheets.is_empty() {
    <p class="empty">"The tutor hasn't set any homework yet."</p>
  } else if @own_sheets.is_empty() {
    <p class="empty">"The tutor hasn't set any homework for {dragon.name}'s level yet."</p>
  }
  for i, listed in @own_sheets {
    <MarkedSheet
      dragon={dragon}
      sheet={listed.sheet}
      is_newest={i == 0}
      on.watch={@watching = value}
    />
  }
  if not @watching.is_empty() {
    <Watch dragon={dragon} problems={@watching} on.close={@watching = []}/>
  }
}

// The sheet with just the problems that are within the level, or none if there aren't any.
fn cut_to_level(listed: ListedSheet, level: Level) -> ListedSheet? {
  problems = try Problems.of(problems_at(level, listed.sheet.problems))
  ListedSheet { ..listed, sheet: Sheet { ..listed.sheet, problems } }
}

// `on.watch` is given the problem that was chosen, and those after it.
view MarkedSheet(dragon: Summary, sheet: Sheet, is_newest: Bool, on.watch: List<Problem>) {
  live right = score(dragon.method, sheet.problems)
  live has_full_marks = @right == sheet.problems.size

  <details class="sheet" open={is_newest}>
    <summary>
      <span class="title">{sheet.title}</span>
      <span class="badge score" class.success={@has_full_marks}>
        "{@right} of {sheet.problems.size} right"
      </span>
    </summary>
    <div class="tiles">
      for i, problem in sheet.problems key i {
        is_right = dragon.method.solves(problem)
        <button
          class="plain tile"
          class.right={is_right}
          aria-label="Watch {problem.text()}, marked {if is_right { "right" } else { "wrong" }}"
          on.click={on.watch(sheet.problems[i..])}
        >
          <span class="mark">
            <Icon name={if is_right { icons.check } else { icons.x }}/>
          </span>
          <DragonSum method={dragon.method} problem={problem}/>
          <small><Icon name={icons.play}/>"Watch"</small>
        </button>
      }
    </div>
    if @has_full_marks and not dragon.method.is_grown() {
      <p class="muted">
        "Full marks! But {dragon.name} has a muddle that these problems don't show."
      </p>
    }
  </details>
}

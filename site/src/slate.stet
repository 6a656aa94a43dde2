// Where a child makes up a problem, works it out, and shows it to their dragon.
import calls
import icons { Icon }
import storage
import ../../share/subtraction { Example, Fault, Place, Problem }
import ../../src/den { Outcome }
import ../../src/summary { Summary }
import ./scribble { Scribble, Work, read_problem }
import ./sum { Columns }

pub view Slate(dragon: Summary, edit fault: Fault?, on.outcome: Outcome, on.ask: Problem) {
  // This outlasts a link and a reload. It's the child's own, and goes when they sign out.
  live kept = storage.slot("slate", Work {}, area: :session)
  live work = @kept.value
  live reading = read_problem(@work.top, @work.bottom, dragon.level)

  // Working is for one problem, so it's wiped when that changes.
  fn set_problem(top: Str, bottom: Str) {
    @kept.set(Work { top, bottom })
    @fault = none
  }

  fn teach() {
    :problem(problem) = @reading else fail calls.invalid("Make up a problem first.")
    if @work.written.gap() is some(place) {
      fail calls.invalid("Write a digit in the {place.name} column.")
    }

    example = Example { problem, working: @work.written.working() }
    outcome = await Server.den.teach(dragon.number, example)
    await on.outcome(outcome)

    // They may have begun another problem while this one was on its way.
    if @reading != :problem(problem) { return }
    if outcome is :sent_back(found) { @fault = found } else { set_problem("", "") }
  }

  // The page's own store of typing is off, since it would bring back digits without their borrows.
  <form class="slate" data-never-store="" on.submit={await teach()}>
    <h2>"Show {dragon.name} an example"</h2>
    <div class="problem">
      <span class="instruction"><b>"1"</b>"Make up a problem"</span>
      <div class="numbers">
        <input
          aria-label="Top number"
          inputmode="numeric"
          autocomplete="off"
          value={@work.top}
          on.input={set_problem(value, @work.bottom)}
        />
        "−"
        <input
          aria-label="Bottom number"
          inputmode="numeric"
          autocomplete="off"
          value={@work.bottom}
          on.input={set_problem(@work.top, value)}
        />
      </div>
    </div>
    <span class="instruction"><b>"2"</b>"Work it out, starting with the ones"</span>
    <div class="paper">
      match @reading {
        :unfinished => <p class="muted">
          "Type two numbers, and they'll line up here. If a column needs more on top, press its Borrow button."
        </p>
        :too_big => <p role="alert">
          "{dragon.name}'s numbers only go up to {dragon.level.max_number}."
        </p>
        :unusable(advice) => <p role="alert">{advice}</p>
        :problem(problem) => <Workings
          problem={problem}
          written={@work.written}
          on.write={@kept.set(Work { ..@work, written: value })}
          marked={@fault?.place}
        />
      }
    </div>
    <footer>
      <button
        type="button"
        class="big"
        disabled={@reading is not :problem(_)}
        on.click={if @reading is :problem(problem) { on.ask(problem) }}
      >
        <Icon name={icons.eye}/>"Let {dragon.name} try it"
      </button>
      <button class="primary big" disabled={@reading is :too_big}>
        <Icon name={icons.sparkles}/>"Teach {dragon.name}"
      </button>
    </footer>
  </form>
}

view Workings(problem: Problem, written: Scribble, marked: Place?, on.write: Scribble) {
  fn write(place: Place, typed: Str) {
    var changed = copy written
    changed.write(place, typed)
    on.write(changed)
    if changed.digits[Int(place)] is none { return }
    if place.left() is some(next)
        and next.is_in(problem.top)
        and changed.digits[Int(next)] is none {
      Window.focus("answer-{next.name}")
    }
  }

  fn toggle_borrow(place: Place) {
    var changed = copy written
    changed.borrows[Int(place)] = not written.borrows[Int(place)]
    on.write(changed)
  }

  <Columns example={Example { problem, working: written.working() }} marked={marked}>
    view above(place) {
      <small class="place-name">{place.name}</small>
      if problem.has_lender(place) {
        <button
          type="button"
          class="borrow"
          aria-label="Borrow for the {place.name}"
          aria-pressed={written.borrows[Int(place)]}
          on.click={toggle_borrow(place)}
        >
          "Borrow"
        </button>
      } else {
        <span class="borrow"></span>
      }
    }
    view answer(place) {
      <input
        id="answer-{place.name}"
        class="digit"
        aria-label="Answer in the {place.name}"
        aria-invalid={marked == place}
        inputmode="numeric"
        autocomplete="off"
        value={written.digits[Int(place)].map(digit => "{digit}") else ""}
        on.input={write(place, value)}
      />
    }
  </Columns>
}

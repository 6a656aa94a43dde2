// Watching a dragon work problems, a digit at a time.
import icons { Icon }
import widgets/dialog
import ../../share/subtraction { Example, Problem }
import ../../src/summary { Summary }
import ./dragon_picture { DragonPicture, Mood }
import ./sum { DragonSum }
import ./thoughts { thought }

// Begins with the first of `problems`, and goes on through the rest.
pub view Watch(dragon: Summary, problems: List<Problem>, on.close) {
  var position = 0

  // How many presses this problem has had. After its last column, one more has it marked.
  var presses = 0

  fn go_on(columns: Int) {
    // They may have scrolled back. The log is reversed, so 0 is its foot.
    Window.scroll("thoughts", 0, 0)
    if @presses < columns {
      @presses += 1
    } else if @position + 1 < problems.size {
      (@position, @presses) = (@position + 1, 0)
    } else {
      on.close()
    }
  }

  problem = problems.get(@position) else return
  steps = dragon.method.steps(problem)
  attempt = dragon.method.work(problem)
  active = steps.get(@presses)?.place

  <dialog.Dialog class="watch" aria-label="{dragon.name} works it out" on.close={on.close()}>
    <div class="row">
      <h2>"{dragon.name} works out {problem.text()}"</h2>
      <button class="ghost icon end" aria-label="Close" on.click={on.close()}>
        <Icon name={icons.x}/>
      </button>
    </div>
    <div class="desk">
      <DragonPicture
        color={dragon.color}
        method={dragon.method}
        level={dragon.level}
        mood={mood(attempt, active is none)}
      />
      <DragonSum method={dragon.method} problem={problem} through={active}/>
    </div>
    <div id="thoughts" class="log" role="log">
      <div class="thoughts">
        for i, step in steps if i <= @presses key i {
          <p class="thought" class.current={i == @presses}>
            <b>"{step.place.name}: "</b>
            {thought(step)}
          </p>
        }
        if active is none {
          <p class="verdict" class.right={attempt.is_right()}>{verdict(attempt)}</p>
        }
      </div>
    </div>
    <button class="primary big" autofocus on.click={go_on(steps.size)}>
      if @presses + 1 < steps.size {
        "Next column"
      } else if active is not none {
        "Is it right?"
      } else if @position + 1 < problems.size {
        "Next problem"
      } else {
        "Done"
      }
    </button>
  </dialog.Dialog>
}

fn mood(attempt: Example, is_marked: Bool) -> Mood {
  if not is_marked { :curious } else if attempt.is_right() { :delighted } else { :puzzled }
}

// The right answer isn't given, since working that out is the child's job.
fn verdict(attempt: Example) -> Text {
  answer = attempt.working.answer()
  fault = attempt.fault() else return "{answer} is right!"
  if answer == attempt.problem.top - attempt.problem.bottom {
    return "{answer} is right, but only by luck. The {fault.place.name} column is muddled."
  }

  "{answer} isn't right. It goes wrong in the {fault.place.name} column."
}

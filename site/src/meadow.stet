// The dragon at home, and what it has to say.
import icons { Icon }
import ../../share/eggs { max_dragons }
import ../../share/levels { Level }
import ../../share/subtraction { Fault }
import ../../src/den { Outcome }
import ../../src/summary { Summary }
import ./dragon_picture { DragonPicture, Mood }
import ./trail { Trail, progress_text }
import ./wording

// What the dragon is responding to. Each clue gives away more than the one before.
pub type Cue = arrival | example(Outcome) | first_clue | second_clue | last_clue

// `fault` is the one that's marked on the slate.
pub view Meadow(dragon: Summary, childs_level: Level, edit cue: Cue, fault: Fault?) {
  live is_grown = dragon.method.is_grown()
  live offers_new_level = childs_level != dragon.level and dragon.number < max_dragons

  <div class="meadow">
    <div id="speech" class="speech" role="status">
      if fault is some(marked) {
        <p class="correction">"Hmm. {wording.advice(marked)}"</p>
        if clue(dragon, @cue) is some(words) {
          <p><small>"A clue about my own muddle: "</small>{words}</p>
        }
      } else {
        <p>{speech(dragon, @cue)}</p>
      }
    </div>
    <div class="portrait">
      <DragonPicture
        color={dragon.color}
        method={dragon.method}
        level={dragon.level}
        mood={mood(@cue)}
      />
    </div>
    <div class="caption" class.grown={@is_grown}>
      <div class="name row">
        <h1>{dragon.name}</h1><span class="badge level">{dragon.level.label}</span>
      </div>
      <p>{progress_text(dragon)}</p>
      if not @is_grown {
        <button disabled={@cue is :last_clue} on.click={@cue = next_clue(@cue)}>
          <Icon name={icons.lightbulb}/>
          if next_clue(@cue) is :first_clue { "Clue" } else { "Bigger clue" }
        </button>
      }
      <Trail dragon={dragon}/>
      if @offers_new_level {
        <p class="offer">
          "You may hatch a new egg, with numbers up to {childs_level.max_number}."
        </p>
      }
      if @is_grown or @offers_new_level {
        <a class="button" href="/egg"><Icon name={icons.egg}/>"New egg"</a>
      }
    </div>
  </div>
}

fn next_clue(cue: Cue) -> Cue {
  match cue {
    :arrival | :example(_) => :first_clue
    :first_clue => :second_clue
    :second_clue | :last_clue => :last_clue
  }
}

// What the dragon says while no column is marked.
fn speech(dragon: Summary, cue: Cue) -> Text {
  if cue is :example(outcome) { return reply(dragon, outcome) }
  clue(dragon, cue) else greeting(dragon)
}

fn clue(dragon: Summary, cue: Cue) -> Text? {
  if dragon.method.is_grown() { return none }
  match cue {
    :arrival | :example(_) => none
    :first_clue => "Here's my way. {wording.belief(dragon.method)}"
    :second_clue => "Try showing me {wording.remedy(dragon.method)}."
    :last_clue => "How would you do {dragon.level.telltale(dragon.method).text()}?"
  }
}

fn greeting(dragon: Summary) -> Text {
  if dragon.method.is_grown() {
    return "I can do any subtraction now{wording.limit(dragon.level)}. Thank you, teacher!"
  }

  if dragon.lesson_count == 0 and dragon.rubbed_out_count == 0 {
    return "Hello! I've never seen a subtraction. Will you show me one?"
  }

  "I have a way that fits all your examples. Can you find a problem that I'd get wrong?"
}

fn reply(dragon: Summary, outcome: Outcome) -> Text {
  is_grown = dragon.method.is_grown()
  match outcome {
    :sent_back(_) => "Hmm. Your last example wasn't quite right. I've marked it in my notebook."
    :repeated => "You've shown me that one before. Try a different one!"
    :brought_back => "I remember that one! I've put its card back in my notebook."
    :no_room if dragon.rubbed_out_count > 0 => "That's right, but my head is full, as I still remember the ones you rubbed out. I only have room for one that I'd get wrong."
    :no_room =>
      "That's right, but my notebook is full. I only have room for one that I'd get wrong."
    :accepted if is_grown => "That's right, and it's just how I'd do it!"
    :accepted => "That's right, and my way gets it too, so I'll keep my way. Try a different kind!"
    :cured(muddle) if is_grown =>
      "{wording.realization(muddle)} Now I can do them all{wording.limit(dragon.level)}!"
    :cured(muddle) =>
      "{wording.realization(muddle)} I have a new way now. I wonder if it always works?"
  }
}

fn mood(cue: Cue) -> Mood {
  match cue {
    :example(:sent_back(_)) => :puzzled
    :example(:cured(_)) => :delighted
    else => :curious
  }
}

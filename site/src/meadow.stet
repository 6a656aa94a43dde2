// The dragon at home, and what it has to say.
import ../../src/den { Outcome }
import ../../src/summary { Summary }
import ./dragon_picture { DragonPicture, Mood }
import ./wording

// `outcome` is what came of the last example that was shown on this screen.
pub view Meadow(dragon: Summary, outcome: Outcome?) {
  <div class="meadow">
    <p id="speech" class="speech" role="status">
      if outcome is some(latest) { {reply(dragon, latest)} } else { {greeting(dragon)} }
    </p>
    <div class="portrait">
      <DragonPicture color={dragon.color} method={dragon.method} mood={mood_after(outcome)}/>
    </div>
    <div class="caption"><h1>{dragon.name}</h1></div>
  </div>
}

fn greeting(dragon: Summary) -> Text {
  if dragon.method is :correct { return "I can do any subtraction now. Thank you, teacher!" }
  if dragon.lesson_count == 0 {
    return "Hello! I've never seen a subtraction. Will you show me one?"
  }

  "I have a way that fits all your examples. Can you find a problem that I'd get wrong?"
}

fn reply(dragon: Summary, outcome: Outcome) -> Text {
  is_grown = dragon.method is :correct
  match outcome {
    :sent_back(fault) => "Hmm. {wording.advice(fault)}"
    :repeated => "You've shown me that one before. Try a different one!"
    :no_room =>
      "That's right, but my notebook is full. I only have room for one that I'd get wrong."
    :accepted if is_grown => "That's right, and it's just how I'd do it!"
    :accepted => "That's right, and my way gets it too, so I'll keep my way. Try a different kind!"
    :cured(muddle) if is_grown => "{wording.realization(muddle)} Now I can do them all!"
    :cured(muddle) =>
      "{wording.realization(muddle)} I have a new way now. I wonder if it always works?"
  }
}

fn mood_after(outcome: Outcome?) -> Mood {
  match outcome {
    some(:sent_back(_)) => :puzzled
    some(:cured(_)) => :delighted
    else => :curious
  }
}

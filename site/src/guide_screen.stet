// The tutor's guide to the methods that a dragon can adopt.
import ../../share/methods { Method }
import ./layout { TutorShell }
import ./muddle_cards { MuddleCard }
import ./wording

view GuideScreen() at "/muddles" in TutorShell {
  <title>"Muddles"</title>
  <hgroup>
    <h1>"Muddles"</h1>
    <p>
      "A dragon uses the first of these methods that fits every example it has accepted. So only an example that it would get wrong changes its mind."
    </p>
  </hgroup>
  <div class="muddle-cards">
    for method in Method.all {
      <MuddleCard muddle={method} level={:four_digits}>
        if not method.is_grown() { <p class="muted">"Cured by {wording.remedy(method)}."</p> }
      </MuddleCard>
    }
  </div>
}

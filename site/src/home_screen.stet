// The first screen, where a child teaches their dragon, or hatches it.
import ../../share/subtraction { Problem }
import ../../src/den { Outcome }
import ../../src/summary { Summary }
import ./hatching { HatchForm }
import ./layout { Shell }
import ./meadow { Meadow }
import ./slate { Slate }
import ./watch { Watch }

view HomeScreen() at "/" in Shell {
  live mine = await Server.den.mine()

  if @mine is some(dragon) { <Den key={dragon.number} dragon={dragon}/> } else { <HatchForm/> }
}

view Den(dragon: Summary) {
  var outcome: Outcome? = none
  var asked: Problem? = none

  <title>"Teach {dragon.name}"</title>
  <div class="den">
    <Meadow dragon={dragon} outcome={@outcome}/>
    <Slate
      dragon={dragon}
      on.ask={@asked = value}
      on.outcome={
        @outcome = value
        Window.scroll_into_view("speech")
      }
    />
  </div>
  if @asked is some(problem) {
    <Watch dragon={dragon} problems={[problem]} on.close={@asked = none}/>
  }
}

// The first screen, where a child teaches their dragon, or hatches it.
import router
import ../../share/levels { Level }
import ../../share/subtraction { Fault, Problem }
import ../../src/account
import ../../src/den
import ../../src/homework
import ../../src/notes
import ../../src/summary { Summary }
import ./answers { Answers }
import ./hatching { HatchForm }
import ./layout { Shell }
import ./meadow { Cue, Meadow }
import ./not_you { NotYou }
import ./slate { Slate }
import ./tutor_note { PinnedNote }
import ./watch { Watch }

view HomeScreen() at "/" in Shell {
  live is_tutor = await Server.account.is_tutor()
  live name = await Server.account.my_name()
  live mine = await Server.den.mine()
  live level = await Server.den.my_level()
  live sheets = await Server.homework.list()
  live note = await Server.notes.mine()

  task send_tutor_to_class {
    run while @is_tutor

    router.replace("/class")
  }

  if @is_tutor { return }
  <NotYou name={@name}/>
  if @mine is some(dragon) {
    <PinnedNote text={@note}/>
    <Den key={dragon.number} dragon={dragon} childs_level={@level}/>
    <div class="homework stack">
      <h2>"{dragon.name}'s homework"</h2>
      <Answers key={dragon.number} dragon={dragon} sheets={@sheets}/>
    </div>
  } else {
    <HatchForm/>
  }
}

view EggScreen() at "/egg" in Shell {
  live name = await Server.account.my_name()

  <title>"Choose your egg"</title>
  <NotYou name={@name}/>
  <HatchForm/>
}

view Den(dragon: Summary, childs_level: Level) {
  var cue: Cue = :arrival
  var asked: Problem? = none

  // What's wrong with the example that's on the slate. Both its mark and the advice come from this.
  var fault: Fault? = none

  <title>"Teach {dragon.name}"</title>
  <div class="den">
    <Meadow dragon={dragon} childs_level={childs_level} cue={edit @cue} fault={@fault}/>
    <Slate
      dragon={dragon}
      fault={edit @fault}
      on.ask={@asked = value}
      on.outcome={
        @cue = :example(value)
        Window.scroll_into_view("speech")
      }
    />
  </div>
  if @asked is some(problem) {
    <Watch dragon={dragon} problems={[problem]} on.close={@asked = none}/>
  }
}

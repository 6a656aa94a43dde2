// Choosing an egg, and naming the dragon in it.
import ../../share/colors { Color }
import ../../src/den
import ./layout { Field }

pub view HatchForm() {
  var chosen = Color.moss

  // allow(unchecked-edit): this adds a dragon, and shows nothing that it replaces.
  <form class="card" on.submit={await Server.den.hatch(@chosen, form)}>
    <h1>"Choose your egg"</h1>
    <fieldset aria-label="Egg">
      for color in Color.all {
        <label>
          <input type="radio" name="egg" checked={@chosen == color} on.change={@chosen = color}/>
          {color.label()}
        </label>
      }
    </fieldset>
    <Field label="Your dragon's name" name="name" required autocomplete="off"/>
    <button class="primary">"Hatch my egg"</button>
  </form>
}

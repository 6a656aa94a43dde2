// Choosing an egg, and naming the dragon in it.
import router
import ../../share/colors { Color }
import ../../src/den
import ./dragon_picture { EggPicture }
import ./layout { Field }

pub view HatchForm() {
  var chosen = Color.moss

  // allow(unchecked-edit): this adds a dragon, and shows nothing that it replaces.
  <form
    class="card nest"
    on.submit={
      await Server.den.hatch(@chosen, form)
      router.replace("/")
      Window.scroll("html", 0, 0)  // A phone has been scrolled down to the button.
    }
  >
    <hgroup>
      <h1>"Choose your egg"</h1>
      <p>"The dragon inside wants to learn subtraction, and you're going to be its teacher."</p>
    </hgroup>
    <div class="eggs" role="radiogroup" aria-label="Egg">
      for color in Color.all {
        <label>
          <EggPicture color={color}/>
          <input type="radio" name="egg" checked={@chosen == color} on.change={@chosen = color}/>
          <span>{color.label()}</span>
        </label>
      }
    </div>
    <Field label="Your dragon's name" name="name" required autocomplete="off"/>
    <button class="primary big">"Hatch my egg"</button>
  </form>
}

// What a visitor sees: what the game is, and the way in.
import ../../share/subtraction { Problem }
import ./dragon_picture { DragonPicture }
import ./sign_in { SignInForm }
import ./sign_in_timer
import ./sum { DragonSum }

pub view Welcome() {
  task stand_down_timer { sign_in_timer.stand_down() }

  <main class="welcome">
    <div class="pitch">
      <h1>"Teach the Little Dragon"</h1>
      <p>
        "Your dragon learns subtraction from your examples, and it jumps to conclusions. Spot its muddle, and find the example that cures it!"
      </p>
      <div class="scene">
        <DragonPicture color={:ember} method={:borrows_once} level={:four_digits} mood={:puzzled}/>
        <div class="page">
          <DragonSum method={:flips} problem={Problem { top: 52, bottom: 17 }}/>
        </div>
      </div>
    </div>
    <SignInForm/>
  </main>
}

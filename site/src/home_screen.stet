// The first screen, which is a child's dragon, or their egg.
import ../../src/den
import ./dragon_picture { DragonPicture }
import ./hatching { HatchForm }
import ./layout { Shell }

view HomeScreen() at "/" in Shell {
  live mine = await Server.den.mine()

  if @mine is some(dragon) {
    <h1>{dragon.name}</h1>
    <DragonPicture color={dragon.color} method={dragon.method}/>
  } else {
    <HatchForm/>
  }
}

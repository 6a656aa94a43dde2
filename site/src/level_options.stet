// What goes in a select that chooses a level.
import ../../share/levels { Level }

pub view LevelOptions() {
  for level in Level.all key level { <option value={level}>{level.label}</option> }
}

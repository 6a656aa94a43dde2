// A dragon, as it's saved.
import ../share/colors { Color }

pub type DragonName = Text
  where not it.is_blank() and it.char_count() <= 20, "Choose a name of up to 20 letters."

pub data Dragon { name: DragonName, color: Color, hatched_at: Moment }

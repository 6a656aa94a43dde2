// What a child does with their own dragon.
import calls
import server/backend { Tx, User }
import server/private_rows { Private }
import ../share/colors { Color }
import ./access
import ./dragon { Dragon }
import ./state { State }

pub type DragonName = dragon.DragonName

pub data MyDragon { number: Int, name: Text, color: Color }

// This is none until the child has hatched an egg.
export query mine(user: User, db: State) -> MyDragon? {
  (number, saved) = try access.newest_dragon(db, user, user.id)
  MyDragon { number, name: saved.name, color: saved.color }
}

export mutation hatch(user: User, edit db: State, edit tx: Tx, color: Color, name: DragonName) {
  access.check_is_child(user)
  if access.newest_dragon(db, user, user.id) is some((_, newest)) {
    fail calls.invalid("You already have {newest.name} to look after.")
  }

  hatchling = Dragon { name, color, hatched_at: tx.now }
  db.dragons.insert((tx.user_id, 1), Private(tx.user_id, hatchling))
}

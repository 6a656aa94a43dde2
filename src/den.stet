// What a child does with their own dragon.
import calls
import server/backend { Tx, User }
import server/private_rows { Private }
import ../share/colors { Color }
import ../share/eggs { max_dragons }
import ../share/levels { Level }
import ../share/subtraction { Example }
import ./access
import ./dragon { CantRubOut, Dragon }
import ./roles { Role }
import ./state { State }
import ./summary { Summary }

pub type DragonName = dragon.DragonName

pub type Outcome = dragon.Outcome

// This is none until the child has hatched an egg.
export query mine(user: User, db: State) -> Summary? {
  spec newest = db.newest_number(user.id)
  claim succeeds
    and if db.dragon(user.id, newest) is some(saved) {
      result is some(shown) and shown.number == newest and shown.describes(saved)
    } else {
      result is none
    }

  (number, saved) = try access.newest_dragon(db, user, user.id)
  Summary(number, saved)
}

// The level that the child's next dragon would have.
export query my_level(user: User, db: State) -> Level {
  claim succeeds and result == db.level(user.id)

  access.level(db, user, user.id)
}

// A child may hatch another once their newest dragon is grown, or while it isn't at their level.
export mutation hatch(user: User, edit db: State, edit tx: Tx, color: Color, name: DragonName) {
  spec count = (old db).newest_number(user.id)
  spec childs_level = (old db).level(user.id)
  claim succeeds
    == (user.role < Role.tutor.rank()
      and count < 25
      and if (old db).dragon(user.id, count) is some(newest) {
        newest.method() is :correct or newest.level != childs_level
      })

  claim if succeeds {
    db.dragon(tx.user_id, count + 1)
      == Dragon { name, color, hatched_at: tx.now, level: childs_level }
  }

  claim if succeeds {
    db.dragons.differs_only_at((old db).dragons, (tx.user_id, count + 1))
  }

  access.check_is_child(user)
  level = access.level(db, user, user.id)
  newest = access.newest_dragon(db, user, user.id)
  if newest is some((_, current)) and current.level == level and not current.is_grown() {
    fail calls.invalid("You already have {current.name} to look after.")
  }

  number = access.dragon_count(db, user, user.id) + 1
  if number > max_dragons {
    fail calls.invalid("You've raised {max_dragons} dragons, and there are no eggs left!")
  }

  hatchling = Dragon { name, color, hatched_at: tx.now, level }
  db.dragons.insert((tx.user_id, number), Private(tx.user_id, hatchling))
}

// A wrong example isn't a refusal, since it's saved for the notebook.
export mutation teach(
  user: User,
  edit db: State,
  edit tx: Tx,
  number: Int,
  example: Example,
) -> Outcome {
  // A child can always teach their own dragon within its level, and nobody can teach any other.
  claim succeeds
    == (user.role < Role.tutor.rank()
      and (old db).dragon(user.id, number) is some(own)
      and own.level.allows(example.problem))

  // An example that's refused, right or wrong, isn't saved or counted.
  claim if fails { identical(db, old db) }

  // The reply and the saved dragon come from one lesson, on the example that was sent.
  claim if succeeds {
    (old db).dragon(user.id, number) is some(before)
      and db.dragon(tx.user_id, number) is some(after)
      and (after, result) == before.taught(example, tx.now)
  }

  // So a child is never told of a cure that isn't saved.
  claim if succeeds and result is :cured(muddle) {
    db.dragon(tx.user_id, number) is some(after)
      and after.was_cured_of(muddle)
      and Int(after.method()) > Int(muddle)
  }

  claim db.dragons.differs_only_at((old db).dragons, (tx.user_id, number))

  var own_dragon = access.dragon_to_change(db, user, number)
  if not own_dragon.level.allows(example.problem) {
    fail calls.invalid("{own_dragon.name}'s numbers only go up to {own_dragon.level.max_number}.")
  }

  spec untaught = own_dragon
  prove (old db).dragon(user.id, number) is some(saved) and identical(saved, untaught)
  outcome = own_dragon.teach(example, tx.now)
  prove identical((own_dragon, outcome), untaught.taught(example, tx.now))
  db.dragons.put((tx.user_id, number), Private(tx.user_id, own_dragon))
  outcome
}

// Takes a "Nothing new" card from the notebook. It isn't refused if the card has gone already.
export mutation rub_out(user: User, edit db: State, edit tx: Tx, number: Int, example: Example) {
  // A child can always rub out such a card of their own, and nobody can rub out any other.
  claim succeeds
    == (user.role < Role.tutor.rank()
      and (old db).dragon(user.id, number) is some(own)
      and own.found_nothing_new_in(example))

  claim if fails { identical(db, old db) }
  claim if succeeds {
    (old db).dragon(user.id, number) is some(before)
      and db.dragon(tx.user_id, number) is some(after)
      and after.differs_only_in_card(before, example, is_rubbed_out: true)
  }

  claim db.dragons.differs_only_at((old db).dragons, (tx.user_id, number))

  var own_dragon = access.dragon_to_change(db, user, number)
  own_dragon.rub_out(example) catch refusal {
    fail calls.invalid(match refusal {
      CantRubOut.cure => "That one cured a muddle, so it can't be rubbed out."
      CantRubOut.not_accepted =>
        "Only an example that {own_dragon.name} accepted can be rubbed out."
    })
  }

  db.dragons.put((tx.user_id, number), Private(tx.user_id, own_dragon))
}

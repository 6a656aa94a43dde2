// The tutor's homework. Every dragon does the problems within its level with the method that it has
// now, so no answers are saved, and none can be out of date.
import calls { Edit, Seen }
import server/backend { Staff, Tx, User }
import ../share/sheets { Sheet }
import ./state { Assignment, State }

pub data ListedSheet { key id: Text, sheet: Sheet, set_at: Moment }

fn ListedSheet.new(id: Str, saved: Assignment) -> ListedSheet {
  ListedSheet { id, sheet: saved.sheet, set_at: saved.set_at }
}

// The newest comes first. Everyone who is signed in may read them.
export query list(_: User, db: State) -> List<ListedSheet> {
  db.homework.all().reversed().map(row => ListedSheet(row.key(), row.value()))
}

export query one(_: Staff, db: State, id: Text) -> Sheet { assignment(db, id).sheet }

export mutation add(_: Staff, edit db: State, edit tx: Tx, sheet: Sheet) {
  // It's always added, and no other sheet is touched.
  claim succeeds and any id: Text {
    (old db).homework.row(id) is none
      and db.homework.row(id)?.sheet == sheet
      and db.homework.differs_only_at((old db).homework, id)
  }

  db.homework.insert(tx.new_id(), Assignment { sheet, set_at: tx.now })
}

export mutation update(_: Staff, edit db: State, id: Text, change: Edit<Sheet>) -> Sheet {
  claim if succeeds { db.homework.row(id)?.sheet == result }
  claim db.homework.differs_only_at((old db).homework, id)

  var saved = assignment(db, id)
  saved.sheet = change.over(saved.sheet)
  db.homework.put(id, saved)
  saved.sheet
}

export mutation remove(_: Staff, edit db: State, seen: Seen<ListedSheet>) {
  claim if succeeds { db.homework.row(seen.value.id) is none }
  claim db.homework.differs_only_at((old db).homework, seen.value.id)

  id = seen.value.id
  saved = db.homework.get(id) else return
  seen.check_unchanged(ListedSheet(id, saved))
  db.homework.remove(id)
}

fn assignment(db: State, id: Str) -> Assignment {
  db.homework.get(id) else fail calls.not_found("That homework has been removed.")
}

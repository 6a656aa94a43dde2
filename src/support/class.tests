// Sets up dragons, levels and homework by calling the server, with no page.
import calls { Edit }
import server/scenarios { TestClient, wait }
import ../../share/levels { Level }
import ../../share/sheets { Sheet, Title }
import ../../share/subtraction { Number, Problem, solved }
import ../classroom
import ../den { DragonName }
import ../homework { ListedSheet }
import ../notes
import ../summary { Summary }
import ./accounts { id_of, invited, signed_in }

// Invites a child, who hatches a dragon and teaches it these problems.
pub fn with_dragon(
  child: Str,
  name: DragonName,
  lessons: [(Number, Number)] = [],
  level: Level = :four_digits,
  called: Str? = none,
) -> TestClient {
  client = invited(child, called: called, level: level)
  client.send(Server.den.hatch(:moss, name))
  for (top, bottom) in lessons {
    _ = client.send(Server.den.teach(1, solved(top, bottom)))
    wait(50ms)  // to keep within the limit in routes.stet
  }

  client
}

pub fn dragon_of(child: TestClient) -> Summary {
  child.send(Server.den.mine()) else panic("they have no dragon")
}

// These cure the five muddles on a 2-digit list, in turn.
pub const five_cures: List<(Number, Number)> = [(6, 2), (52, 17), (58, 23), (47, 5), (57, 20)]

pub fn set_level(child: Str, level: Level) {
  tutor = signed_in("admin")
  tutor.send(Server.classroom.set_level(id_of(tutor, child), level))
}

pub fn sheet_of(title: Title, pairs: [(Number, Number)]) -> Sheet {
  Sheet { title, problems: pairs.map(((top, bottom)) => Problem { top, bottom }) }
}

pub fn set_homework(title: Title, pairs: [(Number, Number)]) -> ListedSheet {
  tutor = signed_in("admin")
  tutor.send(Server.homework.add(sheet_of(title, pairs)))
  newest_sheet(tutor)
}

pub fn newest_sheet(reader: TestClient) -> ListedSheet {
  copy reader.send(Server.homework.list())[0]
}

// Sets up a sheet, Ann with a dragon and a note, and Bo with neither. Returns the address with her
// id in place of ANN, and the sheet's in place of SHEET.
pub fn set_up_class(address: Str) -> Text {
  (_, _, tutor) = (with_dragon("ann", "Pip"), invited("bo"), signed_in("admin"))
  (ann_id, sheet) = (id_of(tutor, "ann"), set_homework("Week 1", [(52, 17)]))
  _ = tutor.send(Server.notes.write(ann_id, Edit.of("", "Well done!")))
  address.replace("ANN", ann_id).replace("SHEET", sheet.id)
}

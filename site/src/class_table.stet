// The class as a table that the tutor can sort and search, and set each child's level in.
import fields
import extra/data_table
import widgets/relative_time { RelativeTime }
import ../../share/levels { Level }
import ../../share/methods { Method }
import ../../share/subtraction { Problem }
import ../../src/classroom { Pupil }
import ../../src/summary { Summary }
import ./level_options { LevelOptions }
import ./marks { Marks }
import ./wording

const tries_before_help = 3

pub fn is_stuck(dragon: Summary) -> Bool {
  not dragon.method.is_grown() and dragon.tries_since_cure >= tries_before_help
}

// What the Level column says beside the child's own level.
fn level_note(pupil: Pupil) -> Text {
  dragon = pupil.dragon else return ""
  if dragon.level != pupil.level { return "Dragon: {dragon.level.label}" }
  if dragon.method.is_grown() and pupil.level is not :four_digits { "Ready to move up" } else { "" }
}

// The optional figures are none for an egg.
pub data Row {
  id: Text,
  child: Text,
  email: Text?,
  level: Level,
  level_label: Text,
  level_note: Text,
  dragon: Text = "",
  method: Method? = none,
  method_title: Text,
  homework: Int? = none,
  homework_total: Int = 0,
  accepted: Int? = none,
  sent_back: Int? = none,
  stuck_for: Int? = none,
  last_active: Moment? = none,
}

pub Row is fields.Fields

fn Row.new(pupil: Pupil, all_problems: [Problem]) -> Row {
  egg = Row {
    id: pupil.id,
    child: pupil.name,
    email: pupil.email,
    level: pupil.level,
    level_label: pupil.level.label,
    level_note: level_note(pupil),
    method_title: if pupil.is_invited { "Invited" } else { "Not hatched" },
  }

  dragon = pupil.dragon else return egg
  marks = Marks(dragon, all_problems)
  Row {
    ..egg,
    dragon: dragon.name,
    method: dragon.method,
    method_title: wording.title(dragon.method),
    homework: if marks.out_of == 0 { none } else { marks.right },
    homework_total: marks.out_of,
    accepted: dragon.lesson_count,
    sent_back: dragon.slip_count,
    stuck_for: if is_stuck(dragon) { dragon.tries_since_cure } else { none },
    last_active: dragon.last_active,
  }
}

pub view ClassTable(pupils: List<Pupil>, problems: List<Problem>) {
  live rows = pupils.map(pupil => Row(pupil, problems))
  live columns = [
    data_table.column("child", "Child", also_shows: ["email"]),
    data_table.column("level", "Level", also_shows: ["level_label", "level_note"]),
    data_table.column("dragon", "Dragon"),
    data_table.column("method", "Method", also_shows: ["method_title"]),
    data_table.column("homework", "Homework"),
    data_table.column("accepted", "Accepted"),
    data_table.column("sent_back", "Sent back"),
    data_table.column("stuck_for", "Stuck for"),
    data_table.column("last_active", "Last active"),
  ]
  live table = data_table.table(@rows, row => row.id, @columns, default_sort: "child")

  <data_table.DataTable table={@table} label="Children">
    view cell(row, field) {
      match field {
        "child" if row.method is not none => <a class="row-link" href="/class/{row.id}">
          <ChildName row={row}/>
        </a>
        "child" => <ChildName row={row}/>
        "level" => <LevelCell row={row}/>
        "method" => "{row.method_title}"
        "homework" => if row.homework is some(right) { "{right} of {row.homework_total}" }
        "stuck_for" => if row.stuck_for is some(tries) {
          <span class="badge warning">"{tries} tries"</span>
        }
        "last_active" => if row.last_active is some(at) { <RelativeTime at={at} is_past={true}/> }
        else => "{@table.cell_text(row, field)}"
      }
    }
  </data_table.DataTable>
}

view ChildName(row: Row) {
  {row.child}
  if row.email is some(email) { <small class="email">{email}</small> }
}

view LevelCell(row: Row) {
  live chosen = Server.classroom.set_level.pending_for(row.id)?.level else row.level

  <div class="level">
    <select
      aria-label="Level for {wording.child(row.child, row.email)}"
      value={@chosen}
      on.change={Server.classroom.set_level(row.id, value)}
    >
      <LevelOptions/>
    </select>
    if not row.level_note.is_empty() { <small>{row.level_note}</small> }
  </div>
}

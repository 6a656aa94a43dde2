// The class as a table that the tutor can sort and search.
import fields
import extra/data_table
import widgets/relative_time { RelativeTime }
import ../../share/methods { Method }
import ../../share/sheets { problems_at, score }
import ../../share/subtraction { Problem }
import ../../src/classroom { Pupil }
import ../../src/summary { Summary }
import ./wording

const tries_before_help = 3

pub fn is_stuck(dragon: Summary) -> Bool {
  dragon.method is not :correct and dragon.tries_since_cure >= tries_before_help
}

// The optional figures are none for an egg.
pub data Row {
  id: Text,
  child: Text,
  email: Text?,
  dragon: Text = "",
  method: Method? = none,
  method_title: Text,
  homework: Int? = none,
  homework_total: Int = 0,
  accepted: Int? = none,
  sent_back: Int? = none,
  stuck_for: Int? = none,
  last_active: Moment? = none,
}

pub Row is fields.Fields

fn Row.new(pupil: Pupil, all_problems: [Problem]) -> Row {
  dragon = pupil.dragon else {
    method_title = if pupil.is_invited { "Invited" } else { "Not hatched" }
    return Row { id: pupil.id, child: pupil.name, email: pupil.email, method_title }
  }

  problems = problems_at(dragon.level, all_problems)
  Row {
    id: pupil.id,
    child: pupil.name,
    email: pupil.email,
    dragon: dragon.name,
    method: dragon.method,
    method_title: wording.title(dragon.method),
    homework: if problems.is_empty() { none } else { score(dragon.method, problems) },
    homework_total: problems.size,
    accepted: dragon.lesson_count,
    sent_back: dragon.slip_count,
    stuck_for: if is_stuck(dragon) { dragon.tries_since_cure } else { none },
    last_active: dragon.last_active,
  }
}

pub view ClassTable(pupils: List<Pupil>, problems: List<Problem>) {
  live rows = pupils.map(pupil => Row(pupil, problems))
  live columns = [
    data_table.column("child", "Child", also_shows: ["email"]),
    data_table.column("dragon", "Dragon"),
    data_table.column("method", "Method", also_shows: ["method_title"]),
    data_table.column("homework", "Homework"),
    data_table.column("accepted", "Accepted"),
    data_table.column("sent_back", "Sent back"),
    data_table.column("stuck_for", "Stuck for"),
    data_table.column("last_active", "Last active"),
  ]
  live table = data_table.table(@rows, row => row.id, @columns, default_sort: "child")

  <data_table.DataTable table={@table} label="Children">
    view cell(row, field) {
      match field {
        "child" if row.method is not none => <a class="row-link" href="/class/{row.id}">
          <ChildName row={row}/>
        </a>
        "child" => <ChildName row={row}/>
        "method" => "{row.method_title}"
        "homework" => if row.homework is some(right) { "{right} of {row.homework_total}" }
        "stuck_for" => if row.stuck_for is some(tries) {
          <span class="badge warning">"{tries} tries"</span>
        }
        "last_active" => if row.last_active is some(at) { <RelativeTime at={at} is_past={true}/> }
        else => "{@table.cell_text(row, field)}"
      }
    }
  </data_table.DataTable>
}

view ChildName(row: Row) {
  {row.child}
  if row.email is some(email) { <small class="email">{email}</small> }
}

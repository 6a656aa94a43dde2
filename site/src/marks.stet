// A dragon's total for all the homework, as the notebook and the class table give it.
import ../../share/sheets { problems_at, score }
import ../../share/subtraction { Problem }
import ../../src/homework { ListedSheet }
import ../../src/summary { Summary }

pub data Marks { right: Int, out_of: Int }

// Only the problems within the dragon's level count.
pub fn Marks.new(dragon: Summary, problems: [Problem]) -> Marks {
  attempted = problems_at(dragon.level, problems)
  Marks { right: score(dragon.method, attempted), out_of: attempted.size }
}

pub fn all_problems(sheets: [ListedSheet]) -> List<Problem> {
  sheets.flat_map(listed => listed.sheet.problems)
}

// What --visitor keeps. Without it, `wanted` is none and everything is kept.
import ./failure { bad_usage }
import ./plans { Plan }
import ./roster { Visitor }

pub fn of_visitors(take visitors: List<Visitor>, wanted: Text?) -> List<Visitor> {
  name = wanted else return visitors
  [visitors[find_visitor(visitors, name)]]
}

pub fn of_rows(take rows: List<Plan>, visitors: [Visitor], wanted: Text?) -> List<Plan> {
  name = wanted else return rows
  chosen = find_visitor(visitors, name)
  rows.filter(row => row.visitor == chosen)
}

// An unknown name is more likely a slip than a first-time visitor, who would get every day.
fn find_visitor(visitors: [Visitor], name: Str) -> Size {
  visitors.find_where(visitor => visitor.is_named(name))
    else fail bad_usage("the records have no visitor named {name}")
}

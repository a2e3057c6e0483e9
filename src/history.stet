// What a panel is like at each age. That depends on its description, and on nothing else.
part proofs/history

import ./description { Description }
import ./panel { Panel }

// It's none only if the program would have panicked on the way.
pub spec fn panel_at(description: Description, age: Int) -> Panel? {
  decreases age

  if age <= 0 { first(description) } else { next(try panel_at(description, age - 1), description) }
}

fn first(description: Description) -> Panel? { Panel.new(description) }

fn next(panel: Panel, description: Description) -> Panel? {
  var older = copy panel
  older.pass_year(description)
  older
}

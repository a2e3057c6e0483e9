// What a panel is like at each age. That depends on its description, and on nothing else.
part proofs/history

import ./description { Description }
import ./panel { Panel }

// The ages to stop at, youngest first, with none given twice.
pub type Ages = List<Int>
  where every k in 0..it.size { it[k] >= 0 and (k == 0 or it[k - 1] < it[k]) }

// One walk through a panel's history, which only goes forward.
pub type History { pub readonly description: Description, pub readonly panel: Panel }
  // Where it has stopped on the way makes no difference to the panel.
  claim @panel.age >= 0 and identical(panel_at(@description, @panel.age), some(@panel))

pub fn History.new(description: Description) -> History {
  claim identical(result.description, description) and result.panel.age == 0

  History { description, panel: Panel.new(description) }
}

pub fn History.go_to(edit self, age: Int) {
  proved require age >= @panel.age
  claim identical(@description, old @description) and @panel.age == age

  while @panel.age < age {
    invariant 0 <= @panel.age <= age and identical(panel_at(@description, @panel.age), some(@panel))

    @panel.pass_year(@description)
  }
}

// It's none only if the program would have panicked on the way.
pub spec fn panel_at(description: Description, age: Int) -> Panel? {
  decreases age

  if age <= 0 { first(description) } else { next(try panel_at(description, age - 1), description) }
}

fn first(description: Description) -> Panel? { Panel.new(description) }

fn next(panel: Panel, description: Description) -> Panel? {
  var older = copy panel
  older.pass_year(description)
  older
}

// Why a panel that gains its coats and leaks a year at a time has those of its description.
part of history

pub proof fn panel_fits_description(description: Description, age: Int) {
  require description.is_in_order(), 0 <= age <= Int.max_value()
  decreases age

  claim if panel_at(description, age) is some(panel) {
    panel.age == age and panel.has_coats_and_leaks_of(description)
  }

  year_adds_to_the_end(description, age)
  if age > 0 { panel_fits_description(description, age - 1) }
}

proof fn year_adds_to_the_end(description: Description, age: Int) {
  require description.is_in_order(), 0 <= age <= Int.max_value()

  claim if age == 0 {
    description.paints_by(-1).size == 0 and description.leaks_by(-1).size == 0
  }

  claim identical(
    description.paints_by(age),
    description.paints_by(age - 1) + description.paints().filter(paint => paint.at_age == age),
  )
  claim identical(
    description.leaks_by(age),
    description.leaks_by(age - 1) + description.leaks.filter(leak => leak.at_age == age),
  )

  this_year_comes_last(description.paints(), paint => paint.at_age, age)
  this_year_comes_last(description.leaks, leak => leak.at_age, age)
}

proof fn this_year_comes_last<T: Exact>(items: [T], age_of: fn(T) -> Int, age: Int) {
  require every k in 0..items.size {
    every j in 0..k { age_of(items[j]) <= age_of(items[k]) }
  }

  decreases items.size

  claim identical(
    items.filter(item => age_of(item) <= age),
    items.filter(item => age_of(item) <= age - 1) + items.filter(item => age_of(item) == age),
  )

  if items.size > 0 { this_year_comes_last(items[..items.size - 1], age_of, age) }
}

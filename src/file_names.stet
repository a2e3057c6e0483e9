// What the saved files are called.
import ./description { Description, Leak, Paint }
import ./masks { Layer }

fn stem(age: Int) -> Text { "age-{age.zero_pad(3)}" }

pub fn picture(age: Int) -> Text { "{stem(age)}.ppm" }

pub fn mask(age: Int, coats: [Paint], leaks: [Leak], layer: Layer) -> Text {
  "{stem(age)}-{masks.name(coats, leaks, layer)}.ppm"
}

// Picks the names that look like a coat's or a leak's mask at one of these ages, but that the age
// doesn't have. Every other layer has the same name in any description.
pub fn stale_masks(present: [Text], description: Description, ages: [Int]) -> List<Text> {
  stems = Set.of(ages.map(age => stem(age)))
  var replaced = Set<Text>()
  for age in Set.of(ages) {
    coats = description.paints_by(age)
    leaks = description.leaks_by(age)
    for layer in masks.layers(coats, leaks) { replaced.add(mask(age, coats, leaks, layer)) }
  }

  present.filter(name => {
    is_mask = ["-coat-", "-leak-"].any(kind => {
      (start, some(rest)) = name.cut_text(kind) else return false
      stems.has(start) and rest.ends_with(".ppm")
    })

    is_mask and not replaced.has(name)
  })
}

// What the saved files are called.
import ./description { Leak, Paint }
import ./masks { Layer }

fn stem(age: Int) -> Text { "age-{age.zero_pad(3)}" }

pub fn picture(age: Int) -> Text { "{stem(age)}.ppm" }

pub fn mask(age: Int, coats: [Paint], leaks: [Leak], layer: Layer) -> Text {
  "{stem(age)}-{masks.name(coats, leaks, layer)}.ppm"
}

// Picks the names that look like the mask of some coat or leak, at one of these ages.
pub fn coat_and_leak_masks(names: [Text], ages: [Int]) -> List<Text> {
  stems = Set.of(ages.map(age => stem(age)))
  names.filter(name => {
    ["-coat-", "-leak-"].any(kind => {
      (start, some(rest)) = name.cut_text(kind) else return false
      stems.has(start) and rest.ends_with(".ppm")
    })
  })
}

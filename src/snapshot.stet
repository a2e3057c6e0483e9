// The files that show a panel at one age.
import ./description { Description, Leak, Paint }
import ./file_names
import ./masks { Layer }
import ./panel { Panel }
import ./picture

pub type Image = picture | mask(Layer)

// What `--only` chooses by. Each case's name is its word on the command line.
pub type Kind = picture | steel | rust | coats | stain | grime | water | leaks

// The images of a panel that has had these coats and leaks, in the order that they're saved.
pub fn images(coats: [Paint], leaks: [Leak]) -> List<Image> {
  first: List<Image> = [:picture]
  first + masks.layers(coats, leaks).map(layer => Image.mask(layer))
}

pub fn Image.kind(self) -> Kind {
  match self {
    :picture => :picture
    :mask(:steel) => :steel
    :mask(:rust) => :rust
    :mask(:coat(_)) => :coats
    :mask(:stain) => :stain
    :mask(:grime) => :grime
    :mask(:water) => :water
    :mask(:leak(_)) => :leaks
  }
}

pub fn Image.file_name(self, age: Int, coats: [Paint], leaks: [Leak]) -> Text {
  match self {
    :picture => file_names.picture(age)
    :mask(layer) => file_names.mask(age, coats, leaks, layer)
  }
}

pub fn Image.draw(self, panel: Panel) -> List<u8> {
  match self {
    :picture => picture.draw(panel)
    :mask(layer) => masks.draw(panel, layer)
  }
}

// The names of all the files that a run saves, in order.
pub fn names_saved(description: Description, ages: [Int], kinds: [Kind]) -> List<Text> {
  Set.of(ages).keys().sorted().flat_map(age => {
    coats = description.paints_by(age)
    leaks = description.leaks_by(age)
    images(coats, leaks)
      .filter(image => kinds.has(image.kind()))
      .map(image => image.file_name(age, coats, leaks))
  })
}

// The files that are present at this age, and that saving just these kinds would leave beside the
// new ones. There are none if the age gets no new file.
pub fn left_beside(
  present: Set<Text>,
  description: Description,
  age: Int,
  kinds: [Kind],
) -> List<(Text, Image)> {
  coats = description.paints_by(age)
  leaks = description.leaks_by(age)
  all = images(coats, leaks)
  if not all.any(image => kinds.has(image.kind())) { return [] }

  all.filter_map(image => {
    name = image.file_name(age, coats, leaks)
    if present.has(name) and not kinds.has(image.kind()) { (name, image) } else { none }
  })
}

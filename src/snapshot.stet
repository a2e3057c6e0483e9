// The files that show a panel at one age.
import ./description { Description, Leak, Paint }
import ./file_names
import ./history { Ages }
import ./masks { Layer }
import ./panel { Panel }
import ./picture

pub type Image = picture | mask(Layer)

pub data File { name: Text, image: Image }

// What `--only` chooses by. Each case's name is its word on the command line.
pub type Kind = picture | steel | rust | coats | stain | grime | water | leaks

// Every file of this age, in the order that they're saved. Saving and each check of the folder all
// go by this list, which can be had without aging the panel.
pub fn files_at(description: Description, age: Int) -> List<File> {
  coats = description.paints_by(age)
  leaks = description.leaks_by(age)
  images(coats, leaks).map(image => File { name: image.file_name(age, coats, leaks), image })
}

pub fn File.is_among(self, kinds: [Kind]) -> Bool { kinds.has(@image.kind()) }

// The images of a panel that has had these coats and leaks, in the order that they're saved.
pub fn images(coats: [Paint], leaks: [Leak]) -> List<Image> {
  first: List<Image> = [:picture]
  first + masks.layers(coats, leaks).map(layer => Image.mask(layer))
}

pub fn Image.kind(self) -> Kind {
  match self {
    :picture => :picture
    :mask(:steel) => :steel
    :mask(:rust) => :rust
    :mask(:coat(_)) => :coats
    :mask(:stain) => :stain
    :mask(:grime) => :grime
    :mask(:water) => :water
    :mask(:leak(_)) => :leaks
  }
}

pub fn Image.file_name(self, age: Int, coats: [Paint], leaks: [Leak]) -> Text {
  match self {
    :picture => file_names.picture(age)
    :mask(layer) => file_names.mask(age, coats, leaks, layer)
  }
}

pub fn Image.draw(self, panel: Panel) -> List<u8> {
  match self {
    :picture => picture.draw(panel)
    :mask(layer) => masks.draw(panel, layer)
  }
}

// The names of all the files that a run saves, in order.
pub fn names_saved(description: Description, ages: Ages, kinds: [Kind]) -> List<Text> {
  ages.flat_map(age => {
    files_at(description, age).filter(file => file.is_among(kinds)).map(file => file.name)
  })
}

// The files that are present at this age, and that saving just these kinds would leave beside the
// new ones. There are none if the age gets no new file.
pub fn left_beside(
  present: Set<Text>,
  description: Description,
  age: Int,
  kinds: [Kind],
) -> List<File> {
  files = files_at(description, age)
  if not files.any(file => file.is_among(kinds)) { return [] }

  files.filter(file => present.has(file.name) and not file.is_among(kinds))
}

// Picks the names that look like a coat's or a leak's mask at one of these ages, but that the age
// doesn't have. Every other layer has the same name in any description.
pub fn stale_masks(present: [Text], description: Description, ages: Ages) -> List<Text> {
  var current = Set<Text>()
  for age in ages {
    for file in files_at(description, age) { current.add(file.name) }
  }

  file_names.coat_and_leak_masks(present, ages).filter(name => not current.has(name))
}

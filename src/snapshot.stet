// The files that show a panel at one age.
import ./description { Description, Leak, Paint }
import ./file_names
import ./masks { Layer }
import ./panel { Panel }
import ./picture

pub type Image = picture | mask(Layer)

pub data File { name: Text, image: Image }

// What `--only` chooses by. Each case's name is its word on the command line.
pub type Kind = picture | steel | rust | coats | stain | grime | water | leaks

// Every file of this age, in the order that they're saved. Saving and each check of the folder all
// go by this list, which can be had without aging the panel.
pub fn files_at(description: Description, age: Int) -> List<File> {
  coats = description.paints_by(age)
  leaks = description.leaks_by(age)
  images(coats, leaks).map(image => File { name: image.file_name(age, coats, leaks), image })
}

pub fn File.is_among(self, kinds: [Kind]) -> Bool { kinds.has(@image.kind()) }

// The images of a panel that has had these coats and leaks, in the order that they're saved.
pub fn images(coats: [Paint], leaks: [Leak]) -> List<Image> {
  first: List<Image> = [:picture]
  first + masks.layers(coats, leaks).map(layer => Image.mask(layer))
}

pub fn Image.kind(self) -> Kind {
  match self {
    :picture => :picture
    :mask(:steel) => :steel
    :mask(:rust) => :rust
    :mask(:coat(_)) => :coats
    :mask(:stain) => :stain
    :mask(:grime) => :grime
    :mask(:water) => :water
    :mask(:leak(_)) => :leaks
  }
}

pub fn Image.file_name(self, age: Int, coats: [Paint], leaks: [Leak]) -> Text {
  match self {
    :picture => file_names.picture(age)
    :mask(layer) => file_names.mask(age, coats, leaks, layer)
  }
}

pub fn Image.draw(self, panel: Panel) -> List<u8> {
  match self {
    :picture => picture.draw(panel)
    :mask(layer) => masks.draw(panel, layer)
  }
}

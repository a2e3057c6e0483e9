// A gray picture of each layer, in which white means that there's most of it.
import ./coats { CoatNumber }
import ./description { Leak, Paint }
import ./panel { Panel }
import ./picture { grime_strength, stain_strength }
import ./ppm

pub type Layer = steel | rust | coat(CoatNumber) | stain | grime | water | leak(Size)

// The layers of a panel that has had these coats and leaks, from the metal outward.
pub fn layers(applied: [Paint], leaks: [Leak]) -> List<Layer> {
  coats = List.filled_by(applied.size, number => Layer.coat(CoatNumber(number)))
  under: List<Layer> = [:steel, :rust]
  under
    + coats
    + [:stain, :grime, :water]
    + List.filled_by(leaks.size, number => Layer.leak(number))
}

// Coats are numbered as well as named, since two may have the same name.
pub fn name(applied: [Paint], leaks: [Leak], layer: Layer) -> Text {
  match layer {
    :steel => "steel"
    :rust => "rust"
    :coat(number) => "coat-{Int(number) + 1}-{applied[Int(number)].name}"
    :stain => "stain"
    :grime => "grime"
    :water => "water"
    :leak(number) => "leak-{number + 1}-{leaks[number].name}"
  }
}

pub fn draw(panel: Panel, layer: Layer) -> List<u8> {
  ppm.mask(panel.frame, index => level(panel, layer, index))
}

fn level(panel: Panel, layer: Layer, index: Int) -> u8 {
  coats = panel.paintwork.pixels[index]
  match layer {
    :steel => if coats.is_bare() { 255 } else { 0 }
    :coat(number) => if coats.has(number) { 255 } else { 0 }
    :rust => gray(F32(panel.rust.depths[index]) / 2000)
    :stain => gray(stain_strength(panel, index))
    :grime => gray(grime_strength(panel, index))
    :water => gray(F32(panel.moisture[index]) / 400)
    :leak(number) => if panel.trails[number].wetted[index] { 255 } else { 0 }
  }
}

// This rounds up, so that only a pixel with none of the layer is black.
fn gray(share: F32) -> u8 { u8((share * 255).ceil().to_int_clamped(0, 255)) }

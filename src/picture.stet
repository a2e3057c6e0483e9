// Draws a panel.
import shading { srgb }
import ./light { Lighting, Material }
import ./panel { Panel }
import ./ppm

const steel = Material { color: srgb(0x7c8087), gloss: 0.6 }

pub fn draw(panel: Panel) -> List<u8> {
  lighting = Lighting.new(panel.relief.heights)
  ppm.picture(panel.frame, index => lighting.shade(index, material(panel, index)))
}

fn material(panel: Panel, index: Int) -> Material {
  coat = panel.pixels[index].top() else return steel
  Material { color: panel.paints[Int(coat)].color, gloss: 0.8 }
}

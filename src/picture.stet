// Draws a panel.
import shading { srgb }
import ./panel { Panel }
import ./ppm

const steel = srgb(0x7c8087)

pub fn draw(panel: Panel) -> List<u8> {
  ppm.picture(panel.frame, index => {
    if panel.pixels[index].top() is some(coat) { panel.paints[Int(coat)].color } else { steel }
  })
}

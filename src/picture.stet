// Draws a panel.
import shading { Rgb, Vec2, gray, mix, srgb, vec2 }
import ./field { Field }
import ./light { Lighting, Material }
import ./noise { Noise }
import ./paintwork { Applied }
import ./panel { Panel }
import ./ppm

const coat_thickness: F32 = 0.13

pub fn draw(panel: Panel) -> List<u8> {
  noise = panel.noise.of(:texture)
  lighting = Lighting.new(Field.of(panel.frame, index => height(panel, noise, index)))
  ppm.picture(panel.frame, index => lighting.shade(index, material(panel, noise, index)))
}

// The shape of the metal, with the coats and their brush marks on top.
fn height(panel: Panel, noise: Noise, index: Int) -> F32 {
  point = panel.frame.point(index)
  coats = panel.paintwork.pixels[index]
  dents = noise.smooth(point / 85) * 0.7 + noise.smooth(point / 2.2) * 0.014
  brush_marks = if coats.top() is some(coat) { brush_marks(noise.variant(coat), point) } else { 0 }
  panel.relief.heights.values[index] + dents + F32(coats.films.size) * coat_thickness + brush_marks
}

fn brush_marks(noise: Noise, point: Vec2) -> F32 {
  swept = point + vec2(noise.smooth(point / 70) * 5, 0)
  noise.smooth(swept.over(vec2(1.3, 30))) * 0.014 + noise.smooth(swept.over(vec2(11, 90))) * 0.05
}

fn material(panel: Panel, noise: Noise, index: Int) -> Material {
  point = panel.frame.point(index)
  coat = panel.paintwork.pixels[index].top() else return steel(noise, point)
  paint(panel.paintwork.applied[Int(coat)], panel.age, noise.variant(coat), point)
}

fn steel(noise: Noise, point: Vec2) -> Material {
  Material { color: srgb(0x62666c) * (1 + noise.rough(point / 9, 4) * 0.25), gloss: 0.7 }
}

// Paint loses its gloss, and turns pale and chalky in blotches.
fn paint(applied: Applied, age: Int, noise: Noise, point: Vec2) -> Material {
  years = F32(age - applied.at_age)
  blotches = noise.rough(point.over(vec2(45, 80)), 6)
  fading = (1 - (-years / 25).exp()) * (0.3 + blotches * 0.17)
  color = applied.paint.color
  Material {
    color: color.mix(chalk(color), fading) * (1 + blotches * 0.03),
    gloss: mix(0.08, 0.9, (-years / 7).exp()),
  }
}

fn chalk(color: Rgb) -> Rgb { gray(color.r * 0.3 + color.g * 0.7 + 0.1) }

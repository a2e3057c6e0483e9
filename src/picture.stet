// Draws a panel.
import shading { Rgb, Vec2, gray, mix, rgb, saturate, smoothstep, srgb, vec2 }
import ./description { Paint }
import ./field { Field }
import ./light { Lighting, Material }
import ./noise { Noise }
import ./panel { Panel }
import ./ppm

const coat_thickness: F32 = 0.13

pub fn draw(panel: Panel) -> List<u8> {
  noise = panel.noise.of(:texture)
  lighting = Lighting.new(Field.of(panel.frame, index => height(panel, noise, index)))
  ppm.picture(panel.frame, index => lighting.shade(index, material(panel, noise, index)))
}

// The shape of the metal, with the coats and their brush marks on top.
fn height(panel: Panel, noise: Noise, index: Int) -> F32 {
  point = panel.frame.point(index)
  coats = panel.paintwork.pixels[index]
  dents = noise.smooth(point / 85) * 0.7 + noise.smooth(point / 2.2) * 0.014
  brush_marks = if coats.top() is some(coat) { brush_marks(noise.variant(coat), point) } else { 0 }
  paint = F32(coats.films.size) * coat_thickness + brush_marks
  rust = swelling(F32(panel.rust.depths[index]), coats.is_bare(), noise, point)
  panel.relief.heights.values[index] + dents + paint + rust
}

// Rust lifts paint in blisters. In the open, it grows pits and then plates of scale.
fn swelling(depth: F32, is_bare: Bool, noise: Noise, point: Vec2) -> F32 {
  if depth == 0 { return 0 }

  pits = noise.rough(point / 2.2, 3) * smoothstep(0, 1200, depth)
  if is_bare { return pits * 0.16 + scale(depth, noise, point) * 0.22 }

  from_site = (noise.nearest_site(point / 3) - point / 3).length()
  blister = smoothstep(0.55, 0, from_site) * smoothstep(0, 120, depth)
  blister * 0.2 + smoothstep(0, 450, depth) * 0.22 + pits * 0.1
}

// Is 1 where old rust has formed a dark crust, and 0 where it's young or the crust has fallen off.
fn scale(depth: F32, noise: Noise, point: Vec2) -> F32 {
  smoothstep(
    -0.06,
    0.06,
    noise.branch(:rust_scale).rough(point / 11, 5) - 1 + smoothstep(0, 2600, depth) * 1.15,
  )
}

fn brush_marks(noise: Noise, point: Vec2) -> F32 {
  swept = point + vec2(noise.smooth(point / 70) * 5, 0)
  noise.smooth(swept.over(vec2(1.3, 30))) * 0.014 + noise.smooth(swept.over(vec2(11, 90))) * 0.05
}

fn material(panel: Panel, noise: Noise, index: Int) -> Material {
  point = panel.frame.point(index)
  stain_mottling = noise.branch(:stain_mottling).rough(point / 2.5, 3)
  grime_mottling = noise.branch(:grime_mottling).rough(point.over(vec2(16, 40)), 6)
  stain = stain_strength(panel, index) * (1 + stain_mottling * 0.15)
  grime = grime_strength(panel, index) * (1 + grime_mottling * 0.6)
  dirtied(stained(clean_material(panel, noise, index), stain), grime)
}

// How strongly a stain shows, from 0 toward 1. It shows little on bare steel or open rust.
pub fn stain_strength(panel: Panel, index: Int) -> F32 {
  amount = F32(panel.stains.amounts[index])
  amount / (amount + 34_000) * if panel.paintwork.pixels[index].is_bare() { 0.18 } else { 1 }
}

// How strongly grime shows, from 0 toward 1.
pub fn grime_strength(panel: Panel, index: Int) -> F32 {
  squared = F32(panel.grime[index]).powi(2)
  squared / (squared + 7_000_000)
}

fn dirtied(material: Material, strength: F32) -> Material {
  soot = rgb(1.05, 1.15, 1.35).map(absorption => (-absorption * strength).exp())
  Material { ..material, color: material.color * soot }
}

// A thin stain is a yellow glaze. A thick one hides what's under it, and is red-brown.
fn stained(material: Material, strength: F32) -> Material {
  glaze = rgb(0.3, 1.5, 3.6).map(absorption => (-absorption * strength).exp())
  crust = srgb(0xa8642e).mix(srgb(0x5e2f1a), smoothstep(0.35, 0.95, strength))
  Material {
    color: (material.color * glaze).mix(crust, smoothstep(0, 0.9, strength) * 0.85),
    gloss: material.gloss * (1 - saturate(strength)),
  }
}

fn clean_material(panel: Panel, noise: Noise, index: Int) -> Material {
  point = panel.frame.point(index)
  depth = F32(panel.rust.depths[index])
  coat = panel.paintwork.pixels[index].top()
    else return if depth > 0 { rust(depth, noise, point) } else { steel(noise, point) }
  applied = panel.paintwork.applied[Int(coat)]

  // Rust slowly bleeds through the paint that lies on it, while that's damp.
  bleeding = smoothstep(-60, 700, depth) * smoothstep(0, 8, F32(panel.damp_years[index]))
  sound = paint(applied, panel.age, noise.variant(coat), point)
  if depth > 0 { stained(sound, bleeding * 0.5) } else { sound }
}

// Rust starts as a bright orange bloom on the steel, and darkens through brown to purple-black.
fn rust(depth: F32, noise: Noise, point: Vec2) -> Material {
  grain = noise.branch(:rust_grain).rough(point / 1.1, 2)
  maturity = smoothstep(-400, 2400, depth)
    + noise.branch(:rust_maturity).rough(point / 13, 5) * 0.36
    + grain * 0.17
  color = srgb(0xad6630)
    .mix(srgb(0x804527), smoothstep(0, 0.45, maturity))
    .mix(srgb(0x553225), smoothstep(0.4, 1.1, maturity))
    .mix(srgb(0x362a29), scale(depth, noise, point) * 0.6)
  bloom = smoothstep(-60, 110, depth + grain * 50)
  Material { color: steel(noise, point).color.mix(color * (1 + grain * 0.25), bloom), gloss: 0.04 }
}

fn steel(noise: Noise, point: Vec2) -> Material {
  Material { color: srgb(0x62666c) * (1 + noise.rough(point / 9, 4) * 0.25), gloss: 0.7 }
}

// Paint loses its gloss, and turns pale and chalky in blotches.
fn paint(applied: Paint, age: Int, noise: Noise, point: Vec2) -> Material {
  years = F32(age - applied.at_age)
  blotches = noise.rough(point.over(vec2(45, 80)), 6)
  fading = (1 - (-years / 25).exp()) * (0.3 + blotches * 0.17)
  color = applied.color
  Material {
    color: color.mix(chalk(color), fading) * (1 + blotches * 0.03),
    gloss: mix(0.08, 0.9, (-years / 7).exp()),
  }
}

fn chalk(color: Rgb) -> Rgb { gray(color.r * 0.25 + color.g * 0.55 + 0.11) }

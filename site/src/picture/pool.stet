// Draws the water: its surface, and the blurs in which reflected stones don't act.
import browser
import ../rules/vector { at }
import ../rules/water { Band, Water }
import ../rules/world { height, width }
import ./pen { Pen, faded, isolated, oval }

const foam = "#e8fbff"
const strip_height = 4.0

// Covers exactly these bands of the reflection, the right way up, with a wavering copy of `murk`.
// Everything outside them is left sharp.
pub fn draw_blurs(pen: Pen, bands: [Band], murk: HTMLCanvasElement, seconds: F64) {
  if bands.is_empty() { return }
  isolated(pen, () => {
    pen.begin_path()
    for band in bands { pen.rect(band.left, 0, band.right - band.left, height) }
    pen.clip()
    draw_wavering(pen, murk, seconds)
    for band in bands {
      draw_sheen(pen, band)
      draw_wavelets(pen, band, seconds)
    }
  })
}

fn draw_wavering(pen: Pen, murk: HTMLCanvasElement, seconds: F64) {
  // The strips overlap, and are drawn too wide, so that nothing sharp shows between or beside them.
  sway = 12.0
  pixels = F64(murk.height) / height
  for i in 0..(height / strip_height).to_int_clamped(0, 1000) {
    depth = F64(i) * strip_height
    shift = sway
      * (0.7 * (depth * 0.11 - seconds * 9.0).sin() + 0.3 * (depth * 0.29 + seconds * 5.0).sin())
    pen.draw_image(
      murk,
      0,
      depth * pixels,
      murk.width,
      strip_height * pixels,
      shift - sway,
      depth,
      width + 2.0 * sway,
      strip_height + 1.0,
    )
  }
}

fn draw_sheen(pen: Pen, band: Band) {
  sheen = pen.create_linear_gradient(band.left, 0, band.right, 0)
  for (place, strength) in [(0.0, 0.04), (0.2, 0.26), (0.8, 0.26), (1.0, 0.04)] {
    sheen.add_color_stop(place, faded("#3f9fc4", strength))
  }

  pen.fill_style = sheen
  pen.fill_rect(band.left, 0, band.right - band.left, height)
}

// Streaks of light that run outward from the middle of a band.
fn draw_wavelets(pen: Pen, band: Band, seconds: F64) {
  (middle, reach) = ((band.left + band.right) / 2.0, (band.right - band.left) / 2.0)
  for row in 0..24 {
    depth = 8.0 + F64(row) * 15.5
    travel = (seconds * 0.8 + F64(row) * 0.382).floor_mod(1.0)
    for side in [-1.0, 1.0] {
      oval(
        pen,
        at(middle + side * travel * reach, depth),
        8.0 + 26.0 * travel,
        1.3,
        faded(foam, 0.5 * (1.0 - travel * travel)),
      )
    }
  }
}

// Slow gleams, which say that this is water and not a second picture.
pub fn draw_gleams(pen: Pen, seconds: F64) {
  for i in 0..26 {
    number = F64(i)
    x = (number * 461.0 + seconds * (5.0 + F64(i % 4) * 2.0)).floor_mod(width + 120.0) - 60.0
    brightness = 0.09 + 0.07 * (seconds * 0.9 + number * 2.1).sin()
    oval(
      pen,
      at(x, 8.0 + number * number * 0.5),
      30.0 + F64(i % 5) * 9.0,
      0.9,
      faded(foam, brightness),
    )
  }
}

// The waterline is straight where the pool is calm, and ruffled where it's not.
pub fn draw_surface(pen: Pen, water: Water, seconds: F64) {
  pen.begin_path()
  for step in 0..=300 {
    x = F64(step) * width / 300.0
    pen.line_to(x, if water.is_calm(x) { 0.0 } else { 3.0 * (x * 0.2 + seconds * 11.0).sin() })
  }

  pen.line_width = 2.5
  pen.stroke_style = foam
  pen.stroke()
}

// Draws a spout in the roof, and the drop that swells there and falls.
import browser
import ../rules/ball { ticks_a_second }
import ../rules/courtyard { drip_ticks }
import ../rules/vector { at }
import ../rules/world { height }
import ./pen { Pen, fill_path, placed, stroke_path }

const falling_ticks = ticks_a_second * 5 / 4
const lip = height - 44.0
const drop = "M0 13C3 6 8 2 8-3A8 8 0 0 0-8-3C-8 2-3 6 0 13Z"

pub fn draw(pen: Pen, x: F64, ticks: Int) {
  ticks_to_land = drip_ticks - ticks % drip_ticks
  fallen = max(1.0 - F64(ticks_to_land) / F64(falling_ticks), 0.0)
  size = min(F64(drip_ticks - ticks_to_land) / F64(drip_ticks - falling_ticks), 1.0)
  placed(pen, at(x, lip * (1.0 - fallen * fallen)), () => {
    pen.scale(size, size)
    fill_path(pen, drop, "#58c4ee")
    stroke_path(pen, drop, 1.5, "#14608c")
  })

  placed(pen, at(x, height), () => {
    fill_path(pen, "M-22 0Q-20-16-7-20V-34H7V-20Q20-16 22 0Z", "#b98a3c")
    stroke_path(pen, "M-9-33H9M-12-18H12", 4.0, "#7c561f")
  })
}

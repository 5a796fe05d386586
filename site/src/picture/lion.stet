// The lion, who lies on his ledge and looks into the pool. The lion who looks back wears a crown.
import browser
import math { tau }
import ../rules/vector { Vector, at }
import ../rules/world { World }
import ./pen { Pen, disc, fill_path, isolated, oval, placed, stroke_path }

table Coat | fur: Str  | shade: Str | pale: Str | mane: Str | deep_mane: Str | ink: Str  | eye: Str {
  tawny    | "#f0ac45" | "#d48a2c"  | "#fdebc4" | "#b9561f" | "#853517"      | "#43200f" | "#fffaf0"
  silver   | "#b4cbe8" | "#86a3cc"  | "#eef5ff" | "#5d74b8" | "#3d4c8f"      | "#151d45" | "#ffe9a0"
}

const head = Vector { x: 112.0, y: 152.0 }

// `watching` is in his own world's terms, so the other world's ball is at a negative height.
// `swing` goes from 0, when he's holding the ball, to 1, when his paw has followed through.
pub data Pose {
  watching: Vector = Vector { x: 200.0, y: -130.0 },
  swing: F64 = 0.0,
  seconds: F64 = 0.0,
  is_pleased: Bool = false,
}

pub fn draw(pen: Pen, world: World, pose: Pose) {
  coat = if world == :courtyard { Coat.tawny } else { Coat.silver }

  // The two lions don't blink or swish together.
  seconds = pose.seconds + F64(Int(world)) * 1.7
  draw_tail(pen, coat, seconds)
  draw_body(pen, coat)
  draw_paw(pen, coat, pose.swing)

  gaze = (pose.watching - head).unit()
  placed(pen, head + at(0.0, (seconds * 1.4).sin()), () => {
    pen.rotate(gaze.y * 0.2)
    draw_mane(pen, coat)
    pen.translate(gaze.x * 5.0, gaze.y * 3.0)
    draw_face(pen, coat)
    draw_eyes(pen, coat, gaze, pose.is_pleased or seconds.floor_mod(4.6) > 4.45)
    if world == :reflection {
      fill_path(pen, "M-13 27L-17 47L-7 38L0 52L7 38L17 47L13 27Z", "#f6c964")
    }
  })
}

fn draw_tail(pen: Pen, coat: Coat, seconds: F64) {
  placed(pen, at(24.0, 96.0), () => {
    pen.rotate(0.13 * (seconds * 1.9).sin())
    stroke_path(pen, "M0 0C-22 14 8 40-2 62", 5.5, coat.shade)
    fill_path(pen, "M-1 56C-14 58-12 74-5 84C-2 74 11 64-1 56Z", coat.deep_mane)
  })
}

fn draw_body(pen: Pen, coat: Coat) {
  fill_path(
    pen,
    "M22 71C4 84 12 124 46 124C70 124 80 132 104 134L134 118C142 100 138 84 134 71Z",
    coat.fur,
  )
  stroke_path(pen, "M42 110C62 112 72 98 66 84", 2.5, coat.shade)
  stroke_path(pen, "M40 78H76M108 78H150", 14.0, coat.shade)
  stroke_path(pen, "M38 79H75M104 79H149", 12.0, coat.fur)
  stroke_path(pen, "M73 73V77M78 74V77M146 73V77M151 74V77", 1.3, coat.deep_mane)
}

fn draw_paw(pen: Pen, coat: Coat, swing: F64) {
  placed(pen, at(124.0, 104.0), () => {
    pen.rotate(swing * 0.55)
    stroke_path(pen, "M0 0Q36-14 66 5", 17.0, coat.shade)
    stroke_path(pen, "M0 1.5Q36-12.5 66 6", 14.0, coat.fur)
    oval(pen, at(71.0, 7.0), 13.0, 8.5, coat.fur)
    stroke_path(pen, "M77 4L82 6M75 9L80 11", 1.3, coat.deep_mane)
  })
}

fn draw_mane(pen: Pen, coat: Coat) {
  isolated(pen, () => {
    for color in [coat.deep_mane, coat.mane] {
      for _ in 0..14 {
        pen.rotate(tau / 14.0)
        fill_path(pen, "M0 0L-13 28Q-13 46 4 56Q3 46 13 30Z", color)
      }

      pen.rotate(tau / 28.0)
      pen.scale(0.84, 0.84)
    }
  })
}

fn draw_face(pen: Pen, coat: Coat) {
  for side in [-1.0, 1.0] {
    disc(pen, at(side * 21.0, 22.0), 8.5, coat.fur)
    disc(pen, at(side * 21.0, 22.0), 4.5, coat.deep_mane)
  }

  fill_path(
    pen,
    "M0 28C20 28 28 16 27 0C26-14 16-30 0-30C-16-30-26-14-27 0C-28 16-20 28 0 28Z",
    coat.fur,
  )
  fill_path(pen, "M-3.5 12L-7-6H7L3.5 12Z", coat.shade)
  oval(pen, at(0.0, -23.0), 8.0, 7.0, coat.pale)
  for side in [-1.0, 1.0] { oval(pen, at(side * 7.0, -14.0), 9.0, 7.5, coat.pale) }
  fill_path(pen, "M-7-5Q0-3 7-5Q5-11 0-13Q-5-11-7-5Z", coat.ink)
  stroke_path(pen, "M-11-18Q-4-23 0-16Q4-23 11-18M0-12V-16", 1.4, coat.ink)
}

fn draw_eyes(pen: Pen, coat: Coat, gaze: Vector, are_shut: Bool) {
  for side in [-1.0, 1.0] {
    placed(pen, at(side * 12.5, 6.0), () => {
      if are_shut {
        stroke_path(pen, "M-5 0Q0 5 5 0", 1.8, coat.ink)
      } else {
        oval(pen, Vector {}, 5.8, 5.0, coat.eye)
        disc(pen, gaze * 2.2, 3.0, coat.ink)
        stroke_path(pen, "M-6 2Q0 8 6 2", 1.6, coat.ink)
      }
    })
  }
}

// Puts a frame of the picture together.
import browser
import ../rules/ball { ticks_a_second }
import ../rules/round { Round, returning_ticks }
import ../rules/world { World, height, width }
import ./backdrop { Backdrop }
import ./lion { Pose }
import ./pen { Pen, box, in_world }
import ./pieces

pub fn draw(pen: Pen, backdrop: Backdrop, round: Round) {
  sharpness = F64(pen.canvas.width) / width
  pen.set_transform(sharpness, 0, 0, -sharpness, 0, height * sharpness)
  pen.line_cap = :round
  pen.line_join = :round

  for world in World.all {
    in_world(pen, world, () => {
      backdrop.draw(pen, world)
      lion.draw(pen, world, lion_pose(round))
    })
  }

  for prize in round.prizes.waiting { pieces.draw_prize(pen, prize, seconds_into(round)) }
  for world in World.all {
    in_world(pen, world, () => pieces.draw_ball(pen, round.ball().position))
  }

  box(pen, 0.0, -1.0, width, 2.0, "#e8fbff")
}

fn seconds_into(round: Round) -> F64 { F64(round.ticks) / F64(ticks_a_second) }

fn lion_pose(round: Round) -> Pose {
  Pose {
    watching: World.reflection.show(round.ball().position),
    swing: match round.phase {
      :ready => 0.0
      :flying(flight) => min(F64(flight.ticks) / 20.0, 1.0)
      :returning(_, ticks_left) => F64(ticks_left) / F64(returning_ticks)
    },
    seconds: seconds_into(round),
    is_pleased: round.is_won(),
  }
}

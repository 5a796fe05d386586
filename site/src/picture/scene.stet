// Puts a frame of the picture together.
import browser
import ../rules/aim { Aim }
import ../rules/ball { radius, ticks_a_second }
import ../rules/rehearsal { Rehearsal, glimpse }
import ../rules/round { Round, returning_ticks }
import ../rules/vector { Vector }
import ../rules/world { World, height, width }
import ./backdrop { Backdrop }
import ./balls
import ./effects { Effect }
import ./lion { Pose }
import ./paths
import ./pen { Pen, in_world }
import ./pool
import ./prizes
import ./spouts

// All that a frame shows. There's no `aim` while a throw is being called off.
pub data Scene {
  round: read Round,
  aim: Aim?,
  trail: [Vector],
  effects: [Effect],
  hint: read Rehearsal?,
}

pub fn Scene.draw(self, pen: Pen, backdrop: Backdrop) {
  // It draws two balls, and both are given the same place: the ball's own, until it sinks.
  claim balls.draw.calls.size == 2
  claim before balls.draw(_, position) {
    every balls.draw(_, other) returned _ { identical(position, other) }
  }

  claim before balls.draw(_, position) {
    identical(position, @round.ball().position)
      or (@round.phase is :returning(flight, _) and flight.has_sunk)
  }

  // The blurs that are drawn are all of those that the stones go by, and no others.
  claim pool.draw_blurs.calls.size == 1
  claim before pool.draw_blurs(_, bands, _, _) { identical(bands, @round.water.blurs()) }

  // The prizes that are drawn are the waiting ones, each once.
  claim prizes.draw.calls.size == @round.prizes.waiting.size
  claim before prizes.draw(_, prize, _) {
    @round.prizes.waiting.get(prizes.draw.calls.size) == prize
  }

  sharpness = F64(pen.canvas.width) / width
  pen.set_transform(sharpness, 0, 0, -sharpness, 0, height * sharpness)
  pen.line_cap = :round
  pen.line_join = :round

  for world in World.all {
    in_world(pen, world, () => {
      backdrop.draw(pen, world)
      lion.draw(pen, world, lion_pose(@round))
      for x in @round.courtyard.spouts { spouts.draw(pen, x, @round.ticks) }
    })
  }

  // A stone's flash goes under the blurs, so that it can't make a blurred part look solid.
  for effect in @effects {
    if effect.event is :hit(_) { effect.draw(pen, @round.ticks) }
  }

  seconds = seconds_into(@round)
  in_world(pen, :reflection, () => {
    pool.draw_gleams(pen, seconds)
    pool.draw_blurs(pen, @round.water.blurs(), backdrop.murk, seconds)
  })

  @draw_paths(pen)
  for effect in @effects {
    if effect.event is not :hit(_) { effect.draw(pen, @round.ticks) }
  }

  for prize in @round.prizes.waiting { prizes.draw(pen, prize, seconds) }
  for world in World.all { in_world(pen, world, () => draw_ball(pen, @round)) }
  pool.draw_surface(pen, @round.water, seconds)
}

fn Scene.draw_paths(self, pen: Pen) {
  aim = if @round.can_throw() { @aim } else { none }
  ahead = aim.map(it => glimpse(@round, it)) else []
  for world in World.all {
    in_world(pen, world, () => {
      if @hint is some(hint) { paths.draw_hint(pen, world, hint) }
      paths.draw_trail(pen, world, @trail)
      if @round.is_flying() { paths.draw_streak(pen, @trail) }
      paths.draw_glimpse(pen, world, ahead, @round.ticks)
    })
  }

  if aim is some(it) { paths.draw_handle(pen, it) }
}

// A ball that has sunk slips into its own reflection, and any other fades where it is.
fn draw_ball(pen: Pen, round: Round) {
  var position = round.ball().position
  if round.phase is :returning(flight, ticks_left) {
    gone = min(3.0 * F64(returning_ticks - ticks_left) / F64(returning_ticks), 1.0)
    pen.global_alpha = 1.0 - gone
    if flight.has_sunk { position.y -= gone * 2.0 * radius }
  }

  // Neither ball, nor its glow, ever shows in the other's world.
  pen.begin_path()
  pen.rect(0, 0, width, height)
  pen.clip()
  balls.draw(pen, position)
}

pub fn seconds_into(round: Round) -> F64 { F64(round.ticks) / F64(ticks_a_second) }

fn lion_pose(round: Round) -> Pose {
  Pose {
    watching: World.reflection.show(round.ball().position),
    swing: match round.phase {
      :ready => 0.0
      :flying(flight) => min(F64(flight.ticks) / 20.0, 1.0)
      :returning(_, ticks_left) => F64(ticks_left) / F64(returning_ticks)
    },
    seconds: seconds_into(round),
    is_pleased: round.is_won(),
  }
}

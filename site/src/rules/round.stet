// One go at a courtyard, from the first throw until its last prize is collected.
import ./aim { Aim, paw }
import ./ball { Ball, ticks_a_second }
import ./bounce { is_passing_through }
import ./courtyard { Courtyard, drip_ticks, ledge }
import ./flight { Event, Flight }
import ./prize { Prize, Prizes }
import ./scores { stars_for }
import ./stone { Stone }
import ./tick_spec {
  accounts_for, are_fair, drifted, is_deep_in_no_real_stone, is_deep_only_under_a_blur,
  meets_water_at, moved, pinched_by, reports_each_hit,
}
import ./water { Splash, Water, is_carried_over, settled }
import ./world { width }

// The pause before the ball is back. It keeps a late tap for a pebble from starting a throw.
pub const returning_ticks = ticks_a_second * 3 / 5

pub type Phase = ready | flying(Flight) | returning(Flight, ticks_left: Int)

pub type Round {
  pub readonly courtyard: Courtyard,
  pub readonly prizes: Prizes,
  pub readonly water: Water = Water(),
  pub readonly phase: Phase = :ready,
  pub readonly throws: Int = 0,
  pub readonly is_hinted: Bool = false,
  pub readonly pebbles_left: Size,
  pub readonly ticks: Int = 0,
  solids: List<Stone>,
}
  claim @prizes.all == @courtyard.prizes
  claim identical(@solids, stones_in(@courtyard))
  // A hint is always in the count, and never stands in for the throw that collects a prize.
  claim @throws >= (if @is_hinted { 1 } else { 0 })
  claim if @phase is not :ready or not @prizes.collected.is_empty() {
    @throws >= (if @is_hinted { 2 } else { 1 })
  }

// The stones that the picture shows: the courtyard's own, and the lion's ledge. The ledge's
// reflection is left out, since the real one is in just the same place.
pub spec fn stones_in(courtyard: Courtyard) -> [Stone] { courtyard.stones + [ledge(:courtyard)] }

pub fn Round.new(courtyard: Courtyard) -> Round {
  claim identical(result.courtyard, courtyard)
  claim result.prizes.collected.is_empty()
  claim result.throws == 0 and not result.is_hinted

  Round {
    courtyard,
    prizes: Prizes(courtyard.prizes),
    pebbles_left: courtyard.pebbles_a_throw,
    solids: courtyard.stones + [ledge(:courtyard)],
  }
}

// The one ball, of which each world shows a picture.
pub fn Round.ball(self) -> Ball {
  claim result.is_in_bounds()

  match @phase {
    :ready => Ball { position: paw }
    :flying(flight) | :returning(flight, _) => flight.ball
  }
}

// A courtyard that has no prizes yet can be thrown in, but not won.
pub fn Round.is_won(self) -> Bool {
  claim result == (0 < @courtyard.prizes.size and @prizes.collected.size == @courtyard.prizes.size)

  @prizes.waiting.is_empty() and not @prizes.all.is_empty()
}

pub fn Round.can_throw(self) -> Bool { @phase is :ready and not @is_won() }
pub fn Round.is_flying(self) -> Bool { @phase is :flying(_) }

pub fn Round.throw(edit self, aim: Aim) -> Bool {
  claim result == (old self).can_throw()
  claim if result { @throws == old @throws + 1 } else { identical(self, old self) }
  claim if result { @is_flying() and identical(@ball(), aim.launch()) }
  claim identical(self, Round { ..old self, phase: @phase, throws: @throws })

  if not @can_throw() { return false }
  @phase = :flying(Flight(aim))
  @throws += 1
  true
}

// The first hint counts as a throw.
pub fn Round.take_hint(edit self) {
  spec cost = if old @is_hinted { 0 } else { 1 }
  claim @throws == old @throws + cost
  claim identical(self, Round { ..old self, throws: @throws, is_hinted: true })

  if not @is_hinted { @throws += 1 }
  @is_hinted = true
}

// The same courtyard from the beginning. A hint is kept, and still counts, until it's cleared.
pub fn Round.started_over(self) -> Round {
  claim result.is_hinted == (@is_hinted and not @is_won())
  claim result.throws == if result.is_hinted { 1 } else { 0 }
  claim identical(result, Round {
    ..Round(@courtyard),
    throws: result.throws,
    is_hinted: result.is_hinted,
  })

  var next = Round(@courtyard)
  if @is_hinted and not @is_won() { next.take_hint() }
  next
}

// Whatever led up to it, a win with a hint never gets the top score.
pub proof fn a_hint_never_earns_three_stars(round: Round) {
  require round.is_hinted and round.is_won()

  claim stars_for(round.throws) < 3
}

// Ends the throw early. What it has collected is kept.
pub fn Round.call_back(edit self) {
  claim not @is_flying()
  claim identical(self, Round { ..old self, phase: @phase })

  if @phase is :flying(flight) { @phase = :returning(flight, returning_ticks) }
}

// Splashes the water at `x`, if the ball is flying and this throw has a pebble left.
pub fn Round.drop_pebble(edit self, x: F64) -> Bool {
  claim result == ((old self).is_flying() and old @pebbles_left > 0)
  claim if result { @pebbles_left == old @pebbles_left - 1 } else { identical(self, old self) }
  claim if result and 0.0 <= x <= width { not @water.is_calm(x) }
  claim if result {
    identical(@water.splashes, old @water.splashes + [Splash { x }])
  }

  claim identical(self, Round { ..old self, pebbles_left: @pebbles_left, water: @water })

  if not @is_flying() or @pebbles_left == 0 { return false }
  @pebbles_left -= 1
  @water.splash(x)
  true
}

// Whether, if this is a splash, the round's ball was about to meet the water there, or a spout is.
spec fn has_a_cause(event: Event, round: Round) -> Bool {
  match event {
    :skipped(x) | :sank(x) => round.is_flying() and meets_water_at(round.ball(), x)
    :dripped(x) => any spout in round.courtyard.spouts { identical(spout, x) }
    else => true
  }
}

// Lets one tick pass, and returns what happened in it.
pub fn Round.tick(edit self) -> List<Event> {
  // A flying ball goes by the stones that are drawn, and by the blurs that this tick leaves.
  spec start = (old self).ball()
  spec stones = stones_in(old @courtyard)
  claim if (old self).is_flying() { identical(@ball(), moved(start, stones, @water.blurs())) }
  claim if (old self).is_flying() { reports_each_hit(result, start, stones, @water.blurs()) }
  claim are_fair(result, @water)

  // Neither the ball's moving nor the water's settling leaves it deep in a solid stone.
  claim if (old self).is_flying() and is_deep_in_no_real_stone(start, stones) {
    is_deep_only_under_a_blur(@ball(), stones, @water)
  }

  // No blur comes from nowhere, and no splash lasts for ever.
  spec undisturbed = settled(old @water)
  claim identical(@water, undisturbed)
    or ((old self).is_flying() and is_passing_through(drifted(start), stones, undisturbed))
    or ((old self).is_flying() and pinched_by(start, stones, undisturbed.blurs()) is not none)
    or any event in result { event is :skipped(_) | :sank(_) | :dripped(_) }
  claim every splash in @water.splashes {
    is_carried_over(splash, old @water) or accounts_for(result, splash)
  }

  claim every event in result { has_a_cause(event, old self) }

  // The stones are painted just once, so they mustn't change.
  claim identical(@courtyard, old @courtyard)

  // Waiting never changes the score.
  claim @throws == old @throws and @is_hinted == old @is_hinted

  // A prize is collected just when a flying ball of its own world is on it, and then stays so.
  claim if (old self).is_flying() {
    @prizes.collected
      == old @prizes.collected
        + (old @prizes.waiting).filter(prize => prize.is_touched_by(prize.world, @ball()))
  } else {
    identical(@prizes, old @prizes)
  }

  var events = List<Event>()
  @ticks += 1
  @water.settle()
  if @ticks % drip_ticks == 0 {
    for x in @courtyard.spouts {
      invariant identical(@water, undisturbed) or any event in events { event is :dripped(_) }

      @water.splash(x)
      events.push(:dripped(x))
    }
  }

  match @phase {
    :ready => {}
    :flying(flight) => events.append(@fly(flight))
    :returning(flight, ticks_left) if ticks_left > 1 => @phase = :returning(flight, ticks_left - 1)
    :returning(_, _) => {
      @phase = :ready
      @pebbles_left = @courtyard.pebbles_a_throw
    }
  }

  events
}

fn Round.fly(edit self, take flight: Flight) -> List<Event> {
  proved require @is_flying()

  var events = flight.advance(@solids, edit @water)
  for prize in @prizes.collect(flight.ball) { events.push(:collected(prize)) }
  @phase = if flight.is_over() { :returning(flight, returning_ticks) } else { :flying(flight) }
  events
}

// The state of play, and all that the player can do to it.
import ./address
import ./current_aim
import ./drafts
import ./picture/effects { Effect }
import ./pointer
import ./rules/aim { Aim }
import ./rules/ball { ticks_a_second }
import ./rules/flight { Event }
import ./rules/place { Place }
import ./rules/rehearsal { Rehearsal, rehearse }
import ./rules/round { Round }
import ./rules/scores { Throws }
import ./rules/throw { Tap, Throw }
import ./rules/vector { Vector }
import ./saved_aims
import ./saved_scores
import ./sounds
import ./trial

// Time runs at this rate while there's a pebble to drop, so that a person can pick the moment.
const pebble_tempo = 0.65

pub type Sheet = verdict | courtyards | help

pub var place = usual_place()
pub var round = Round(@place.courtyard())

// How often a place has been entered, even if it was the same one again.
pub var visits = 0

// The dialog that's open, if any.
pub var sheet: Sheet? = none

// The latest throw, and where the ball has been at each tick of it.
pub var latest_throw = Throw {}
pub var trail: List<Vector> = []

pub var effects: List<Effect> = []
pub var hint: Rehearsal? = none

// The ribbon and its advice show just while the round counts a hint.
tested claim (@hint is not none) == @round.is_hinted

pub live is_building = @place is :workshop(_)
pub live is_trial = @place is :trial(_, _)
pub live can_drop_pebble = @round.is_flying() and @round.pebbles_left > 0

// Where the game opens, unless a link says otherwise.
pub fn usual_place() -> Place { :listed(saved_scores.first_uncleared else 0) }

// The first courtyard is there from the start, and isn't entered.
task take_first_aim { current_aim.set(@place.opening_aim(saved_aims.book)) }

// Goes where the player has chosen, after which a reload no longer opens a link.
pub fn go_to(place: Place) {
  address.forget_link()
  enter(place)
}

pub fn enter(place: Place) {
  claim @round.throws == 0 and not @round.is_hinted and @hint is none
  claim current_aim.shown == place.opening_aim(old saved_aims.book)
  claim if place is :wished(_) | :linked(_) { current_aim.shown == Aim { angle: 30, power: 45 } }
  claim if place is :linked(courtyard) { identical(@round.courtyard, courtyard) }

  opening = place.opening_aim(saved_aims.book)
  begin(Round(place.courtyard()))
  @place = place
  @visits += 1
  current_aim.set(opening)
}

// The aim is kept, since it's often nearly right, unless it may have come from a hint that's no
// longer counted.
pub fn start_over() {
  claim identical(@round, (old @round).started_over())
  claim @round.is_hinted or @hint is none
  claim if (old @round).is_hinted and not @round.is_hinted {
    current_aim.shown == Aim { angle: 30, power: 45 }
  }

  had_hint = @round.is_hinted
  begin(@round.started_over())
  if had_hint and not @round.is_hinted { current_aim.set(Aim {}) }
}

// Ends the round that's being played, while `place` is still that round's, and begins this one.
fn begin(take round: Round) {
  claim identical(@round, round)

  show_verdict.stop()
  pointer.let_go()
  trial.keep_path()
  @round = round
  @trail = []
  @effects = []
  if not @round.is_hinted { @hint = none }
  @sheet = none
}

pub fn go_on() {
  if @is_trial { return trial.end() }
  if @place.next() is some(next) { go_to(next) } else { make_a_wish() }
}

pub fn make_a_wish() { go_to(:wished(1 + Random.below(9999))) }

pub fn open(sheet: Sheet) {
  pointer.let_go()
  @sheet = sheet
}

pub fn close_sheet() { @sheet = none }

// Aims a throw that would clear the courtyard, and shows its whole path.
pub fn ask_for_hint() {
  // Unless the hint is counted, nothing is shown and the aim stays as it was.
  claim @round.is_hinted
    or (identical(@hint, old @hint) and current_aim.shown == old current_aim.shown)

  // The hint is the courtyard's own throw, and a trial has none.
  spec solution = (old @round).courtyard.solution
  claim if old @place is :trial(_, _) { identical(@round, old @round) }
  claim if old @place is not :trial(_, _) and not (old @round).is_won() {
    current_aim.shown == solution.throw.aim
      and identical(@hint, some(rehearse(@round.courtyard, solution)))
  }

  if @round.is_won() or @is_trial { return }
  @round.take_hint()
  current_aim.set(@round.courtyard.solution.throw.aim)
  @hint = rehearse(@round.courtyard, @round.courtyard.solution)
}

pub fn throw() {
  // Remembering an aim is no change to a courtyard of the player's own.
  claim never uses drafts.save

  chosen = current_aim.shown
  current_aim.let_go()
  if not @round.throw(chosen) { return }
  current_aim.set(chosen)
  if not @round.is_hinted { saved_aims.remember(chosen) }
  @latest_throw = Throw { aim: chosen }
  @trail = []
  sounds.play_throw()
}

pub fn drop_pebble(x: F64) {
  if not @round.drop_pebble(x) { return }
  announce(:dropped_pebble(x))
  if @round.phase is :flying(flight) { @latest_throw.taps.push(Tap { tick: flight.ticks, x }) }
}

pub fn drop_pebble_under_ball() { drop_pebble(@round.ball().position.x) }

pub fn call_back() {
  current_aim.let_go()
  @round.call_back()
}

task keep_time {
  run while @sheet is none or @round.is_won()

  var last_frame = await Window.next_frame(), ticks_due = 0.0
  loop {
    now = await Window.next_frame()

    // A hidden tab gets no frames, so a long gap counts as a short one.
    seconds = min(now - last_frame, 100.0) / 1000.0
    last_frame = now
    ticks_due += seconds * F64(ticks_a_second) * (if @can_drop_pebble { pebble_tempo } else { 1.0 })
    while ticks_due >= 1.0 {
      tick()
      ticks_due -= 1.0
    }

    @effects.retain(effect => not effect.is_over(@round.ticks))
  }
}

fn tick() {
  claim never uses drafts.save except [trial.win]

  was_won = @round.is_won()
  for event in @round.tick() { announce(event) }
  if @round.is_won() and not was_won { win() }
  if @round.is_flying() { @trail.push(@round.ball().position) }
}

fn announce(event: Event) {
  if not event.is_noticeable() { return }
  @effects.push(Effect { event, tick: @round.ticks })
  sounds.play_event(event, @round.prizes.collected.size)
}

fn win() {
  throws = Throws.of(@round.throws) else panic("a prize is only collected by a throw")
  match @place {
    :listed(_) => saved_scores.record(@round.courtyard.name, throws)
    :trial(_, design) => trial.win(design)
    else => {}
  }

  sounds.play_win()
  show_verdict()
}

// The player gets a moment to watch the end of the throw.
action show_verdict() {
  restart if running

  await sleep(1200ms)
  if @sheet is none { @sheet = :verdict }
}

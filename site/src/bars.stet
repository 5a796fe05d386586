// The bars above and below the picture.
import icons { Icon }
import ./current_aim
import ./double_press { GuardedButton, Stake }
import ./game
import ./rules/aim { Aim, least_angle, least_power, most_angle, most_power }
import ./rules/courtyard { Courtyard }
import ./rules/rehearsal { Rehearsal }
import ./rules/world { World }
import ./sounds
import ./trial

pub view TopBar() {
  <header class="top-bar">
    <h1>"The Ball in the Well"</h1>
    <button class="ghost place" aria-haspopup="dialog" on.click={game.open(:courtyards)}>
      <span>{game.place.title(game.round.courtyard.name)}</span>
      <Icon name={icons.chevron_down}/>
    </button>
    if not game.is_building { <Tally/> }
    <div class="tools">
      if game.is_trial {
        <button class="small back" on.click={trial.end()}>"Back to building"</button>
      } else if not game.is_building {
        <Tool
          label="Hint, which costs a throw"
          icon={icons.lightbulb}
          stake={:spends}
          on.press={game.ask_for_hint()}
        />
      }
      if not game.is_building {
        <Tool label="Start over" icon={icons.rotate_ccw} on.press={game.start_over()}/>
      }
      <Tool
        label={if sounds.is_muted { "Turn sound on" } else { "Turn sound off" }}
        icon={if sounds.is_muted { icons.volume_x } else { icons.volume_2 }}
        on.press={sounds.toggle()}
      />
      <Tool label="How to play" icon={icons.circle_question_mark} on.press={game.open(:help)}/>
    </div>
  </header>
}

view Tool(label: Str, icon: icons.Drawing, on.press, stake: Stake = :nothing) {
  <GuardedButton
    class="ghost icon"
    aria-label={label}
    data-tip={label}
    stake={stake}
    on.press={on.press()}
  >
    <Icon name={icon}/>
  </GuardedButton>
}

view Tally() {
  <ul class="tally" aria-label="So far">
    <li class="suns"><Icon name={icons.sun}/><PrizeCount world={:courtyard} noun="suns"/></li>
    <li class="moons"><Icon name={icons.moon}/><PrizeCount world={:reflection} noun="moons"/></li>
    <li>{game.round.throws.with_noun("throw")}</li>
    if game.round.courtyard.pebbles_a_throw > 0 {
      <li>{game.round.pebbles_left.with_noun("pebble")}</li>
    }
  </ul>
}

view PrizeCount(world: World, noun: Str) {
  live collected = game.round.prizes.collected.count(prize => prize.world == world)
  live total = game.round.prizes.all.count(prize => prize.world == world)

  "{@collected}/{@total}"
  <span class="sr-only">" {noun}"</span>
}

live advice = if game.hint is some(hint) {
  hint_words(game.round.courtyard, hint)
} else {
  game.round.courtyard.lesson
}

fn hint_words(courtyard: Courtyard, hint: Rehearsal) -> Text {
  if hint.taps.any(tap => tap.x is not none) {
    "The ribbon shows the way. A gray mark on it is the moment to drop a pebble, and its ring on the water is the place to tap."
  } else if not hint.taps.is_empty() {
    "The ribbon shows the way. Drop a pebble under the ball as it passes each gray mark."
  } else if not courtyard.spouts.is_empty() {
    "The ribbon shows the way. Throw just as a drip lands."
  } else {
    "The ribbon shows the way. Ask again at any time, and the lion will aim along it."
  }
}

pub view BottomBar() {
  <footer class="bottom-bar">
    <p class="lesson" role="status">{@advice}</p>
    <AimSliders/>
    <MainButton/>
    <small class="turn-tip muted">"Turn your screen sideways for a larger pool."</small>
  </footer>
}

view AimSliders() {
  live aim = current_aim.shown

  // A slider that has the focus keeps the arrow keys.
  <div class="sliders" on.keydown={if event.key.starts_with("Arrow") { event.stop_propagation() }}>
    <div>
      <span aria-hidden="true">"Angle"</span>
      <input
        type="range"
        aria-label="Angle"
        min={least_angle}
        max={most_angle}
        value={@aim.angle}
        on.input={current_aim.set(Aim { ..@aim, angle: value })}
      />
      <span class="reading">"{@aim.angle}°"</span>
    </div>
    <div>
      <span aria-hidden="true">"Power"</span>
      <input
        type="range"
        aria-label="Power"
        min={least_power}
        max={most_power}
        value={@aim.power}
        on.input={current_aim.set(Aim { ..@aim, power: value })}
      />
      <span class="reading">"{@aim.power}%"</span>
    </div>
  </div>
}

// This is always the same button, so that it keeps the focus from one throw to the next.
view MainButton() {
  <GuardedButton
    class="main-button"
    class.primary={@duty != :call_back}
    stake={@duty.stake}
    ignores_space={true}
    on.press={perform_duty()}
  >
    {@duty.label}
  </GuardedButton>
}

table Duty    | label: Str    | stake: Stake {
  throw       | "Throw"       | :throws
  drop_pebble | "Drop pebble" | :spends
  call_back   | "Call back"   | :calls_back
  go_on       | "Go on"       | :leaves
}

live duty = if game.round.is_won() {
  Duty.go_on
} else if game.can_drop_pebble {
  Duty.drop_pebble
} else if game.round.is_flying() {
  Duty.call_back
} else {
  Duty.throw
}

fn perform_duty() {
  match @duty {
    :throw => game.throw()
    :drop_pebble => game.drop_pebble_under_ball()
    :call_back => game.call_back()
    :go_on => game.go_on()
  }
}

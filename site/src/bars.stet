// The bars above and below the picture.
import icons { Icon }
import ./game
import ./rules/aim { Aim, least_angle, least_power, most_angle, most_power }
import ./rules/world { World }

pub view TopBar() {
  <header class="top-bar">
    <h1>"The Ball in the Well"</h1>
    <Tally/>
  </header>
}

view Tally() {
  <ul class="tally" aria-label="So far">
    <li class="suns"><Icon name={icons.sun}/><PrizeCount world={:courtyard} noun="suns"/></li>
    <li class="moons"><Icon name={icons.moon}/><PrizeCount world={:reflection} noun="moons"/></li>
    <li>{game.round.throws.with_noun("throw")}</li>
  </ul>
}

view PrizeCount(world: World, noun: Str) {
  live collected = game.round.prizes.collected.count(prize => prize.world == world)
  live total = game.round.prizes.all.count(prize => prize.world == world)

  "{@collected}/{@total}"
  <span class="sr-only">" {noun}"</span>
}

pub view BottomBar() {
  <footer class="bottom-bar">
    <p class="lesson">{game.round.courtyard.lesson}</p>
    <AimSliders/>
    <MainButton/>
  </footer>
}

view AimSliders() {
  live aim = game.shown_aim

  <div class="sliders">
    <label>
      "Angle"
      <input
        type="range"
        aria-label="Angle"
        min={least_angle}
        max={most_angle}
        value={@aim.angle}
        on.input={game.set_aim(Aim { ..@aim, angle: value })}
      />
      <span class="reading">"{@aim.angle}°"</span>
    </label>
    <label>
      "Power"
      <input
        type="range"
        aria-label="Power"
        min={least_power}
        max={most_power}
        value={@aim.power}
        on.input={game.set_aim(Aim { ..@aim, power: value })}
      />
      <span class="reading">"{@aim.power}%"</span>
    </label>
  </div>
}

// This is always the same button, so that it keeps the focus from one throw to the next.
view MainButton() {
  live is_flying = game.round.is_flying()

  <button
    class="main-button"
    class.primary={not @is_flying}
    on.click={if @is_flying { game.call_back() } else { game.throw() }}
  >
    if @is_flying { "Call back" } else { "Throw" }
  </button>
}

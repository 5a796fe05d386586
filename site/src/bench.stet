// The workshop's controls.
import icons { Icon }
import ./double_press { GuardedButton }
import ./dragging
import ./rules/limits { most_pebbles }
import ./rules/piece { Piece, grid }
import ./rules/supply { PieceKind, kind_of }
import ./sharing { CopyLink }
import ./trial
import ./workshop

pub view Bench() {
  <section class="bench" aria-label="Workshop">
    <p class="notice" class.refusal={workshop.refusal is not none} role="status">
      {workshop.refusal?.why else "Add pieces, and drag them into place."}
    </p>
    <div class="supply" role="group" aria-label="Add a piece">
      for kind in PieceKind.all {
        <button aria-label="Add a {kind.name}" on.click={workshop.add(kind)}>
          <Icon name={icons.plus}/>
          {kind.label}
        </button>
      }
    </div>
    <Selection/>
    <Settings/>
    <div class="actions">
      <button disabled={not workshop.can_undo} on.click={workshop.undo()}>
        <Icon name={icons.undo_2}/>
        "Undo"
      </button>
      <GuardedButton class="primary" stake={:leaves} on.press={trial.start()}>
        <Icon name={icons.play}/>
        "Try it"
      </GuardedButton>
      if workshop.challenge is some(challenge) { <CopyLink challenge={challenge}/> }
    </div>
  </section>
}

// The list reaches any piece, even one that's hidden behind another.
view Selection() {
  <div class="selection">
    <select
      aria-label="Selected piece"
      value={workshop.selected}
      on.change={workshop.select(value)}
    >
      <option value="">"Nothing selected"</option>
      for index, piece in workshop.design.pieces key index {
        <option value="{index}">"{index + 1}. {name_of(piece)}"</option>
      }
    </select>
    <button disabled={dragging.piece is none} on.click={workshop.flip()}>"Flip"</button>
    <button disabled={dragging.piece is none} on.click={workshop.remove()}>"Remove"</button>
  </div>
  <div class="numbers">
    // What's half typed for one piece mustn't go to the next.
    if dragging.piece is some(piece) { <Numbers key={workshop.selected} piece={piece}/> }
  </div>
}

fn name_of(piece: Piece) -> Text {
  kind = kind_of(piece)
  if piece.is_prize() { return kind.label }
  if piece.world == :courtyard { "Real {kind.name}" } else { "Reflected {kind.name}" }
}

view Numbers(piece: Piece) {
  for index, label in piece.form.labels() key index {
    number = piece.form.numbers()[index]
    <div class="measure">
      <span aria-hidden="true">{label}</span>
      <Nudge
        label="{label} minus {grid}"
        icon={icons.minus}
        on.click={workshop.set_number(index, number - grid)}
      />
      <input
        type="number"
        aria-label={label}
        step={grid}
        value={number}
        on.change={workshop.set_number(index, value)}
      />
      <Nudge
        label="{label} plus {grid}"
        icon={icons.plus}
        on.click={workshop.set_number(index, number + grid)}
      />
    </div>
  }
}

// These are for a finger, which can't drag to the nearest ten. In the field, the arrows do the
// same.
view Nudge(label: Str, icon: icons.Drawing, on.click) {
  <button class="icon" tabindex="-1" aria-label={label} on.click={on.click()}>
    <Icon name={icon}/>
  </button>
}

view Settings() {
  <div class="settings">
    <label>
      "Name"
      <input
        placeholder="My courtyard"
        autocomplete="off"
        value={workshop.design.name}
        on.input={workshop.rename(value)}
        on.blur={workshop.finish_renaming()}
      />
    </label>
    <div class="pebbles">
      <span aria-hidden="true">"Pebbles a throw"</span>
      <div class="segmented" role="group" aria-label="Pebbles a throw">
        for count in 0..=most_pebbles {
          <button
            aria-label={count.with_noun("pebble")}
            aria-pressed={count == workshop.design.pebbles}
            on.click={workshop.choose_pebbles(count)}
          >
            "{count}"
          </button>
        }
      </div>
    </div>
  </div>
}

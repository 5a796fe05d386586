// The workshop's controls.
import icons { Icon }
import ./rules/limits { most_pebbles }
import ./rules/supply { Kind }
import ./workshop

pub view Bench() {
  <section class="bench" aria-label="Workshop">
    <p class="notice" class.refusal={workshop.refusal is not none} role="status">
      {workshop.refusal?.why else "Add pieces, and drag them into place."}
    </p>
    <div class="supply" role="group" aria-label="Add a piece">
      for kind in Kind.all {
        <button aria-label="Add a {kind.name}" on.click={workshop.add(kind)}>
          <Icon name={icons.plus}/>
          {kind.label}
        </button>
      }
    </div>
    <Settings/>
    <div class="actions">
      <button disabled={not workshop.can_undo} on.click={workshop.undo()}>
        <Icon name={icons.undo_2}/>
        "Undo"
      </button>
    </div>
  </section>
}

view Settings() {
  <div class="settings">
    <label>
      "Name"
      <input
        placeholder="My courtyard"
        autocomplete="off"
        value={workshop.design.name}
        on.input={workshop.rename(value)}
        on.blur={workshop.finish_renaming()}
      />
    </label>
    <div class="pebbles">
      <span aria-hidden="true">"Pebbles a throw"</span>
      <div class="segmented" role="group" aria-label="Pebbles a throw">
        for count in 0..=most_pebbles {
          <button
            aria-label={count.with_noun("pebble")}
            aria-pressed={count == workshop.design.pebbles}
            on.click={workshop.choose_pebbles(count)}
          >
            "{count}"
          </button>
        }
      </div>
    </div>
  </div>
}

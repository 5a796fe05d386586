// The dialogs.
import icons { Icon }
import widgets/dialog { confirm }
import widgets/shortcuts
import ./deletion
import ./double_press { GuardedDialog }
import ./drafts
import ./game
import ./keys
import ./plan { Plan }
import ./rules/courtyards
import ./rules/design { Design }
import ./rules/place { Place }
import ./rules/scores { stars_for }
import ./saved_scores
import ./sharing { CopyLink }
import ./workshop

pub view OpenSheet() {
  sheet = game.sheet else return

  match sheet {
    :verdict => <Verdict/>
    :courtyards => <Chooser/>
    :help => <Help/>
  }
}

view GameDialog(children: view(), ...dialog) {
  <GuardedDialog on.close={game.close_sheet()} ...>children()</GuardedDialog>
}

table praise(stars: Int) -> Str {
  3    => "The lion is astonished"
  2    => "The lion purrs"
  else => "The lion is content"
}

view Verdict() {
  live throws = game.round.throws

  <GameDialog class="verdict" aria-label="Cleared">
    <div class="stack">
      <Stars count={stars_for(@throws)}/>
      <h2>{praise(stars_for(@throws))}</h2>
      <p>
        "You cleared {game.round.courtyard.name} in {@throws.with_noun("throw")}"
        if game.round.is_hinted { ", counting the hint." } else { "." }
        if @throws > 1 {
          if game.is_trial {
            " Clear it in one throw to share it."
          } else {
            " It can be done in one."
          }
        }
      </p>
      if game.is_trial and @throws == 1 and workshop.challenge is some(challenge) {
        <CopyLink challenge={challenge}/>
      }
      <div class="row">
        <button on.click={game.start_over()}>"Play again"</button>
        <button class="primary" autofocus on.click={game.go_on()}>
          if game.is_trial {
            "Back to building"
          } else if game.place.next() is none {
            "Make a wish"
          } else {
            "Next courtyard"
          }
        </button>
      </div>
    </div>
  </GameDialog>
}

view Chooser() {
  <GameDialog class="chooser" aria-label="Courtyards">
    <div class="stack">
      <div class="row">
        <h2>"Courtyards"</h2>
        <span class="total">"{saved_scores.total_stars} of {3 * courtyards.all.size} stars"</span>
        <CloseButton/>
      </div>
      <div class="courtyards">
        for index, courtyard in courtyards.all key index {
          place = Place.listed(index)
          <button
            class="plain"
            aria-current={place == game.place}
            autofocus={place == game.place}
            on.click={game.go_to(place)}
          >
            <Plan courtyard={courtyard}/>
            <span>{place.title(courtyard.name)}</span>
            <Stars count={saved_scores.best.stars(courtyard.name)}/>
          </button>
        }
      </div>
      <div class="row wish">
        <span class="muted">"Or let the well make up a new one."</span>
        <button on.click={game.make_a_wish()}><Icon name={icons.sparkles}/>"Make a wish"</button>
        <button on.click={workshop.build_new()}>
          <Icon name={icons.hammer}/>"Build a courtyard"
        </button>
      </div>
      if not drafts.all.is_empty() {
        <h3>"Your courtyards"</h3>
        <ul class="courtyards own" tabindex="-1">
          for (id, draft) in drafts.all key id { <OwnCourtyard id={id} design={draft.design}/> }
        </ul>
      }
    </div>
  </GameDialog>
}

view OwnCourtyard(id: Str, design: Design) {
  <li>
    <button
      class="plain"
      aria-current={workshop.is_showing(id)}
      autofocus={workshop.is_showing(id)}
      on.click={workshop.reopen(id)}
    >
      <Plan courtyard={design.courtyard()}/>
      <span>{design.title()}</span>
    </button>
    <button
      class="ghost icon delete"
      aria-label="Delete {design.title()}"
      on.click={ask_to_delete(id, design.title())}
    >
      <Icon name={icons.trash}/>
    </button>
  </li>
}

action ask_to_delete(id: Text, title: Text) {
  skip if running

  detail = "This can't be undone. Any link to it will still work."
  if await confirm("Delete {title}?", detail: detail, accept: "Delete", is_destructive: true) {
    deletion.delete(id)
  }
}

view Help() {
  <GameDialog class="help" aria-label="How to play">
    <div class="stack">
      <div class="row"><h2>"How to play"</h2><CloseButton/></div>
      <p class="tale">"A lion looks into a pool, and sees a courtyard that is slightly wrong."</p>
      <div class="columns">
        if game.is_building { <HowToBuild/> } else { <HowToThrow/> }
        <shortcuts.Sheet commands={keys.commands}/>
      </div>
    </div>
  </GameDialog>
}

view HowToThrow() {
  <ul>
    <li>
      "Drag out from the ball and let go to throw. To change your mind, drag back to the ball."
    </li>
    <li>"The two balls are always mirror images. Whatever turns one turns them both."</li>
    <li>
      "A splash blurs the pool for a moment, and a blurred stone stops nothing. A low throw skips."
    </li>
    <li>
      "Where you have pebbles, tap during a throw to make a splash of your own. Time runs slower until they're spent."
    </li>
    <li>
      "Your ball collects suns, and its reflection collects moons. Get them all in one throw for three stars, or in up to three throws for two."
    </li>
  </ul>
}

view HowToBuild() {
  <ul>
    <li>
      "Add up to twelve stones and eight prizes. Drag one to move it, or drag a handle to resize it."
    </li>
    <li>
      "You can also type a piece's numbers: its distance from the left, and its height from the waterline."
    </li>
    <li>"Flip sends a piece to the same place in the other world, where a sun becomes a moon."</li>
    <li>
      "Try it, and your last throw's path stays drawn, to hang prizes along. Clear it in one throw to get a link."
    </li>
  </ul>
}

view CloseButton() {
  <button class="ghost icon" aria-label="Close" on.click={game.close_sheet()}>
    <Icon name={icons.x}/>
  </button>
}

view Stars(count: Int) {
  <span class="stars" role="img" aria-label={count.with_noun("star")}>
    for star in 1..=3 {
      <span class.earned={star <= count}><Icon name={icons.star}/></span>
    }
  </span>
}

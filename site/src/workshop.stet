// The courtyard that's being built, and all that the player can do to it.
import page
import extra/undo
import ./drafts
import ./dragging
import ./game
import ./rules/design { Change, Design }
import ./rules/draft { Draft }
import ./rules/grip { pulled }
import ./rules/limits { Flaw }
import ./rules/link { Challenge }
import ./rules/piece { Piece }
import ./rules/supply { PieceKind }
import ./trial

// What Undo goes back to.
data Snapshot { design: Design, selected: Int? }

pub var id = ""
var draft = Draft { started: Clock.now() }
var history = undo.History<Snapshot>.new(max_steps: Size.max_items())

// The selected piece's position among the design's.
pub var selected: Int? = none

// Why the latest change wasn't made.
pub var refusal: Flaw? = none

// A spell of typing in the name is one step for Undo.
var is_renaming = false

pub live design = @draft.design
pub live challenge = @draft.challenge()
pub live can_undo = @history.can_undo()

// Whether this one of the player's courtyards is being built or tried.
pub fn is_showing(draft_id: Str) -> Bool { (game.is_building or game.is_trial) and @id == draft_id }

// Only what's being built or tried is ever saved, so that mustn't be a courtyard that has gone.
tested claim if is_showing(@id) { not drafts.is_gone(@id) }

pub fn build_new() {
  draft_id = page.uuid()
  drafts.save(draft_id, Draft { started: Clock.now() })
  reopen(draft_id)
}

pub fn reopen(draft_id: Str) {
  if draft_id == @id { return show() }
  take_up(drafts.find(draft_id) else return)
  @id = draft_id
  show()

  // This comes last, since showing the workshop may end another courtyard's trial.
  trial.forget_path()
}

pub fn show() {
  @refusal = none
  game.go_to(:workshop(@draft.design.title()))
}

// This isn't a step, so Undo never takes a win away.
pub fn record_win(win: Challenge) {
  proved require game.place is :trial(_, _) and game.round.throws == 1

  @draft.win = win
  drafts.save(@id, @draft)
}

fn take_up(take saved: Draft) {
  dragging.let_go()
  @history.clear()
  @selected = none
  @is_renaming = false
  @draft = saved
}

// Otherwise the next change, or Undo, would erase the other tab's work.
pub fn follow_other_tab() {
  if drafts.find(@id) is some(saved) and saved != @draft { take_up(saved) }
}

// What a change would give. If it would break a limit, the page says why.
fn consider(change: Change) -> Design? {
  @refusal = none
  @draft.design.changed(change) catch flaw {
    @refusal = flaw
    return none
  }
}

// Makes a change as one step, or says why not. Returns whether that changed anything.
fn make(change: Change) -> Bool {
  dragging.let_go()
  before = Snapshot { design: @draft.design, selected: @selected }
  after = consider(change) else return false
  if after == before.design { return false }
  if not (@is_renaming and change is :rename(_)) { @history.record(before) }
  @is_renaming = change is :rename(_)
  keep(after)
  true
}

fn keep(take changed: Design) {
  @draft.design = changed
  drafts.save(@id, @draft)
}

pub fn undo() {
  dragging.let_go()
  var snapshot = Snapshot { design: @draft.design, selected: @selected }
  if not @history.undo(edit snapshot) { return }
  @refusal = none
  @is_renaming = false
  @selected = snapshot.selected
  keep(snapshot.design)
}

pub fn add(kind: PieceKind) {
  if make(:add(kind.new_piece(@draft.design))) { @selected = @draft.design.pieces.size - 1 }
}

pub fn select(index: Int?) {
  dragging.let_go()
  @selected = index
  @refusal = none
}

pub fn select_next() {
  count = @draft.design.pieces.size
  if count > 0 { select(@selected.map(index => (index + 1) % count) else 0) }
}

fn alter(altered: fn(Piece) -> Piece) {
  index = @selected else return
  _ = make(:replace(index, altered(@draft.design.pieces[index])))
}

pub fn preview(piece: Piece) -> Design? { consider(:replace(try @selected, piece)) }
pub fn replace_selected(piece: Piece) { alter(_ => piece) }
pub fn flip() { alter(it => it.flipped()) }

// `up` is up the screen, which in the reflection is toward the waterline.
pub fn move(across: Int, up: Int) {
  alter(it => Piece {
    ..it,
    form: pulled(it.form, :whole, across, if it.world == :courtyard { up } else { -up }),
  })
}

pub fn set_number(index: Int, number: Int) {
  alter(it => Piece { ..it, form: it.form.with_number(index, number) })
}

pub fn remove() {
  if make(:remove(@selected else return)) { @selected = none }
}

pub fn rename(name: Text) { _ = make(:rename(name)) }
pub fn finish_renaming() { @is_renaming = false }
pub fn choose_pebbles(count: Size) { _ = make(:choose_pebbles(count)) }

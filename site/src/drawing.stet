// The person's design, its steps to undo, and the designs that they've set aside and pinned. Only
// this module can change them, and it has saving.stet save all three at each change.
import extra/undo { History }
import ./buildings { Building }
import ./design { Design }
import ./saving

live saved = saving.designs(
  Building.town_hall.design(),
  on.design: take_from_other_tab(value),
  on.aside: @aside = value,
  on.pinned: @pinned = value,
)

// These are ahead of what's saved while the browser has no room.
pub var design: Design = @saved.design
pub var aside: Design? = @saved.aside
pub var pinned: Design? = @saved.pinned

pub var history = History<Design>.new(max_steps: 200)

pub fn change_to(changed: Design) {
  if changed == @design { return }
  show(changed)
  save()
}

pub fn undo() {
  if @history.undo(edit @design) { save() }
}

pub fn redo() {
  if @history.redo(edit @design) { save() }
}

// A tab that was frozen may have missed what another has done, so whatever moves a drawing reads
// the saved ones again first.
pub fn start_from(fresh: Design) {
  @saved.read_again()
  if replace_by(fresh) { save() }
}

pub fn start_from_aside() {
  @saved.read_again()
  if @aside is some(mine) and replace_by(mine) { save() }
}

pub fn start_from_pinned() {
  @saved.read_again()
  kept = @pinned.take() else return unpin()
  _ = replace_by(kept)
  save(is_from_pin: true)
}

pub fn pin() {
  @saved.read_again()
  @pinned = @design
  save()
}

pub fn unpin() {
  @pinned = none
  save()
}

// Returns whether the drawing really was replaced. If so, one of the person's own is set aside.
fn replace_by(fresh: Design) -> Bool {
  if fresh == @design { return false }
  if not Building.all.any(building => building.design() == @design) { @aside = @design }
  show(fresh)
  true
}

// Another tab's change is a step to undo too, so it can't wipe out what was drawn in this one.
fn take_from_other_tab(changed: Design) {
  show(changed)
  (@aside, @pinned) = @saved.undo_unsaved_moves(@aside, @pinned)
}

// Puts a design on the wall, as a step to undo.
fn show(changed: Design) { @history.change(edit @design, it => it = changed) }

fn save(is_from_pin: Bool = false) { @saved.save(@design, @aside, @pinned, is_from_pin) }

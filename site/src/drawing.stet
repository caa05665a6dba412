// The person's design, its steps to undo, and the designs that they've set aside and pinned. Only
// this module can change them, and it saves all three designs in the browser at each change.
import storage
import extra/undo { History }
import ./buildings { Building }
import ./design { Design }

live saved = storage.slot(
  "design",
  Building.town_hall.design(),
  area: :unsent,
  on.outside_change: take_saved(),
)

live saved_aside =
  storage.slot("aside", Design {}, area: :unsent, on.outside_change: take_saved_aside())

live saved_pinned =
  storage.slot<Design?>("pinned", none, area: :unsent, on.outside_change: take_saved_pinned())

// These are copies of what's saved, so that drawing still works when the browser has no room.
pub var design: Design = @saved.value
pub var aside: Design? = @saved_aside.found
pub var pinned: Design? = @saved_pinned.value

pub var history = History<Design>.new(max_steps: 200)

pub fn change_to(changed: Design) {
  if changed == @design { return }
  @history.change(edit @design, it => it = changed)
  save()
}

// A drawing of the person's own is set aside first, so that it's saved before it's replaced.
pub fn start_from(fresh: Design) {
  @saved.read_again()  // A tab that was frozen may have missed what another has drawn.
  if fresh != @design and not Building.all.any(building => building.design() == @design) {
    @aside = @design
    @saved_aside.set(@design)
  }

  change_to(fresh)
}

pub fn start_from_aside() {
  @saved_aside.read_again()
  if @aside is some(mine) { start_from(mine) }
}

pub fn pin() {
  @saved.read_again()
  set_pinned(@design)
}

pub fn unpin() { set_pinned(none) }

// The design becomes the drawing first, so that it's saved there before it's unpinned.
pub fn start_from_pinned() {
  @saved_pinned.read_again()
  if @pinned is some(kept) { start_from(kept) }
  unpin()
}

fn set_pinned(chosen: Design?) {
  @pinned = chosen
  @saved_pinned.set(chosen)
  save_unsaved()
}

pub fn undo() {
  if @history.undo(edit @design) { save() }
}

pub fn redo() {
  if @history.redo(edit @design) { save() }
}

fn save() {
  @saved.set(@design)
  save_unsaved()
}

// There may be room by now, if only because one of the designs has shrunk or gone.
fn save_unsaved() {
  if @saved.has_failed { @saved.set(@design) }
  if @saved_aside.has_failed and @aside is some(unsaved) { @saved_aside.set(unsaved) }
  if @saved_pinned.has_failed { @saved_pinned.set(@pinned) }
}

// Another tab's change is a step to undo, so it can't wipe out what was drawn in this one.
fn take_saved() {
  changed = @saved.value
  @history.change(edit @design, it => it = changed)
}

fn take_saved_aside() { @aside = @saved_aside.found }

fn take_saved_pinned() { @pinned = @saved_pinned.value }

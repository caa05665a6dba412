// The person's design, its steps to undo, and the drawing that they've set aside. Only this module
// can change them, and it saves both drawings in the browser at each change.
import storage
import extra/undo { History }
import ./buildings { Building }
import ./design { Design }

live saved = storage.slot(
  "design",
  Building.town_hall.design(),
  area: :unsent,
  on.outside_change: take_saved(),
)

live saved_aside =
  storage.slot("aside", Design {}, area: :unsent, on.outside_change: take_saved_aside())

// These are copies of what's saved, so that drawing still works when the browser has no room.
pub var design: Design = @saved.value
pub var aside: Design? = @saved_aside.found

pub var history = History<Design>.new(max_steps: 200)

pub fn change_to(changed: Design) {
  if changed == @design { return }
  @history.change(edit @design, it => it = changed)
  save()
}

// A drawing of the person's own is set aside first, so that it's saved before it's replaced.
pub fn start_from(fresh: Design) {
  @saved.read_again()  // A tab that was frozen may have missed what another has drawn.
  if not Building.all.any(building => building.design() == @design) {
    @aside = @design
    @saved_aside.set(@design)
  }

  change_to(fresh)
}

pub fn start_from_aside() {
  @saved_aside.read_again()
  if @aside is some(mine) { start_from(mine) }
}

pub fn undo() {
  if @history.undo(edit @design) { save() }
}

pub fn redo() {
  if @history.redo(edit @design) { save() }
}

fn save() {
  @saved.set(@design)

  // There may be room by now, if only because the design has shrunk.
  if @saved_aside.has_failed and @aside is some(unsaved) { @saved_aside.set(unsaved) }
}

// Another tab's change is a step to undo, so it can't wipe out what was drawn in this one.
fn take_saved() {
  changed = @saved.value
  @history.change(edit @design, it => it = changed)
}

fn take_saved_aside() { @aside = @saved_aside.found }

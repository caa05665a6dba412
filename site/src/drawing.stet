// The person's design, and its steps to undo. Only this module can change it, and it saves each
// change in the browser.
import storage
import extra/undo { History }
import ./buildings { Building }
import ./design { Design }

live saved = storage.slot(
  "design",
  Building.town_hall.design(),
  area: :unsent,
  on.outside_change: take_saved(),
)

// This is a copy of what's saved, so that drawing still works when the browser has no room.
pub var design: Design = @saved.value
pub var history = History<Design>.new(max_steps: 200)

pub fn change_to(changed: Design) {
  if changed == @design { return }
  @history.change(edit @design, it => it = changed)
  @saved.set(@design)
}

pub fn undo() {
  if @history.undo(edit @design) { @saved.set(@design) }
}

pub fn redo() {
  if @history.redo(edit @design) { @saved.set(@design) }
}

// Another tab's change is a step to undo, so it can't wipe out what was drawn in this one.
fn take_saved() {
  changed = @saved.value
  @history.change(edit @design, it => it = changed)
}

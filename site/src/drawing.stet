// The person's design, its steps to undo, and the designs that they've set aside and pinned. Only
// this module can change them, and it saves all three designs in the browser at each change.
import json
import storage
import extra/undo { History }
import ./buildings { Building }
import ./design { Design }

live saved = storage.slot(
  "design",
  Building.town_hall.design(),
  area: :unsent,
  on.outside_change: take_saved(),
)

live saved_aside =
  storage.slot("aside", Design {}, area: :unsent, on.outside_change: take_saved_aside())

live saved_pinned =
  storage.slot<Design?>("pinned", none, area: :unsent, on.outside_change: take_saved_pinned())

// These are ahead of what's saved while the browser has no room.
pub var design: Design = @saved.value
pub var aside: Design? = @saved_aside.found
pub var pinned: Design? = @saved_pinned.value

// Until "Keep pinned" has been saved, the pinned design's slot may have its only saved copy.
var is_keeping_pinned = false

pub var history = History<Design>.new(max_steps: 200)

pub fn change_to(changed: Design) {
  if changed == @design { return }
  @history.change(edit @design, it => it = changed)
  save()
}

// A drawing of the person's own is set aside, if it really is replaced.
pub fn start_from(fresh: Design) {
  read_again()
  if fresh != @design and not Building.all.any(building => building.design() == @design) {
    @aside = @design
  }

  change_to(fresh)
}

pub fn start_from_aside() {
  read_again()
  if @aside is some(mine) { start_from(mine) }
}

pub fn pin() {
  read_again()
  @pinned = @design
  save()
}

pub fn unpin() {
  @pinned = none
  save()
}

pub fn start_from_pinned() {
  read_again()
  if @pinned is some(kept) {
    @is_keeping_pinned = true
    start_from(kept)
  }

  unpin()
}

pub fn undo() {
  if @history.undo(edit @design) { save() }
}

pub fn redo() {
  if @history.redo(edit @design) { save() }
}

// A tab that was frozen may have missed what another has done.
fn read_again() {
  @saved.read_again()
  @saved_aside.read_again()
  @saved_pinned.read_again()
}

// Saves whatever isn't saved yet, from this change or an earlier one.
fn save() {
  are_drawings_saved = save_drawings()
  if are_drawings_saved { @is_keeping_pinned = false }
  if @is_keeping_pinned { return }

  if @saved_pinned.has_failed or @saved_pinned.value != @pinned { @saved_pinned.set(@pinned) }
  if not are_drawings_saved { _ = save_drawings() }  // Unpinning may have made room.
}

// The design and the drawing that's set aside are saved together or not at all, since each may be
// taking the other's place. A full browser still takes a save that needs no more room, so the one
// that comes last, or that puts things back, is always of that sort.
fn save_drawings() -> Bool {
  if is_aside_saved() { return save_design() }

  was = stored("design")
  if was is some(design) and json.encode(@design).size <= json.encode(design).size {
    return save_aside() and save_design()
  }

  if not save_design() { return false }
  if save_aside() { return true }
  if was is some(design) { @saved.set(design) }
  false
}

// What a reload would find. After a failed save, a slot itself has the value that it couldn't save.
fn stored(key: Str) -> Design? { json.try_decode<Design>(try Storage.get(:unsent, key)) }

fn save_design() -> Bool {
  if @saved.has_failed or @saved.value != @design { @saved.set(@design) }
  not @saved.has_failed
}

fn is_aside_saved() -> Bool {
  @aside is none or (not @saved_aside.has_failed and @saved_aside.found == @aside)
}

fn save_aside() -> Bool {
  if @aside is some(mine) { @saved_aside.set(mine) }
  is_aside_saved()
}

// Another tab's change is a step to undo, so it can't wipe out what was drawn in this one. It may
// push off the wall a drawing that's only saved where it came from, which then has to stay there.
fn take_saved() {
  changed = @saved.value
  @history.change(edit @design, it => it = changed)
  if not is_aside_saved() and stored("aside") is some(kept) { @aside = kept }
  if replace(edit @is_keeping_pinned, false) { @pinned = stored("pinned") }
}

fn take_saved_aside() { @aside = @saved_aside.found }

fn take_saved_pinned() { @pinned = @saved_pinned.value }

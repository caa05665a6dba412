// Saves three designs in the browser, each in its own slot: the one on the wall, the one that's set
// aside and the pinned one. The last two hold none when they're empty.
//
// A press can move a drawing to another slot, and the browser may have no room to save it there.
// The slot that it came from then has its only saved copy. No drawing is lost, because that copy
// stays until the new one is saved:
// - Drawings move both ways between the wall and the aside, so `save_both` saves those two slots
//   together or not at all.
// - "Keep pinned" moves one from the pin to the wall, so `save` holds the pinned slot until then.
// - Another tab's drawing may take the wall first, and then `undo_unsaved_moves` sends it back.
import json { Json }
import storage
import ./design { Design }

const wall_key = "design"
const aside_key = "aside"
const pinned_key = "pinned"

// `first` is on the wall until something is saved. Each handler hears another tab's change.
pub helper designs(first: Design, on.design: Design, on.aside: Design?, on.pinned: Design?) {
  live wall_slot =
    storage.slot(wall_key, first, area: :unsent, on.outside_change: on.design(@design))

  live aside_slot =
    storage.slot<Design?>(aside_key, none, area: :unsent, on.outside_change: on.aside(@aside))

  live pinned_slot =
    storage.slot<Design?>(pinned_key, none, area: :unsent, on.outside_change: on.pinned(@pinned))

  pub live design: Design = @wall_slot.value
  pub live aside = @aside_slot.value
  pub live pinned = @pinned_slot.value

  var is_pinned_slot_held = false

  pub fn read_again() {
    @wall_slot.read_again()
    @aside_slot.read_again()
    @pinned_slot.read_again()
  }

  // Saves whatever isn't saved yet, from this change or an earlier one.
  pub fn save(design: Design, aside: Design?, pinned: Design?, is_from_pin: Bool) {
    are_both_saved = save_both(design, aside)
    @is_pinned_slot_held = (is_from_pin or @is_pinned_slot_held) and not are_both_saved
    if @is_pinned_slot_held { return }

    _ = put(@pinned_slot, pinned)
    if not are_both_saved { _ = save_both(design, aside) }  // Unpinning may have made room.
  }

  // A full browser still takes a save that needs no more room. So the save that comes last, or that
  // puts things back, is always of that sort.
  fn save_both(design: Design, aside: Design?) -> Bool {
    if is_aside_saved(aside) { return put(@wall_slot, design) }

    was = stored(wall_key)
    if was is some(saved) and json.encode(design).size <= json.encode(saved).size {
      return put(@aside_slot, aside) and put(@wall_slot, design)
    }

    if not put(@wall_slot, design) { return false }
    if put(@aside_slot, aside) { return true }
    if was is some(saved) { @wall_slot.set(saved) }
    false
  }

  fn is_aside_saved(aside: Design?) -> Bool { aside is none or has_saved(@aside_slot, aside) }

  // Returns the aside and the pin, with any drawing that's only saved there back in its place.
  pub fn undo_unsaved_moves(aside: Design?, pinned: Design?) -> (Design?, Design?) {
    (
      if not is_aside_saved(aside) and stored(aside_key) is some(kept) { kept } else { aside },
      if replace(edit @is_pinned_slot_held, false) { stored(pinned_key) } else { pinned },
    )
  }
}

// Returns whether the design is saved.
fn put<T: Json + Copy + Owned + Equal>(slot: storage.slot<T>, design: T) -> Bool {
  if not has_saved(slot, design) { slot.set(design) }
  not slot.has_failed
}

fn has_saved<T: Json + Copy + Owned + Equal>(slot: storage.slot<T>, design: T) -> Bool {
  not slot.has_failed and slot.value == design
}

// What a reload would find. After a failed save, a slot itself has the value that it couldn't save.
fn stored(key: Str) -> Design? { json.try_decode<Design>(try Storage.get(:unsent, key)) }

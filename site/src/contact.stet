// What passes between a film and the cell that it's on.
import ./film { Film, Water, most_load }
import ./stain { Stain }

const soaked = 255

// More water lifts more soot, up to a point.
pub fn scour(edit film: Film, edit dust: Stain, edit crust: Stain) {
  claim if film.water >= 100 and old film.soot < most_load and old dust.at(film.cell()) >= 50 {
    dust.at(film.cell()) < old dust.at(film.cell())
  }

  cell = film.cell()
  strength = min(film.water, 1200)
  clean_strength = (film.water - film.soot / 8).clamp(0, 1000)
  film.soot += dust.lift(cell, min(dust.at(cell) * strength / 5000, most_load - film.soot))
  film.soot += crust.lift(
    cell,
    min(crust.at(cell) * clean_strength / 20_000, most_load - film.soot),
  )
}

// Wets a cell, and returns the water that a film loses there. Dry stone drinks more than damp
// stone, so a film gets further by following another.
pub fn dampen(edit damp: u8, thirst: Size) -> Size {
  lost = 1 + thirst * (soaked * 3 / 2 - Int(damp)) / soaked
  damp = u8(min(Int(damp) + 12, soaked))
  lost
}

// The water that a film loses leaves its share of the load behind. Copper binds to the stone even
// from water that isn't drying, so a green trail fades with distance.
pub fn dry(edit film: Film, lost: Water, edit crust: Stain, edit green: Stain) {
  proved require 0 < film.water and lost <= film.water

  // A film that dries up leaves all its soot where it is, unless that cell can hold no more.
  claim film.water > 0 or film.soot == 0 or crust.at(film.cell()) == stain.most
  claim crust.at(film.cell()) + film.soot == old crust.at(film.cell()) + old film.soot

  cell = film.cell()
  film.soot -= crust.add(cell, film.soot * lost / film.water)
  if film.copper > 0 {
    film.copper -= green.add(cell, max(film.copper * lost / film.water, film.copper / 50))
  }

  film.water -= lost
}

import ./differences { half_green, half_soot }

const stone = rgb(0.76, 0.7, 0.58)

// How far a brightness has gone from `start` toward `end`, in percent.
fn percent_toward(end: F32, now: F32, start: F32) -> F32 { (start - now) / (start - end) * 100 }

// A screen shows an amount of light about as bright as this power of it.
fn brightness_under(soot: F32) -> F32 { sooted(stone, soot / thick_soot).g.pow(1 / 2.2) }

test "half_soot looks about halfway from clean stone to black" {
  (black, half) = (brightness_under(1_000_000), brightness_under(half_soot))
  expect 47 < percent_toward(black, half, brightness_under(0)) < 53
}

test "half_green mixes the stone's color half and half with its stain's" {
  green = F32(half_green) / thick_green
  stain = pale_verdigris.mix(verdigris, green / (green + 3))
  expect 49 < percent_toward(stain.r, weathered_stone(stone, 0, green).r, stone.r) < 51
}

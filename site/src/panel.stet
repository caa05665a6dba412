// The controls and readings beside the picture.
import icons { Icon }
import math { pi }
import ./buildings { Building }
import ./cleaning { Cleaning }
import ./comparison { Comparison }
import ./drawing
import ./film { Wind }
import ./shares { Shares }
import ./studio { Pace }
import ./toolbox { Toolbox }
import ./walls { Year }

pub view Panel() {
  <aside>
    <hgroup>
      <h1>"Rain on a Facade"</h1>
      <p>"Fifty years of soot and rain in a minute."</p>
    </hgroup>
    <Years/>
    <Toolbox/>
    <WindSlider/>
    if not studio.is_comparing { <ThenAndNow/> }
    <Comparison/>
    <Buildings/>
    <SootLedger/>
    if studio.is_comparing and studio.is_unfair {
      <p class="alert warning" role="alert">
        "This comparison is unfair: the drawing changed after weather had fallen on it. Start clean, or go to a year."
      </p>
    }
  </aside>
}

fn icon_of(pace: Pace) -> icons.Drawing {
  match pace {
    :paused => icons.pause
    :playing => icons.play
    :hurrying => icons.fast_forward
  }
}

view Years() {
  <section class="years" aria-label="Time">
    <p role="timer">"Year {studio.year}"</p>
    <div class="segmented">
      for pace in Pace.all {
        <button
          class="icon"
          aria-label={pace.label}
          data-tip={pace.label}
          aria-pressed={studio.pace == pace and studio.destination is none}
          on.click={studio.set_pace(pace)}
        >
          <Icon name={icon_of(pace)}/>
        </button>
      }
    </div>
    <button
      class="icon"
      aria-label="Start clean"
      data-tip="Start clean"
      on.click={studio.start_clean()}
    >
      <Icon name={icons.rotate_ccw}/>
    </button>
    <GoToYear/>
    <CleaningChoice/>
  </section>
}

view GoToYear() {
  var typed: Year? = 50

  <form on.submit={if @typed is some(year) { studio.go_to(year) }}>
    <label for="destination">"Go to year"</label>
    <input
      id="destination"
      inputmode="numeric"
      aria-describedby="year-range"
      required
      value={edit @typed}
    />
    <button>"Go"</button>
    <small id="year-range" class="muted" hidden={studio.destination is not none}>"0 to 100"</small>
    <p role="status" class="muted">
      if studio.destination is some(year) { "Going to {year}…" }
    </p>
  </form>
}

view CleaningChoice() {
  <div class="cleaning">
    <label for="cleaning">"Cleaning"</label>
    <select
      id="cleaning"
      aria-describedby="next-cleaning"
      value={studio.cleaning}
      on.change={studio.set_cleaning(value)}
    >
      for choice in Cleaning.all {
        <option value={choice.name}>{choice.label}</option>
      }
    </select>
    <small id="next-cleaning" class="muted">
      if studio.cleaning.next_after(studio.year) is some(year) { "Next: year {year}" }
    </small>
  </div>
}

fn describe(wind: Wind) -> Text {
  degrees = ((F64(wind.abs()) / 100.0).atan() * 180.0 / pi).to_fixed(0)
  if wind == 0 {
    "head-on"
  } else if wind > 0 {
    "{degrees}° from the left"
  } else {
    "{degrees}° from the right"
  }
}

view WindSlider() {
  <section>
    <h2>"Wet wind" <small id="wind">{describe(studio.wind)}</small></h2>
    <input
      type="range"
      aria-label="Wet wind"
      aria-valuetext={describe(studio.wind)}
      min="-100"
      max="100"
      step="5"
      value={studio.wind}
      on.input={studio.set_wind(value)}
    />
  </section>
}

view ThenAndNow() {
  <section>
    <h2>"Then and now" <small>"slide to see it new"</small></h2>
    <input
      type="range"
      aria-label="Then and now"
      min="0"
      max="100"
      value={studio.then_and_now}
      on.input={studio.move_then_and_now(value)}
    />
  </section>
}

view Buildings() {
  <section>
    <h2>"Start from"</h2>
    <div class="buildings">
      for building in Building.all {
        <button on.click={studio.start_from(building)}>{building.label}</button>
      }
      <button disabled={drawing.aside is none} on.click={studio.start_from_aside()}>
        "My drawing"
      </button>
    </div>
  </section>
}

view SootLedger() {
  <section class="ledger">
    <h2>"Where the soot is"</h2>
    if studio.is_comparing {
      <div role="group" aria-label="Pinned soot">
        <h3>"Pinned"</h3><SootShares soot={studio.pinned_soot}/>
      </div>
      <div role="group" aria-label="Current soot">
        <h3>"Current"</h3><SootShares soot={studio.soot}/>
      </div>
    } else {
      <SootShares soot={studio.soot}/>
    }
  </section>
}

view SootShares(soot: Shares) {
  <div class="bar" aria-hidden="true">
    <span class="wall" style.flex-grow={soot.on_wall}></span>
    <span class="runoff" style.flex-grow={soot.in_runoff}></span>
    <span class="street" style.flex-grow={soot.in_street}></span>
  </div>
  <dl>
    <div><dt class="wall">"Wall"</dt><dd>{shares.percentage(soot.on_wall)}</dd></div>
    <div><dt class="runoff">"Runoff"</dt><dd>{shares.percentage(soot.in_runoff)}</dd></div>
    <div><dt class="street">"Street"</dt><dd>{shares.percentage(soot.in_street)}</dd></div>
  </dl>
}

// The panel's controls for comparing the drawing with a pinned design.
import icons { Icon }
import ./differences { Tally }
import ./drawing
import ./shares
import ./studio

// Each button takes itself away, so it hands the focus to what comes in its place.
pub view Comparison() {
  <section class="comparison" aria-label="Comparison">
    if studio.is_comparing {
      <h2>"Divider" <small>"pinned on the left, current on the right"</small></h2>
      <input
        id="divider"
        type="range"
        aria-label="Divider"
        min="0"
        max="100"
        disabled={studio.shows_differences}
        value={studio.divider}
        on.input={studio.move_divider(value)}
      />
      <label>
        <input
          type="checkbox"
          role="switch"
          checked={studio.shows_differences}
          on.change={studio.show_differences(checked)}
        />
        "Differences"
      </label>
      if studio.shows_differences { <Differences tally={studio.tally}/> }
      <div class="keep">
        <button
          on.click={
            studio.start_from_pinned()
            Window.focus("compare")
          }
        >
          "Keep pinned"
        </button>
        <button
          on.click={
            drawing.unpin()
            Window.focus("compare")
          }
        >
          "Keep current"
        </button>
      </div>
    } else {
      <button
        id="compare"
        data-tip="Pin a copy of the drawing, to see what a change does"
        on.click={
          drawing.pin()
          Window.focus("divider")
        }
      >
        <Icon name={icons.pin}/>"Compare"
      </button>
    }
  </section>
}

// The four shares, whose swatches are also the key to the picture's tints.
view Differences(tally: Tally) {
  rows = [
    ("Sootier", tally.sootier, true),
    ("Less sooty", tally.less_sooty, false),
    ("Greener", tally.greener, true),
    ("Less green", tally.less_green, false),
  ]

  <dl class="differences">
    for (label, count, is_more) in rows key label {
      <div>
        <dt class={if is_more { "more" } else { "less" }}>
          {label}
        </dt>
        <dd>{shares.percentage(tally.share(count))}</dd>
      </div>
    }
  </dl>
  <p class="key muted">
    "Orange is more than on the pinned wall, and blue is less. Where soot and green disagree, green decides."
  </p>
}

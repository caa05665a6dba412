// The panel's controls for comparing the drawing with a pinned design.
import icons { Icon }
import ./drawing
import ./studio

// Each button takes itself away, so it hands the focus to what comes in its place.
pub view Comparison() {
  <section class="comparison" aria-label="Comparison">
    if studio.is_comparing {
      <div class="keep">
        <button
          on.click={
            studio.start_from_pinned()
            Window.focus("compare")
          }
        >
          "Keep pinned"
        </button>
        <button
          id="keep-current"
          on.click={
            drawing.unpin()
            Window.focus("compare")
          }
        >
          "Keep current"
        </button>
      </div>
    } else {
      <button
        id="compare"
        data-tip="Pin a copy of the drawing, to see what a change does"
        on.click={
          drawing.pin()
          Window.focus("keep-current")
        }
      >
        <Icon name={icons.pin}/>"Compare"
      </button>
    }
    if studio.is_comparing and studio.is_unfair {
      <p class="alert warning" role="alert">
        "This comparison is unfair: the drawing changed after weather had fallen on it. Start clean, or go to a year."
      </p>
    }
  </section>
}

// The panel's controls for comparing the drawing with a pinned design.
import icons { Icon }
import ./drawing
import ./studio

// Each button takes itself away, so it hands the focus to what comes in its place.
pub view Comparison() {
  <section class="comparison" aria-label="Comparison">
    if studio.is_comparing {
      <h2>"Divider" <small>"pinned on the left, current on the right"</small></h2>
      <input
        id="divider"
        type="range"
        aria-label="Divider"
        min="0"
        max="100"
        value={studio.divider}
        on.input={studio.move_divider(value)}
      />
      <div class="keep">
        <button
          on.click={
            studio.start_from_pinned()
            Window.focus("compare")
          }
        >
          "Keep pinned"
        </button>
        <button
          on.click={
            drawing.unpin()
            Window.focus("compare")
          }
        >
          "Keep current"
        </button>
      </div>
    } else {
      <button
        id="compare"
        data-tip="Pin a copy of the drawing, to see what a change does"
        on.click={
          drawing.pin()
          Window.focus("divider")
        }
      >
        <Icon name={icons.pin}/>"Compare"
      </button>
    }
  </section>
}

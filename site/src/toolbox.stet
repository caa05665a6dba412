// The buttons for the tools, each with a sketch of what it makes.
import icons { Icon }
import ./drawing
import ./studio
import ./tool { Tool, hint }

// These are SVG paths, 36 wide and 24 high. The ledges and the gutter are drawn in section.
table sketch(drawn: Tool) -> Literal {
  :sill      => "M11 1v6l16 2v6H11v8"
  :cornice   => "M9 1v2h20v2q-3 1-3 4v3H16v4h-4v3H9v4"
  :groove    => "M11 1v4l16 2v6h-3a2 2 0 0 0-4 0h-9v10M25.5 16q-3.5 6 0 6t0-6"
  :gutter    => "M10 1v22M10 7h2v2a7 7 0 0 0 14 0V7M15 10q2-2 4 0t4 0"
  :plaque    => "M7 3h22v13H7zM12 8h12M14 12h8M11 19v3M18 19v4M25 19v2"
  :medallion => "M18 1a8 8 0 1 0 .01 0M18 6a3 3 0 1 0 .01 0M14 19v3M18 20v3M22 19v2"
  :vine      => "M4 18q8 0 14-6t14-6M12 16q-5-5-1-10q4 5 1 10M20 10q7 1 8 8q-7-1-8-8"
  :garland   => "M7 5q11 12 22 0M7 5q11 24 22 0M7 5v13M29 5v13"
  :rosette   => "M18 12c-7-13 7-13 0 0c13-7 13 7 0 0c7 13-7 13 0 0c-13 7-13-7 0 0M18 1a11 11 0 1 0 .01 0"
  :window    => "M11 2h14v20H11zM18 2v20M11 9h14M11 15h14"
  :remove    => "M25 2l4 4-7 7-4-4zM19 10l-9 8 3 3 8-9M6 15l-2-1M16 22l2 1"
  :wash      => "M7 9h22v5H7zM13 9q5-8 10 0M9 14v6M13.5 14v6M18 14v6M22.5 14v6M27 14v6"
}

pub view Toolbox() {
  <section class="toolbox">
    <header>
      <h2>"Work on the wall"</h2>
      <button
        class="icon ghost small"
        aria-label="Undo"
        data-tip="Undo"
        disabled={not drawing.history.can_undo()}
        on.click={drawing.undo()}
      >
        <Icon name={icons.undo_2}/>
      </button>
      <button
        class="icon ghost small"
        aria-label="Redo"
        data-tip="Redo"
        disabled={not drawing.history.can_redo()}
        on.click={drawing.redo()}
      >
        <Icon name={icons.redo_2}/>
      </button>
    </header>
    <div class="tools">
      for choice in Tool.all {
        <button
          aria-pressed={studio.tool == choice}
          data-tip={choice.label}
          data-tip-keys={choice.shortcut.upper_ascii()}
          on.click={studio.pick(choice)}
        >
          <svg viewBox="0 0 36 24" aria-hidden="true"><path d={sketch(choice)}/></svg>
          {choice.label}
        </button>
      }
    </div>
    <p class="hint muted">
      if studio.tool == :wash and studio.destination is not none {
        "The wall can't be washed on the way to a year. Pause first, or wait until it's there."
      } else {
        {hint(studio.tool)}
      }
    </p>
  </section>
}

// The keyboard's shortcuts.
import widgets/shortcuts { Command }
import ./drawing
import ./studio
import ./tool { Tool }

pub type Action = pick(Tool) | undo | redo | cancel

pub fn commands() -> List<Command<Action>> {
  Tool.all.map(item => Command { id: Action.pick(item), label: item.label, keys: item.shortcut })
    + [
      Command { id: Action.undo, label: "Undo", keys: "mod+z" },
      Command { id: Action.redo, label: "Redo", keys: "mod+shift+z" },
      Command { id: Action.cancel, label: "Cancel the stroke", keys: "escape" },
    ]
}

pub fn run(chosen: Action) {
  match chosen {
    :pick(picked) => studio.pick(picked)
    :undo => drawing.undo()
    :redo => drawing.redo()
    :cancel => studio.drop_stroke()
  }
}

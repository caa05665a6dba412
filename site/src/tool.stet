// The tools that a person can work on the wall with.
import widgets/shortcuts { Keys }
import ./piece { Kind }

// `kind` is the kind of piece that the tool adds.
pub table Tool | label: Str    | shortcut: Keys | kind: Kind? {
  sill         | "Sill"        | "s"            | :sill
  cornice      | "Cornice"     | "c"            | :cornice
  groove       | "Drip groove" | "d"            | none
  gutter       | "Gutter"      | "g"            | :gutter
  plaque       | "Plaque"      | "p"            | :plaque
  medallion    | "Medallion"   | "m"            | :medallion
  vine         | "Vine"        | "v"            | :vine
  garland      | "Garland"     | "a"            | :garland
  rosette      | "Rosette"     | "r"            | :rosette
  window       | "Window"      | "w"            | :window
  remove       | "Remove"      | "x"            | none
  wash         | "Wash"        | "h"            | none
}

pub table hint(tool: Tool) -> Str {
  :sill      => "Drag a sill across. Water clings around it, and runs on down in fingers."
  :cornice   => "Drag a deep ledge, level or sloping. Soot gathers in its shelter."
  :groove    => "Tap a ledge to cut or fill its groove. Water drops clear of a groove."
  :gutter    => "Drag a gutter across or a pipe down. It pours from its lower end."
  :plaque    => "Drag out a copper plaque. Water that crosses it carries green away."
  :medallion => "Drag out a copper medallion from its center."
  :vine      => "Draw freehand to carve a vine. Water finds its way around the leaves."
  :garland   => "Drag to hang a carved garland, which gathers water at its lowest point."
  :rosette   => "Drag out a stone rosette from its center. Rain washes its shoulders."
  :window    => "Drag out a window. Water slides over glass, and on to the wall below."
  :remove    => "Tap or drag over anything to chisel it off. It leaves a clean ghost."
  :wash      => "Scrub the wall, and watch the soot turn up in the street."
}

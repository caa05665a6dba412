// For the tests of the page: makes drawings there, and reads the ones that the browser has saved.
import json
import shading { vec2 }
import test_tabs { BrowserTab }
import ./buildings { Building }
import ./canvas_helpers { stroke }
import ./design { Design }
import ./helpers { tap }
import ./tool { Tool }

// Taps with a tool on the page, and returns what that should make of the design that it `shows`.
pub fn tap_wall(tab: BrowserTab, shows: Design, tool: Tool) -> Design {
  tab.click(tool.label)
  stroke(tab, (320, 250), (320, 250))
  var drawn = shows
  tap(edit drawn, tool, vec2(320, 250))
  expect drawn != shows or tool == :remove
  drawn
}

// This is for the tests' models, so it's kept apart from drawing.stet's own rule.
pub fn is_own(design: Design) -> Bool {
  every building in Building.all { building.design() != design }
}

fn saved_at(tab: BrowserTab, key: Str) -> Design? {
  json.try_decode<Design>(try tab.stored(:unsent, key))
}

pub fn saved_design(tab: BrowserTab) -> Design? { saved_at(tab, "design") }

pub fn saved_aside(tab: BrowserTab) -> Design? { saved_at(tab, "aside") }

pub fn saved_pinned(tab: BrowserTab) -> Design? { saved_at(tab, "pinned") }

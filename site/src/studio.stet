// What the person has chosen, and what the page tells them. The world follows these on each frame.
import shading { Vec2 }
import ./buildings { Building }
import ./cleaning { Cleaning }
import ./design { Design }
import ./differences { Tally }
import ./drawing
import ./film { Wind }
import ./framing { Percent }
import ./piece { Piece }
import ./shares { Shares }
import ./stroke { Stroke }
import ./tool { Tool }
import ./walls { Walls, Year }

pub table Pace | label: Str | speed: F64 {
  paused       | "Pause"    | 0.0
  playing      | "Play"     | 1.0
  hurrying     | "Faster"   | 3.0
}

pub var tool = Tool.sill
pub var wind: Wind = 35
pub var pace = Pace.playing
pub var cleaning = Cleaning.off

// The year that the walls are on their way to. The pace is paused meanwhile, so however the trip
// ends, they stay where they are unless another pace is chosen.
pub var destination: Year? = none

// How far across the building its new self gives way to the weathered one.
pub var then_and_now: Percent = 0

// How far across the picture the pinned wall gives way to the current one.
pub var divider: Percent = 50
pub var shows_differences = false

// This counts the fresh starts, so that the world can tell when there's been another.
pub var starts = 0

pub var year = 0
pub var soot = Shares {}
pub var pinned_soot = Shares {}
pub var is_unfair = false
pub var tally = Tally {}

// The drag that's under way, and where the pointer is.
var stroke: Stroke? = none
var pointer: Vec2? = none

// The places that have been washed since the last frame.
var washed: List<Vec2> = []

pub live is_drawing = @stroke is not none
pub live is_waiting_for_trip = @destination is not none and not @is_drawing
pub live is_comparing = drawing.pinned is not none
pub live built = drawing.design.assemble()
pub live pinned_built = (drawing.pinned else Design {}).assemble()

// The picture follows each of the two sliders only while that's in use.
pub live shown_new: Percent = if @is_comparing { 0 } else { @then_and_now }

pub live shown_pinned: Percent = if @is_comparing and not @is_drawing and not @shows_differences {
  @divider
} else {
  0
}

pub live preview = preview_of(drawing.design, @stroke, @tool, @pointer)

// The tools that change a piece show which one before they're pressed.
fn preview_of(shown: Design, drag: Stroke?, held: Tool, hovered: Vec2?) -> List<Piece> {
  if drag is some(started) { return started.preview(shown) }
  if hovered is some(at) and held.kind is none { return Stroke(held, at).preview(shown) }
  []
}

// Until a stroke is moved or finished, it has changed nothing, and can be dropped without a trace.
pub fn begin_stroke(at: Vec2) { @stroke = Stroke(@tool, at) }

pub fn point_at(at: Vec2) {
  @pointer = at
  if edit @stroke is some(drag) {
    drag.extend(at)
    @washed.append(drag.take_washed())
  }
}

pub fn point_away() { @pointer = none }

pub fn finish_stroke() {
  var drag = @stroke.take() else return
  @washed.append(drag.take_washed())
  var changed = copy drawing.design
  drag.apply(edit changed)
  drawing.change_to(changed)
}

pub fn drop_stroke() { @stroke = none }

pub fn take_washed() -> List<Vec2> { replace(edit @washed, []) }

pub fn pick(chosen: Tool) { @tool = chosen }

pub fn set_wind(chosen: Wind) { @wind = chosen }

pub fn set_cleaning(chosen: Cleaning) { @cleaning = chosen }

pub fn move_then_and_now(to: Percent) { @then_and_now = to }

pub fn move_divider(to: Percent) { @divider = to }

pub fn show_differences(is_on: Bool) { @shows_differences = is_on }

pub fn set_pace(chosen: Pace) { (@pace, @destination) = (chosen, none) }

pub fn start_clean() {
  @starts += 1
  @destination = none
}

pub fn go_to(chosen: Year) {
  start_clean()
  (@pace, @destination) = (:paused, chosen)
}

// This is a step to undo, so that a slip of the hand doesn't lose a drawing.
pub fn start_from(building: Building) {
  drawing.start_from(building.design())
  start_clean()
}

pub fn start_from_aside() {
  drawing.start_from_aside()
  start_clean()
}

pub fn start_from_pinned() {
  drawing.start_from_pinned()
  start_clean()
}

// A design may be pinned in this tab or in another.
task begin_comparing {
  run while @is_comparing
  restart on drawing.pinned

  (@divider, @shows_differences) = (50, false)
  start_clean()
}

pub fn report(walls: Walls, counted: Tally) {
  @year = walls.current.year()
  @soot = shares.of(walls.current.wall.ledger())
  @pinned_soot = if walls.pinned is some(pinned) {
    shares.of(pinned.wall.ledger())
  } else {
    Shares {}
  }

  @is_unfair = walls.is_unfair
  @tally = counted
}

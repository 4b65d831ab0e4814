// What the pointer does on the town's map.
import widgets/toasts
import ../map/pointing
import ../store
import ../town/clearance { road_feet }
import ../town/drawing
import ../town/geometry { Line, Point }
import ../town/names { name_for_new_street }
import ../town/signs { Sign, usual_sign }
import ../town/town { Curb }
import ./selecting

pub table Tool | label: Str {
  select       | "Select"
  draw         | "Draw streets"
  paint        | "Post signs"
}

// A drag changes nothing until it's dropped, so one that's interrupted leaves no trace.
pub type Drag = nothing | corner(from: Point, to: Point) | curbs(List<Curb>)

pub var tool = Tool.select
pub var drag = Drag.nothing
pub var pointer: Point? = none

// The last corner of the street that's being drawn, and that street's name.
pub var anchor: Point? = none
pub var street_name = ""

// What's posted on the curbs that are painted.
pub var brush = usual_sign
pub var is_erasing = false

pub fn set_street_name(name: Str) { @street_name = name }
pub fn set_brush(sign: Sign) { @brush = sign }
pub fn set_erasing(erases: Bool) { @is_erasing = erases }

pub fn choose(next: Tool) {
  cancel()
  @tool = next
}

pub fn cancel() {
  if @anchor is not none { @street_name = "" }
  @anchor = none
  abandon_drag()
  selecting.select(:nothing)
}

pub fn abandon_drag() { @drag = :nothing }

pub fn press(point: Point) {
  @pointer = point
  @drag = match @tool {
    :select if pointing.corner_under(store.town, point) is some(corner) => :corner(corner, corner)
    :paint if pointing.curb_near(store.town, point) is some(curb) => :curbs([curb])
    else => :nothing
  }
}

pub fn follow_pointer(target: Point?) {
  last = replace(edit @pointer, target)
  point = target else return
  match @drag {
    :corner(from, _) => @drag = :corner(from, pointing.snapped(store.town, point, except: from))
    :curbs(painted) => {
      passed = pointing.curbs_along(store.town, Line { from: last else point, to: point })
      @drag = :curbs(painted + passed.filter(curb => not painted.has(curb)))
    }
    :nothing => {}
  }
}

pub fn tap(point: Point) {
  match @tool {
    :select => {
      abandon_drag()
      selecting.select_at(point)
    }
    :draw => draw_to(aim(point))
    :paint => drop()
  }
}

pub fn drop() {
  match replace(edit @drag, :nothing) {
    :corner(from, to) => move_corner(from, to)
    :curbs(painted) => store.change_town(town => {
      for curb in painted {
        town.post(curb, if @is_erasing { none } else { copy @brush })
      }
    })
    :nothing => {}
  }
}

// Where a click would put the next corner.
pub fn aim(point: Point) -> Point {
  pointing.snapped(
    store.town,
    if @anchor is some(from) { pointing.squared(from, point) } else { point },
  )
}

fn draw_to(corner: Point) {
  if @anchor == corner { return cancel() }
  line = Line { from: replace(edit @anchor, corner) else return, to: corner }
  name: Text = if @street_name.is_blank() {
    name_for_new_street(store.town, line)
  } else {
    @street_name.trim()
  }

  var is_drawn = false
  store.change_town(town => is_drawn = drawing.draw_street(edit town, line, name))
  if not is_drawn {
    @anchor = line.from
    refuse("The street can't go there, since one block would lie on top of another.")
  }
}

fn move_corner(from: Point, to: Point) {
  var has_moved = false
  store.change_town(town => has_moved = drawing.move_corner(edit town, from, to))
  if not has_moved {
    refuse("The corner can't go there, since a block would be lost or pass a corner by.")
  }
}

fn refuse(reason: Str) {
  toasts.show("{reason} A street has to go through each corner within {road_feet} ft of it.")
}

// Undo or another tab can take away what's being dragged, or the corner that's being drawn from.
task follow_town {
  restart on store.town

  abandon_drag()
  if @anchor is some(corner) { @anchor = pointing.corner_near(store.town, corner) }
}

// What a press on the lawn does: it drags the fence, picks an apple, takes a side, or does nothing.
import ../game
import ../rules/fence { Fence, Side }
import ../rules/lawn { Apple }
import ../rules/layout { Grip, Spot, gate_radius, picture_size }
import ../rules/season { Turn }

// A click comes after its press has ended, and these are what it needs to know of that press.
data Press {
  // Where it came down, if it was a finger's.
  touched_at: Spot? = none,
  // Whether it was a drag that the board changed under, so that it was meant for another board.
  was_overtaken: Bool = false,
}

var last_press = Press {}

pub fn click_apple(apple: Apple, click: PointerEvent) {
  if not @last_press.was_overtaken { game.pick(:apple(apple), click) }
}

// This is a shortcut for the side's card. It can't be undone, so the rest of the lawn has none.
pub fn click_gate(side: Side, click: PointerEvent) {
  if game.season.phase is :choosing(_) and is_meant_for_gate(side, click) { game.choose(side) }
}

fn is_meant_for_gate(side: Side, click: PointerEvent) -> Bool {
  if @last_press.was_overtaken { return false }

  // A move redraws and scrolls the page, so a gate may come under the rest of a double click.
  if click.click_count > 1 { return false }

  // A phone moves a tap's click onto anything nearby that can be pressed, so go by the finger.
  touched = @last_press.touched_at else return true
  touched.distance_to(layout.gate(game.fence, side)) <= gate_radius
}

// `before` is put back if the browser takes the gesture away.
data Drag { pointer: Int, grip: Grip, before: Fence, began_in: (Turn, Int) }

fn Drag.goes_on_with(self, event: PointerEvent) -> Bool {
  @pointer == event.id and @began_in == game.drag_key
}

// Follows each press from when it comes down on the lawn, and drags the fence with it while the
// player is fencing.
pub helper tracker() {
  var drag: Drag? = none

  pub fn press(event: PointerEvent) {
    @last_press = Press { touched_at: if event.touch { spot_under(event) } else { none } }
    if game.season.phase is not :fencing or event.button != 0 or @drag is not none { return }
    before = game.planned_fence
    grip = layout.grip_at(spot_under(event), before)
    @drag = Drag { pointer: event.id, grip, before, began_in: game.drag_key }
  }

  pub fn follow(event: PointerEvent) {
    if @drag is some(drag) and drag.goes_on_with(event) {
      game.plan_fence(layout.dragged(game.planned_fence, drag.grip, spot_under(event)))
    }
  }

  pub fn release(event: PointerEvent) {
    if @drag is some(drag) and drag.pointer == event.id {
      @last_press.was_overtaken = not drag.goes_on_with(event)
      @drag = none
    }
  }

  pub fn cancel(event: PointerEvent) {
    if @drag is some(drag) and drag.goes_on_with(event) { game.plan_fence(drag.before) }
    release(event)
  }
}

fn spot_under(event: PointerEvent) -> Spot {
  Spot {
    x: (event.x / event.width - 0.5) * picture_size,
    y: (event.y / event.height - 0.5) * picture_size,
  }
}

// A map to pan and zoom, which tells its owner where in the town the pointer is.
import browser
import extra/gestures
import extra/zoomable/buttons
import ../town/geometry { Point }
import ./frame { Frame, Screen }

// It shows `home` until it's touched. A drag pans it, unless the owner `takes_drags`, and each
// press ends in just one of `on.tap`, `on.drop` and `on.abandon`.
pub view Canvas(
  home: Frame,
  children: view(),
  overlay: view(),
  takes_drags: Bool = false,
  on.press: Point,
  on.point: Point?,
  on.tap: Point,
  on.drop,
  on.abandon,
) {
  var chosen: Frame? = none
  var pointers = gestures.Pointers.new()
  live shown = @chosen else home

  fn press(event: PointerEvent) {
    if event.button != 0 { return }

    // A field saves what's typed when it loses the focus. A mouse takes that now, but a finger
    // would only after its tap, which may have removed the field. Focusing the map could scroll it.
    if event.touch or event.pen { document.active_element?.as<HTMLElement>()?.blur() }

    // From here on the map holds still, even as the town grows.
    @chosen = @shown
    @pointers.press(event)
    if @pointers.count() == 1 { on.press(point_of(event, @shown)) } else { on.abandon() }
  }

  fn move(event: PointerEvent) {
    if @pointers.move(event) is some(motion) and (not takes_drags or motion.pointer_count > 1) {
      @chosen = @shown.following(motion, screen_of(event))
    }

    on.point(point_of(event, @shown))
  }

  fn lift(event: PointerEvent) {
    if @pointers.lift(event) { on.tap(point_of(event, @shown)) } else { on.drop() }
  }

  fn follow_key(event: KeyEvent) {
    screen = Screen { width: @shown.width, height: @shown.height }
    @chosen = @shown.following(gestures.key(event, screen.width, screen.height) else return, screen)
    event.prevent_default()
  }

  <div class="canvas" tabindex="0" role="group" aria-label="Map" on.keydown={follow_key(event)}>
    <svg
      id="map"
      class="map"
      viewBox="{@shown.left()} {@shown.top()} {@shown.width} {@shown.height}"
      on.pointerdown={press(event)}
      on.pointermove={move(event)}
      on.pointerup={lift(event)}
      on.pointercancel={
        @pointers.cancel(event)
        on.abandon()
      }
      on.pointerleave={on.point(none)}
      on.wheel.prevent={
        @chosen = @shown.following(gestures.wheel(event, always_zooms: true), screen_of(event))
      }
    >
      children()
    </svg>
    overlay()
    <buttons.Buttons
      can_zoom_in={@shown.can_zoom_in()}
      can_zoom_out={true}
      on.zoom={@chosen = if value == 0.0 { none } else { @shown.zoomed(value) }}
    />
  </div>
}

fn screen_of(event: PointerEvent) -> Screen { Screen { width: event.width, height: event.height } }

fn point_of(event: PointerEvent, shown: Frame) -> Point {
  shown.point_under(event.x, event.y, screen_of(event))
}

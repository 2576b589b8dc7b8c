// The canvases that show the park.
import browser
import ./aim
import ./game
import ./paint/attention { Attention, Spotlight }
import ./paint/brush { Brush, camera_of, fit_to_screen }
import ./paint/camera { Camera }
import ./paint/guides { paint_example, paint_throw }
import ./paint/names { Name, paint_names }
import ./paint/scene { paint_scene }
import ./paint/scenery { paint_scenery }
import ./rules/advice { advice_for }
import ./rules/dogs { Dog }
import ./rules/forecasts { next_pick }
import ./rules/grounds { Bush, Gate, Point, on_lawn, point }
import ./toolbar
import ./words

pub view Stage() {
  <canvas id="scenery" aria-hidden="true" on.mount={await keep_scenery(element)}></canvas>
  if game.session.occasion is :outing(outing, _) {
    <div class="daylight daylight-{outing.name}"></div>
  }
  <canvas
    id="park"
    role="img"
    aria-label="The park"
    class.aiming={aim.leader is not none or aim.pointed is not none}
    on.mount={await keep_scene(element)}
    on.pointerdown={if event.button == 0 { aim.press_at(event, spot_of(event)) }}
    on.pointermove={aim.move_to(event.id, spot_of(event))}
    on.pointerup={aim.release_at(event, spot_of(event))}
    on.pointerleave={aim.move_to(event.id, none)}
    on.pointercancel={aim.cancel()}
    on.contextmenu.prevent={if not event.touch { aim.cancel() }}
  ></canvas>
}

pub fn park_camera() -> Camera { camera_of(document.element("canvas#park")) }

// The canvas has whole pixels and its box may not, so only the canvas says which way up the park
// is.
fn spot_of(event: PointerEvent) -> Point {
  camera = park_camera()
  camera.to_park(
    point(event.x / event.width * camera.width, event.y / event.height * camera.height)
  )
}

fn keep_scenery(canvas: HTMLCanvasElement) {
  var painted: List<Bush>? = none
  loop {
    is_stale = fit_to_screen(canvas) or painted != game.session.park.bushes
    if is_stale and Brush.on(canvas) is some(brush) {
      paint_scenery(brush, game.session.park.bushes)
      painted = game.session.park.bushes
    }

    _ = await Window.next_frame()
  }
}

fn keep_scene(canvas: HTMLCanvasElement) {
  var names = List<Name>()
  loop {
    _ = fit_to_screen(canvas)
    if Brush.on(canvas) is some(brush) {
      attention = current_attention()
      paint_scene(brush, game.session, attention)
      paint_aim(brush)
      names = paint_names(brush, game.session.park, attention, names)
    }

    _ = await Window.next_frame()
  }
}

fn current_attention() -> Attention {
  Attention {
    spotlight: aim.spotlit.map(dog => Spotlight {
      dog,
      followers: aim.followers,
      next_pick: next_pick(game.session, dog),
    }),
    pointed: aim.pointed,
    // The demo has no line under it.
    named: if game.is_demo { [] } else { words.dogs_named_in(toolbar.sentence) },
    example: example().map(throw => throw.0),
  }
}

// The throw that a newcomer is being shown.
fn example() -> (Dog, Gate)? {
  if not game.needs_showing or aim.leader is not none { return none }
  if advice_for(game.session) is :throw_ball(_, gate, leader) { (leader, gate) } else { none }
}

fn paint_aim(brush: Brush) {
  park = game.session.park
  if aim.leader is some(dog) and aim.landing() is some(spot) {
    paint_throw(brush, aim.tool, park.body(dog).spot, spot)
  } else if example() is some((leader, gate)) {
    paint_example(brush, park.body(leader).spot, on_lawn(gate.spot()), park.seconds)
  }
}

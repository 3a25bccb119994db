// The canvas, and which picture goes on it.
import browser
import ./art/brush { Pen }
import ./art/camera { Camera }
import ./art/scene { Scene }
import ./drafting
import ./game
import ./review

live wind_seconds = if game.prefers_stillness { 0.0 } else { game.seconds }

live current_scene: Scene = match game.phase {
  :welcome => :field_guide(@wind_seconds)
  :studying => :lookout(game.country, game.storm_advance, @wind_seconds)
  :mapping => :map(drafting.work.desk, drafting.aim, max(1.0 - game.seconds / 0.7, 0.0))
  :reviewing(report) => match review.step {
    :warp => :warp(report.mended, review.cells, review.playhead)
    :caravan => :journey(report.pins, review.legs, review.journey_time)
    else => :comparison(report, review.progress)
  }
}

pub view Stage() {
  live is_mapping = game.phase is :mapping

  <canvas
    id="stage"
    class.drawable={@is_mapping}
    role={if @is_mapping { "application" } else { "img" }}
    aria-label={describe(@current_scene)}
    tabindex={if @is_mapping { 0 } else { -1 }}
    autofocus={@is_mapping}
    on.mount={await keep_painted(element)}
    on.pointerdown={drafting.press_map(event)}
    on.pointermove={drafting.move(event)}
    on.pointerup={drafting.release(event)}
    on.pointercancel={drafting.cancel_drag()}
    on.pointerleave={drafting.hide_cursor()}
    on.keydown={drafting.press_key(event)}
  ></canvas>
}

fn describe(shown: Scene) -> Str {
  match shown {
    :field_guide(..) => "The nine landmarks, with a sandstorm on the horizon"
    :lookout(..) => "The plain, from the lookout"
    :map(..) => "Your map"
    :comparison(..) => "Your map, laid over the truth"
    :warp(..) => "A grid, bent as your memory bent the country"
    :journey(..) => "A caravan, following your directions by night"
  }
}

fn keep_painted(canvas: HTMLCanvasElement) {
  pen = canvas.get_context("2d") else return
  var painted: (Scene, Camera)? = none
  loop {
    camera = Camera { width: F64(canvas.client_width), height: F64(canvas.client_height) }
    if camera.radius() > 0.0 and painted != (@current_scene, camera) {
      prepare(canvas, pen, camera)
      scene.paint(pen, camera, @current_scene)
      painted = (@current_scene, camera)
    }

    _ = await Window.next_frame()
  }
}

// Gives the canvas as many pixels as it covers on the screen, so that its lines are sharp.
fn prepare(canvas: HTMLCanvasElement, pen: Pen, camera: Camera) {
  density = min(window.device_pixel_ratio, 2.0)
  width = (camera.width * density).to_int_clamped(1, 8192)
  height = (camera.height * density).to_int_clamped(1, 8192)
  if canvas.width != width or canvas.height != height {
    canvas.width = width
    canvas.height = height
  }

  pen.set_transform(F64(width) / camera.width, 0, 0, F64(height) / camera.height, 0, 0)
  pen.line_cap = :round
  pen.line_join = :round
}

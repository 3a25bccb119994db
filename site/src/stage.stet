// The canvas, and which picture goes on it.
import browser
import math { tau }
import ./art/brush { Pen }
import ./art/camera { Camera }
import ./art/desert
import ./rules/landmark { Landmark }
import ./rules/point { Point }

pub view Stage() {
  <canvas
    id="stage"
    role="img"
    aria-label="The plain"
    on.mount={await keep_painted(element)}
  ></canvas>
}

fn keep_painted(canvas: HTMLCanvasElement) {
  pen = canvas.get_context("2d") else return
  loop {
    camera = Camera { width: F64(canvas.client_width), height: F64(canvas.client_height) }
    if camera.radius() > 0.0 {
      prepare(canvas, pen, camera)
      paint(pen, camera)
    }

    _ = await Window.next_frame()
  }
}

// Gives the canvas as many pixels as it covers on the screen, so that its lines are sharp.
fn prepare(canvas: HTMLCanvasElement, pen: Pen, camera: Camera) {
  density = min(window.device_pixel_ratio, 2.0)
  width = (camera.width * density).to_int_clamped(1, 8192)
  height = (camera.height * density).to_int_clamped(1, 8192)
  if canvas.width != width or canvas.height != height {
    canvas.width = width
    canvas.height = height
  }

  pen.set_transform(F64(width) / camera.width, 0, 0, F64(height) / camera.height, 0, 0)
  pen.line_cap = :round
  pen.line_join = :round
}

fn paint(pen: Pen, above: Camera) {
  camera = Camera { ..above, is_slanted: true }
  desert.draw_day_sky(pen, camera)
  desert.draw_land(pen, camera)
  desert.draw_landmarks(
    pen,
    camera,
    Landmark.all.map(
      landmark => (landmark, Point(0.0, 660.0).turned(tau * F64(Int(landmark)) / 9.0))
    ),
  )
  desert.draw_lookout(pen, camera)
}

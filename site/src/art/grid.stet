// A square grid on the true country, which is dragged along as each landmark goes to where the
// player drew it. At a `blend` of 0 it's the truth, and at 1 it's the memory.
import browser
import ../rules/point { Point }
import ../rules/sketch { Pin }
import ../rules/warp { Cell }
import ./brush { Pen }
import ./camera { Camera }
import ./chart { KeyEntry }
import ./overlay

const squeezed_color: Literal = "#5b4fc4"
const stretched_color: Literal = "#ee6a1c"

pub fn paint(pen: Pen, camera: Camera, pins: [Pin], cells: [Cell], blend: F64) {
  chart.draw_paper(pen, camera)
  for cell in cells { draw_cell(pen, camera, cell, blend) }
  brush.faded(pen, 0.7, () => for pin in pins { overlay.draw_truth(pen, camera, pin) })
  for pin in pins {
    chart.draw_token(
      pen,
      camera,
      pin.landmark,
      Point.at(pin.truth).toward(Point.at(pin.drawn), blend),
    )
  }

  chart.draw_key(pen, camera, [
    KeyEntry { meaning: "Squeezed", color: squeezed_color },
    KeyEntry { meaning: "Stretched", color: stretched_color },
  ])
}

fn draw_cell(pen: Pen, camera: Camera, cell: Cell, blend: F64) {
  corners = [0, 1, 2, 3, 0].map(i => camera.show(cell.truth[i].toward(cell.remembered[i], blend)))

  // By taking the logarithm, half the area is colored as strongly as twice the area.
  change = max(warp.stretch([cell]), 0.01).ln()
  brush.outline(pen, corners)
  pen.fill_style = if change < 0.0 { squeezed_color } else { stretched_color }
  brush.faded(pen, blend * min(0.5 * change.abs(), 0.75), () => pen.fill())
  brush.polyline(pen, corners, "#5a3a3060", 1.0)
}

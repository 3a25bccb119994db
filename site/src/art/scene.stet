// Everything that the canvas can show, as a plain value.
import math { tau }
import ../rules/caravan { Leg }
import ../rules/cause { Progress }
import ../rules/desk { Desk }
import ../rules/landmark { Landmark }
import ../rules/plain { Plain }
import ../rules/point { Point }
import ../rules/report { Report }
import ../rules/sketch { Pin }
import ../rules/spot { Spot }
import ../rules/warp { Cell }
import ./brush { Pen }
import ./camera { Camera }
import ./chart
import ./desert
import ./grid
import ./night
import ./overlay
import ./storm

pub type Scene =
  | field_guide(seconds: F64)
  | lookout(plain: Plain, advance: F64, seconds: F64)
  | map(desk: Desk, aim: (Landmark, Spot)?, haze: F64)
  | comparison(report: Report, progress: Progress)
  | warp(pins: List<Pin>, cells: List<Cell>, blend: F64)
  | journey(pins: List<Pin>, legs: List<Leg>, time: F64)

pub fn paint(pen: Pen, above: Camera, scene: Scene) {
  slanted = Camera { ..above, is_slanted: true }
  match scene {
    :field_guide(seconds) => paint_field_guide(pen, slanted, seconds)
    :lookout(plain, advance, seconds) => {
      sites = plain.sites.map((landmark, spot) => (landmark, Point.at(spot)))
      paint_day(pen, slanted, sites, advance, seconds)
    }
    :map(desk, aim, haze) => {
      paint_map(pen, above, desk, aim)
      storm.draw_haze(pen, above, haze)
    }
    :comparison(report, progress) =>
      overlay.paint(pen, above, report, Progress { causes: eased(progress.causes) })
    :warp(pins, cells, blend) => grid.paint(pen, above, pins, cells, eased(blend))
    :journey(pins, legs, time) => night.paint(pen, slanted, pins, legs, time)
  }
}

// Slows down at each whole number, so that one move settles before the next begins.
fn eased(progress: F64) -> F64 {
  part = progress - progress.floor()
  progress.floor() + part * part * (3.0 - 2.0 * part)
}

// All nine landmarks stand in a ring with their names, so that they're familiar before a round.
fn paint_field_guide(pen: Pen, camera: Camera, seconds: F64) {
  sites = Landmark.all.map(landmark => {
    (landmark, Point(0.0, 730.0).turned(tau * F64(1 - Int(landmark)) / 9.0))
  })

  paint_day(pen, camera, sites, 0.15, seconds)
  for (landmark, place) in sites {
    brush.caption(
      pen,
      landmark.label,
      camera.show(place) + Point(0.0, camera.text_size()),
      camera.text_size(),
    )
  }
}

fn paint_day(pen: Pen, camera: Camera, sites: [(Landmark, Point)], advance: F64, seconds: F64) {
  desert.draw_day_sky(pen, camera)
  storm.draw_gathering(pen, camera, advance, seconds)
  desert.draw_land(pen, camera)
  desert.draw_landmarks(pen, camera, sites)
  storm.draw_crossing(pen, camera, advance, seconds)
  desert.draw_lookout(pen, camera)
  storm.draw_gusts(pen, camera, advance, seconds)
  storm.draw_haze(pen, camera, (advance - 1.6) / 0.35)
}

fn paint_map(pen: Pen, camera: Camera, desk: Desk, aim: (Landmark, Spot)?) {
  chart.draw_paper(pen, camera)
  for landmark, spot in desk.preview(camera.bounds()).spots {
    is_active = desk.chosen == landmark or desk.is_holding(landmark)
    edge: Str = if is_active { "#e0891b" } else { chart.ink }
    chart.draw_token(pen, camera, landmark, Point.at(spot), edge: edge)
  }

  if aim is some((landmark, spot)) {
    brush.faded(pen, 0.45, () => chart.draw_token(pen, camera, landmark, Point.at(spot)))
  }
}

// The landmarks as SVG paths, which serve both the canvas and the buttons. Each stands on the
// origin, and is up to 100 units tall.
import browser
import ../rules/landmark { Landmark }
import ./brush { Pen }

// A shape with a line width is stroked, and one without is filled.
pub data Shape { color: Literal, path: Literal, line_width: F64? = none }

pub fn solid(color: Literal, path: Literal) -> Shape { Shape { color, path } }

pub fn line(color: Literal, line_width: F64, path: Literal) -> Shape {
  Shape { color, path, line_width }
}

// With a `tint`, the whole figure is in that one color, as for a shadow.
pub fn draw(pen: Pen, shapes: [Shape], tint: Literal? = none) {
  for shape in shapes {
    if shape.line_width is some(width) {
      pen.stroke_style = tint else shape.color
      pen.line_width = width
      pen.stroke(Path2D(shape.path))
    } else {
      pen.fill_style = tint else shape.color
      pen.fill(Path2D(shape.path))
    }
  }
}

pub fn of(landmark: Landmark) -> [Shape] {
  match landmark {
    :roofed_well => roofed_well
    :sweep_well => sweep_well
    :domed_well => domed_well
    :red_tower => red_tower
    :white_tower => white_tower
    :broken_tower => broken_tower
    :palm => palm
    :acacia => acacia
    :dead_tree => dead_tree
  }
}

const roofed_well: List<Shape> = [
  solid("#9b9088", "M-25-21h50v20q-25 10-50 0z"),
  solid("#776c69", "M8-21h17v20q-8 3-17 4.5z"),
  solid("#d3c8b8", "M-25-21a25 7 0 1 1 50 0a25 7 0 1 1-50 0"),
  solid("#256d8c", "M-18-21a18 4 0 1 1 36 0a18 4 0 1 1-36 0"),
  line("#5b3a26", 4.0, "M-21-21v-34M21-21v-34M-21-45h42"),
  line("#5b3a26", 1.5, "M0-45v9"),
  solid("#5b3a26", "M-5-37h10l-1.5 9h-7z"),
  solid("#2c9483", "M-35-51l13-22h44l13 22z"),
  solid("#1d6c63", "M11-51l11-22l13 22z"),
]

const sweep_well: List<Shape> = [
  solid("#a9764e", "M-45-14h38v13q-19 8-38 0z"),
  solid("#dcb88a", "M-45-14a19 6 0 1 1 38 0a19 6 0 1 1-38 0"),
  solid("#256d8c", "M-39-14a13 3.5 0 1 1 26 0a13 3.5 0 1 1-26 0"),
  line("#5b3a26", 5.0, "M5 1l8-48l9 48"),
  line("#7a4c2c", 4.0, "M-26-86l64 63"),
  line("#3d2a20", 1.5, "M-26-86v45"),
  solid("#c23b2e", "M-34-42h16l-2.5 14h-11z"),
  solid("#6e625f", "M29-23a9 9 0 1 1 18 0a9 9 0 1 1-18 0"),
]

const domed_well: List<Shape> = [
  solid("#fbf1dc", "M-28-30h56v32h-56z"),
  solid("#cdb7a0", "M14-30h14v32h-14z"),
  solid("#3274c4", "M-26-32q-2-26 26-37q28 11 26 37z"),
  solid("#22539a", "M13-32q2-24-13-37q28 11 26 37z"),
  line("#8a5a2b", 3.0, "M-29-31h58M0-69v-8"),
  solid("#3d2a30", "M-16 2v-14q0-9 9-13q9 4 9 13v14z"),
  solid("#4db3d4", "M-16 2v-6h18v6z"),
]

const red_tower: List<Shape> = [
  solid("#c4432b", "M-23 2l5-70l-4-4v-16h9v7h8v-7h10v7h8v-7h9v16l-4 4l5 70z"),
  solid("#922c22", "M9 2l-1-83h5v-7h9v16l-4 4l5 70z"),
  line("#f6cf9a", 1.8, "M-16-62l4-5l4 5l4-5l4 5l4-5"),
  solid("#3f1a1c", "M-12 2v-14a6 7 0 0 1 12 0v14zM-8-38v-13h5v13z"),
]

const white_tower: List<Shape> = [
  solid("#fffdf6", "M-15 1l5-63h3v-20h14v20h3l5 63q-15 5-30 0z"),
  solid("#bfb2b4", "M5 3l-3-85h5v20h3l5 63z"),
  line("#7d6660", 1.2, "M-15 1l5-63h3v-20h14v20h3l5 63q-15 5-30 0"),
  solid("#6d5048", "M-16-67h32l-4 7h-24z"),
  solid("#d4930f", "M-10-81q-1-11 10-19q11 8 10 19z"),
  solid("#4a3640", "M-7 3v-11a4 5 0 0 1 8 0v11zM-4-34v-10h3v10zM-4-70v-8h4v8z"),
]

const broken_tower: List<Shape> = [
  solid("#857c90", "M-25 1l3-75l8-4l4 13l8 2l2 14l9 3l3 11l6 2l1 34q-22 6-44 0z"),
  solid("#5e566e", "M4 4v-52l5 2l3 11l6 2l1 34z"),
  solid("#2f2838", "M-14 3v-14a6 7 0 0 1 12 0v15zM-16-42v-11h5v11z"),
  line("#b2a9b8", 1.5, "M-20-31h8M-8-37h7M-20-62h5"),
  solid("#6f677d", "M22 3l1-11l11-1l2 12zM38 4l2-7l7 2v5zM-37 4l2-8h7l1 8z"),
]

const palm: List<Shape> = [
  solid("#7a4c2c", "M-6 2q-5-36 9-68l5 2q-10 32-3 66z"),
  solid(
    "#1f6b3f",
    "M5-67q-28-6-34 26q14-19 34-26q30-6 34 28q-13-20-34-28q-4-24 17-29q-6 15-17 29z",
  ),
  solid("#37994d", "M5-66q-26-22-46 2q24-7 46-2q25-25 44 0q-22-7-44 0q-4-28-30-23q18 8 30 23z"),
  solid("#d9791c", "M-1-62a5 5 0 1 1 12 0a5 5 0 1 1-12 0"),
]

const acacia: List<Shape> = [
  line("#553524", 6.0, "M0 0q2-14-1-24"),
  line("#553524", 3.5, "M-1-24q-9-14-25-24M-1-24q13-10 27-26M-1-24q4-16 0-34"),
  solid("#5b6d24", "M-50-47q4-13 26-12h48q22 0 26 11q-22 5-46-2q-28 8-54 3z"),
  solid("#869631", "M-40-57q6-12 24-11q14-8 30-1q20-1 26 11q-40 6-80 1z"),
]

const dead_tree: List<Shape> = [
  solid("#3a2b2b", "M-12 2q9-12 5-42l9-2q1 30 10 44z"),
  line("#3a2b2b", 5.0, "M-3-38l-13-16l-2-16M-2-40l9-20l-2-14M2-26l20-14l5-14"),
  line(
    "#3a2b2b",
    2.5,
    "M-16-54l-15-4l-6-11M-18-70l-7-10M5-74l6-13M7-60l12-10M22-40l15-2l5-7M27-54l6-9M5-74l-8-7",
  ),
]

pub const tent: List<Shape> = [
  line("#3d2a20", 2.5, "M0-30v-22"),
  solid("#c23b2e", "M1-53l20 6l-20 6z"),
  solid("#4a3440", "M-42 0l12-20q18-2 30-14q12 12 30 14l12 20z"),
  solid("#f3c067", "M-9 0l9-22l9 22z"),
]

pub const middle_mark: List<Shape> = [
  solid("#a8683f66", "M0-28l5 23l23 5l-23 5l-5 23l-5-23l-23-5l23-5z"),
]

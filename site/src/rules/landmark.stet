// There are three wells, three towers and three trees, so that each has two others that it could be
// taken for.
pub table Landmark | label: Str {
  roofed_well      | "Roofed well"
  sweep_well       | "Sweep well"
  domed_well       | "Domed well"
  red_tower        | "Red tower"
  white_tower      | "White tower"
  broken_tower     | "Broken tower"
  palm             | "Palm"
  acacia           | "Acacia"
  dead_tree        | "Dead tree"
}

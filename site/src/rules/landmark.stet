pub type Kind = well | tower | tree

// There are three wells, three towers and three trees, so that each has two others that it could be
// taken for.
pub table Landmark | label: Str     | kind: Kind {
  roofed_well      | "Roofed well"  | Kind.well
  sweep_well       | "Sweep well"   | Kind.well
  domed_well       | "Domed well"   | Kind.well
  red_tower        | "Red tower"    | Kind.tower
  white_tower      | "White tower"  | Kind.tower
  broken_tower     | "Broken tower" | Kind.tower
  palm             | "Palm"         | Kind.tree
  acacia           | "Acacia"       | Kind.tree
  dead_tree        | "Dead tree"    | Kind.tree
}

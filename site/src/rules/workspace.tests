import ./maps { desktop }
import ./plain { Plain }
import ./point { Point }
import ./spot { Spot }

fn tap(edit desk: Desk) {
  desk.press(Plain(42, :scout), 1, Point(100, 0), 50.0)
  desk.release(1, desktop)
}

test "a pinch drops what is held, and the desk is locked until it ends" {
  var work = Workspace()
  work.land_finger(true)
  work.change((edit desk) => desk.press(Plain(42, :scout), 1, Point(500, 0), 50.0))
  expect work.desk.is_holding(:roofed_well)
  work.land_finger(false)
  work.change(tap)
  expect work.desk == Desk() and not work.is_at_rest()
  work.lift_fingers()
  expect work.is_at_rest()
  work.change(tap)
  expect work.desk.sketch.spots.values() == [Spot { x: 100 }]
}

test "a pinch takes back what its first finger chose, even if nobody is told of its end" (
  is_told: Bool,
) {
  var work = Workspace()
  work.choose(:palm)
  work.land_finger(true)
  work.choose(:red_tower)
  work.land_finger(false)
  if is_told { work.lift_fingers() } else { work.land_finger(true) }
  expect work.desk.chosen == :palm and work.is_at_rest()
}

test "what one finger chooses stays chosen" {
  var work = Workspace()
  work.land_finger(true)
  work.choose(:red_tower)
  work.lift_fingers()
  expect work.desk.chosen == :red_tower
}

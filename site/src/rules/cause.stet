// The causes of a map's error, in the order in which a report deals with them.
pub type Cause = shift | turn | size | swaps | strays | mistakes

// How many of the causes have been dealt with. It's not a whole number while the picture is on its
// way from one to the next.
pub data Progress { causes: F64 = 0.0 }

pub fn Progress.before(cause: Cause) -> Progress { Progress { causes: F64(Int(cause)) } }
pub fn Progress.after(cause: Cause) -> Progress { Progress { causes: F64(Int(cause) + 1) } }

// How far it has got with this cause, from 0 to 1.
pub fn Progress.through(self, cause: Cause) -> F64 {
  (@causes - Progress.before(cause).causes).clamp(0.0, 1.0)
}

test "the causes are dealt with one at a time, in order" (cause: Cause, other: Cause) {
  expect Progress {}.through(cause) == 0.0 and Progress.before(cause).through(cause) == 0.0
  expect Progress.after(cause).through(other) == if Int(other) <= Int(cause) { 1.0 } else { 0.0 }
}

expect Progress { causes: 1.25 }.through(:turn) == 0.25

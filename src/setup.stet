// What stays the same while all the pairs of one part's edges are searched.
import ./grasp { Grasp, Gripper }
import ./outline { Outline }
import ./seats { Seats }

// `seats` is what `Seats.of` gives for this gripper and part. It's borrowed, so that a part's jobs
// can share it.
pub data Setup { gripper: Gripper, shape: read Outline, seats: read Seats? }
  where (seats is none) == gripper.is_bare()

// True if `grasp.accept` gives this very grasp, with a jaw on each of the edges with these indexes.
pub spec fn Setup.accepts_on(self, found: Grasp, i: Int, j: Int) -> Bool {
  first = @shape.edges.get(i) else return false
  second = @shape.edges.get(j) else return false
  grasp.is_accepted_on(found, @gripper, @shape, first, second)
}

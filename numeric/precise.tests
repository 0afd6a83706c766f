import sim
import tasks
import ../exact/tally { Mark }

test "directions that cancel out would cause a panic, and not an endless search" {
  sim.allow_panics(1)
  marks = [1, 9, 17].map(point => Mark { point, weight: 1 })
  triangle = Tally.of(24, marks) else panic("the weights are small")
  expect tasks.isolated(() => mean_vector(triangle)) fails tasks.StopReport { reason: :panic, .. }
}

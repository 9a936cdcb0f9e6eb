import random
import ./grasp { Gripper }
import ./outline
import ./search

// Returns a grip for each pair of an octagon's edges that has one. Many are equally good.
fn octagon_grips() -> List<Grasp> {
  shape = outline.parse("1 0\n3 0\n4 1\n4 3\n3 4\n1 4\n0 3\n0 1")
  gripper = Gripper { min_width: 1.0, max_width: 9.0, friction: 1.0 }
  var found_so_far = List<Grasp>()
  for index, first in shape.edges {
    for second in shape.edges[index + 1..] {
      if search.best_on_edges(gripper, shape, first, second) is some(found) {
        found_so_far.push(found)
      }
    }
  }

  found_so_far
}

const grips = octagon_grips()

test "in any order, the entry only improves, and ends as the first of the equal best" (seed: Int) {
  expect grips.count(found => found.score.value() == 1.0) == 4
  var shuffled = copy grips, rng = random.new(seed), table = BestTable.new(3)
  rng.shuffle(edit shuffled)
  for found in shuffled {
    before = table.entries[1]?.score.millionths else 0
    table.record(1, found)
    expect table.entries[1]?.score.millionths == max(before, found.score.millionths)
  }

  expect table.entries.map(entry => entry?.edges()) == [none, (1, 5), none]
}

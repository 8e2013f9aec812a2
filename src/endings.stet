// Counts the sessions that end at each step, by whether they had reached the goal.
import ./flows { times_followed }
import ./places { Place, ending }
import ./trails { ends_once }

pub data Endings { finished: Int = 0, left: Int = 0 }

pub fn Endings.total(self) -> Int { @finished + @left }

// A trail's last place is the ending itself.
pub spec fn ends_at(trail: [Place], step: Int) -> Bool { trail.get(trail.size - 2) == step }

pub spec fn reaches(trail: [Place], goal: Place?) -> Bool { goal is some(step) and trail.has(step) }

// Returns the endings at each place. With no goal, every session has left.
pub fn count(trails: [List<Place>], place_count: Size, goal: Place?) -> List<Endings> {
  claim result.size == place_count
  claim every place, here in result {
    here.finished == trails.count(trail => ends_at(trail, place) and reaches(trail, goal))
      and here.left == trails.count(trail => ends_at(trail, place) and not reaches(trail, goal))
  }

  claim result.sum(here => here.finished + here.left) == trails.size

  var endings = List.filled(place_count, Endings {})
  for trail in trails {
    edit here = endings[trail[trail.size - 2]]
    if goal is some(step) and trail.has(step) { here.finished += 1 } else { here.left += 1 }
  }

  endings
}

// The sessions that end at a step are its moves to the ending.
pub proof fn are_moves_to_the_ending(trails: [List<Place>], step: Place, goal: Place?) {
  require every trail in trails { ends_once(trail) }
  claim trails.count(trail => ends_at(trail, step) and reaches(trail, goal))
      + trails.count(trail => ends_at(trail, step) and not reaches(trail, goal))
    == trails.sum(trail => times_followed(trail, step, ending))

  if trails.last() is some(trail) {
    are_moves_to_the_ending(trails[..trails.size - 1], step, goal)

    // Only a trail's last move goes to the ending.
    prove times_followed(trail, step, ending) == Int(ends_at(trail, step))
  }
}

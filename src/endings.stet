// Counts the sessions that end at each step, by whether they had reached the goal.
import ./sessions { Place }

pub data Endings { finished: Int = 0, left: Int = 0 }

pub fn Endings.total(self) -> Int { @finished + @left }

// A trail's last place is the ending itself.
pub spec fn ends_at(trail: [Place], step: Int) -> Bool { trail.get(trail.size - 2) == step }

pub spec fn reaches(trail: [Place], goal: Place?) -> Bool { goal is some(step) and trail.has(step) }

// Returns the endings at each place. With no goal, every session has left.
pub fn count(trails: [List<Place>], place_count: Size, goal: Place?) -> List<Endings> {
  claim result.size == place_count
  claim every place, here in result {
    here.finished == trails.count(trail => ends_at(trail, place) and reaches(trail, goal))
      and here.left == trails.count(trail => ends_at(trail, place) and not reaches(trail, goal))
  }

  var endings = List.filled(place_count, Endings {})
  for trail in trails {
    edit here = endings[trail[trail.size - 2]]
    if goal is some(step) and trail.has(step) { here.finished += 1 } else { here.left += 1 }
  }

  endings
}

// Chooses which steps and arrows to show.
import ./flows { Traffic }
import ./routes { Routes }
import ./sessions { Place, ending, first_step, start }

pub type Percent = Int where 0 <= it <= 100

// A place on the map. `shown` has the count of each arrow that's drawn from it, and `hidden` is the
// total of its other departures.
pub data Stop { is_visible: Bool, visits: Int, shown: Map<Place, Int>, hidden: Int }

// `cutoff` is the lowest count at which an arrow is shown without being protected, if there is one.
pub data Thinned { stops: List<Stop>, routes: Routes, cutoff: Int? }

// Shows the `step_count` busiest steps, and any others that their routes go through.
pub fn thin(traffic: [Traffic], detail: Percent, step_count: Size) -> Thinned {
  found = routes.find(traffic)
  is_visible = with_their_routes(busiest_steps(traffic, step_count), found)
  cutoff = find_cutoff(optional_counts(traffic, is_visible, found), detail)

  var stops = List<Stop>()
  for from, here in traffic { stops.push(thin_stop(from, here, is_visible, found, cutoff)) }
  Thinned { stops, routes: found, cutoff }
}

fn busiest_steps(traffic: [Traffic], step_count: Size) -> List<Place> {
  steps = List.filled_by(traffic.size - first_step, at => Place(first_step + at))
  steps.sorted_by(step => -traffic[step].visits).first_items(step_count)
}

// Flags the start, the ending, these steps, and every place that a flagged place's routes use.
fn with_their_routes(steps: [Place], found: Routes) -> List<Bool> {
  var is_visible = List.filled(found.way_in.size, false)
  var pending: List<Place> = [start, ending]
  pending.extend(steps)
  while pending.pop() is some(place) {
    if is_visible[place] { continue }
    is_visible[place] = true
    pending.push(found.way_in[place].via)
    pending.push(found.way_out[place].via)
  }

  is_visible
}

// Routes hold the map together. Repeats and endings are what a reader looks for, and they're drawn
// beside their step, where they cross nothing.
fn is_protected(from: Place, to: Place, found: Routes) -> Bool {
  from == to or to == ending or found.use_move(from, to)
}

// Returns the counts of the arrows that the level of detail decides on.
fn optional_counts(traffic: [Traffic], is_visible: [Bool], found: Routes) -> List<Int> {
  var counts = List<Int>()
  for from, here in traffic {
    for to, count in here.next {
      if is_visible[from] and is_visible[to] and not is_protected(from, to, found) {
        counts.push(count)
      }
    }
  }

  counts
}

// Returns the highest count for which the arrows with at least that count carry `detail` percent of
// the total. Cutting by count treats equal arrows alike.
fn find_cutoff(counts: [Int], detail: Percent) -> Int? {
  total = counts.sum()
  var carried = 0, cutoff: Int? = none
  for count in reverse counts.sorted() {
    if carried * 100 >= total * detail { break }
    carried += count
    cutoff = count
  }

  cutoff
}

fn thin_stop(from: Place, here: Traffic, is_visible: [Bool], found: Routes, cutoff: Int?) -> Stop {
  var shown = Map<Place, Int>(), hidden = 0
  for to, count in here.next {
    is_common = cutoff is some(least) and count >= least
    if is_visible[from] and is_visible[to] and (is_common or is_protected(from, to, found)) {
      shown[to] = count
    } else {
      hidden += count
    }
  }

  Stop { is_visible: is_visible[from], visits: here.visits, shown, hidden }
}

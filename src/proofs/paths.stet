// Shows that a map which keeps its visible places' routes strands none of them.
part of thinning

spec fn keeps_routes(stops: [Stop], found: Routes) -> Bool {
  routes.is_tree(found.way_in, start, stops.size)
    and routes.is_tree(found.way_out, ending, stops.size)
    and every place, stop in stops {
      if stop.is_visible {
        before = found.way_in[place].via
        after = found.way_out[place].via
        stops[before].is_visible
          and stops[after].is_visible
          and (place == start or stops[before].shown.has(place))
          and (place == ending or stop.shown.has(after))
      }
    }
}

proof fn routes_are_kept(
  stops: [Stop],
  traffic: [Traffic],
  is_visible: [Bool],
  found: Routes,
  cutoff: Cutoff,
) {
  require found.connect(traffic), stops.size == traffic.size, is_visible.size == traffic.size
  require every place, stop in stops { stop.is_visible == is_visible[place] }
  require every place in 0..stops.size {
    if is_visible[place] {
      is_visible[found.way_in[place].via] and is_visible[found.way_out[place].via]
    }
  }

  require every from, stop in stops {
    every to, count in traffic[from].next {
      if is_visible[from] and is_visible.get(to) == true {
        stop.shown.has(to) == deserves_an_arrow(from, to, count, found, cutoff)
      }
    }
  }

  claim keeps_routes(stops, found)
}

spec fn path_from_start(stops: [Stop], found: Routes, place: Place) -> [Int] {
  require keeps_routes(stops, found), place < stops.size, stops[place].is_visible
  decreases found.way_in[place].distance
  claim is_path(stops, result) and result[0] == start and result[result.size - 1] == place

  if place == start {
    [place]
  } else {
    path_from_start(stops, found, found.way_in[place].via) + [place]
  }
}

// Extends a path along the way out of its last place.
spec fn path_to_ending(stops: [Stop], found: Routes, path: [Int]) -> [Int] {
  require keeps_routes(stops, found), is_path(stops, path)
  decreases found.way_out[path[path.size - 1]].distance
  claim is_path(stops, result) and path.is_prefix_of(result) and result[result.size - 1] == ending

  last = path[path.size - 1]
  if last == ending {
    path
  } else {
    path_to_ending(stops, found, path + [found.way_out[last].via])
  }
}

proof fn is_on_a_whole_path(stops: [Stop], found: Routes, place: Place) {
  require keeps_routes(stops, found), place < stops.size, stops[place].is_visible
  claim any walk: Walk { walk.goes_through(stops, place) }

  first_part = path_from_start(stops, found, place)
  whole = path_to_ending(stops, found, first_part)
  prove whole[first_part.size - 1] == place
  prove Walk { path: whole }.goes_through(stops, place)
}

// Compares the maps that one log gives at different levels of detail.
part of thinning

// Asking for more detail never takes anything off the map.
pub proof fn more_detail_takes_nothing_away(
  traffic: [Traffic],
  less: Percent,
  more: Percent,
  step_count: Int,
  goal: Place?,
) {
  require less <= more, lists_only_real_moves(traffic)
  claim if thin(traffic, :share(less), step_count, goal) returns coarse {
    if thin(traffic, :share(more), step_count, goal) returns fine {
      is_part_of(coarse.stops, fine.stops)
    }
  }

  if outline(traffic, step_count, goal) returns chosen {
    if thin(traffic, :share(less), step_count, goal) returns coarse {
      if thin(traffic, :share(more), step_count, goal) returns fine {
        if optional_counts(traffic, chosen.is_visible, chosen.routes) returns optional {
          cutoff_never_rises(optional, less, more, coarse.cutoff.count, fine.cutoff.count)
        }

        prove every place in 0..traffic.size {
          coarse.stops[place].is_visible == fine.stops[place].is_visible
        }

        prove every from, stop in coarse.stops {
          every to, count in stop.shown { fine.stops[from].shown.get(to) == count }
        } by {
          prove traffic[from].next.get(to) == count
          prove fine.stops[from].shown.has(to)
        }
      }
    }
  }
}

// No level of detail changes a step or an arrow's count, and full detail has all that any map has.
pub proof fn full_detail_has_everything(
  traffic: [Traffic],
  detail: Detail,
  step_count: Int,
  goal: Place?,
) {
  require lists_only_real_moves(traffic)
  claim if thin(traffic, detail, step_count, goal) returns coarse {
    if thin(traffic, :share(100), step_count, goal) returns fine {
      is_part_of(coarse.stops, fine.stops)
    }
  }

  if outline(traffic, step_count, goal) returns chosen {
    if thin(traffic, detail, step_count, goal) returns coarse {
      if thin(traffic, :share(100), step_count, goal) returns fine {
        prove every place in 0..traffic.size {
          coarse.stops[place].is_visible == chosen.is_visible.get(place)
            and fine.stops[place].is_visible == chosen.is_visible.get(place)
        }

        prove every from, stop in coarse.stops {
          every to, count in stop.shown { fine.stops[from].shown.get(to) == count }
        } by {
          prove traffic[from].next.get(to) == count
          prove fine.stops[from].shown.has(to)
        }
      }
    }
  }
}

// Every map has the steps and arrows of the one with no detail, apart from loops below a count. A
// count adds the moves between visible steps that reach it, and nothing else.
pub proof fn no_detail_is_the_least(
  traffic: [Traffic],
  detail: Detail,
  step_count: Int,
  goal: Place?,
) {
  require lists_only_real_moves(traffic)
  claim if thin(traffic, :share(0), step_count, goal) returns bare {
    if thin(traffic, detail, step_count, goal) returns map {
      every from, stop in map.stops {
        stop.is_visible == bare.stops[from].is_visible and every to, count in traffic[from].next {
          is_bare = bare.stops[from].shown.has(to)
          if stop.is_visible and map.stops.get(to)?.is_visible == true {
            match detail {
              :share(_) => stop.shown.has(to) or not is_bare
              :at_least(least) =>
                stop.shown.has(to) == (count >= least or to == ending or (is_bare and to != from))
            }
          }
        }
      }
    }
  }

  if outline(traffic, step_count, goal) returns chosen {
    if thin(traffic, :share(0), step_count, goal) returns bare {
      // At no detail there's no cutoff, so just the protected arrows are drawn.
      prove identical(bare.routes, chosen.routes) and bare.cutoff.count is none
    }
  }
}

// Both maps have the same steps, and every arrow of `coarse` is in `fine`, with the same count.
pub spec fn is_part_of(coarse: [Stop], fine: [Stop]) -> Bool {
  coarse.size == fine.size and every place, stop in coarse {
    stop.is_visible == fine[place].is_visible
      and every to, count in stop.shown { fine[place].shown.get(to) == count }
  }
}

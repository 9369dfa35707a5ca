// Joins the stretches that have an excess into episodes, and keeps only the worst of those.
import ./samples { Energy }
import ./trace { Ticks }

const max_listed = 5

// `path` is the call path that was running at its start, and `energy` is its excess.
pub data Episode { path: Size, energy: Energy, from_tick: Ticks, to_tick: Ticks, first_sample: Int }

pub type Episodes {
  pub readonly energy: Energy = 0,
  pub readonly count: Int = 0,             // of those that have ended
  pub readonly worst: List<Episode> = [],  // of those too, biggest first
  open: Episode? = none,
}
  claim @worst.size == min(@count, max_listed)

pub fn Episodes.new() -> Episodes { Episodes {} }

// Adds the next stretch that has an excess, given as an episode by itself.
pub fn Episodes.add(edit self, stretch: Episode) {
  claim @energy == old @energy + stretch.energy

  @energy += stretch.energy
  if @open is some(open) and open.to_tick == stretch.from_tick {
    @open = Episode { ..open, energy: open.energy + stretch.energy, to_tick: stretch.to_tick }
  } else {
    @end()
    @open = stretch
  }
}

// Ends the open episode, if there is one.
pub fn Episodes.end(edit self) {
  claim @energy == old @energy

  ended = @open.take() else return
  @count += 1

  // A tie goes to the earlier one.
  @worst.insert(@worst.find_where(each => each.energy < ended.energy) else @worst.size, ended)
  @worst.truncate(max_listed)
}

// Joins the stretches that have an excess into episodes, and keeps only the worst of those.
import ./samples { Energy }
import ./trace { Ticks }

const max_listed = 5

// `path` is the call path that was running at its start, and `energy` is its excess.
pub data Episode { path: Size, energy: Energy, from_tick: Ticks, to_tick: Ticks, first_sample: Int }

pub type Episodes {
  pub readonly energy: Energy = 0,
  pub readonly count: Int = 0,             // of those that have ended
  pub readonly worst: List<Episode> = [],  // of those too, biggest first
  open: Episode? = none,
  ended: ProofOnly<List<Episode>> = proof_only([]),
}
  claim @count == @ended.size and @worst.size == min(@count, 5)
  claim @energy == @ended.sum(each => each.energy) + (@open?.energy else 0)
  claim every at in 1..@worst.size { @worst[at - 1].energy >= @worst[at].energy }

  // No episode that's left out is worse than one that's listed.
  claim every each in @ended {
    @worst.has(each) or (@worst.size == 5 and each.energy <= @worst[4].energy)
  }

pub fn Episodes.new() -> Episodes { Episodes {} }

// Adds the next stretch that has an excess, given as an episode by itself.
pub fn Episodes.add(edit self, stretch: Episode) {
  claim @energy == old @energy + stretch.energy

  if @open is some(open) and open.to_tick == stretch.from_tick {
    @open = Episode { ..open, energy: open.energy + stretch.energy, to_tick: stretch.to_tick }
  } else {
    @end()
    @open = stretch
  }

  @energy += stretch.energy
}

// Ends the open episode, if there is one.
pub fn Episodes.end(edit self) {
  claim @energy == old @energy

  ended = @open.take() else return
  @count += 1
  @ended = proof_only(@ended + [ended])

  // A tie goes to the earlier one.
  @worst.insert(@worst.find_where(each => each.energy < ended.energy) else @worst.size, ended)
  @worst.truncate(max_listed)
}

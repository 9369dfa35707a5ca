// README.md's rules for dividing energy, as the claims use them. None of this is ever run.
import ./ledger { Account, Purpose }
import ./processor { Owner }

// One device at some moment: its usual current, whether that's for being on or for a tail, and who
// pays for it.
pub spec data Draw { usual_ua: Int, purpose: Purpose, users: List<Owner> }

// Everything that draws current at some moment.
pub spec data Load { running: Owner, processor_ua: Int, draws: List<Draw> }

// Equal shares don't always come out whole, so each is rounded one way or the other.
pub type Rounding = down | up

// What an account owes of a device's energy: an equal share for each user that it stands for.
pub spec fn Draw.due(self, energy: Int, account: Account, rounding: Rounding) -> Int {
  if @users.is_empty() { return 0 }
  share = (energy + if rounding == :up { @users.size - 1 } else { 0 }) / @users.size
  share * @users.count(user => account.takes(user, @purpose))
}

pub spec fn Load.usual_ua(self) -> Int { @processor_ua + @draws.sum(draw => draw.usual_ua) }

// A device's part of some energy is in proportion to its usual current.
pub spec fn Load.part(self, energy: Int, draw: Draw) -> Int {
  if @usual_ua() > 0 { energy * draw.usual_ua / @usual_ua() } else { 0 }
}

// What's left of some energy after the devices' parts.
pub spec fn Load.rest(self, energy: Int) -> Int { energy - @draws.sum(draw => @part(energy, draw)) }

// What an account owes of energy that was used under this load. The devices' users pay for their
// parts, and the running code pays the rest.
pub spec fn Load.due(self, energy: Int, account: Account, rounding: Rounding) -> Int {
  @draws.sum(draw => draw.due(@part(energy, draw), account, rounding))
    + if account.takes(@running, :code) { @rest(energy) } else { 0 }
}

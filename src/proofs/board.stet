// Why each stretch that's charged agrees with the trace, and goes on doing so.
part of board

proof fn load_is_true(board: Board, until: Int, energy: Int, excess: Int) {
  require board.is_steady_until(until)
  claim Stretch { from: board.now, to: until, energy, excess, load: board.load() }.agrees_with(
    board.header, board.events,
  )
}

proof fn later_event_changes_nothing(
  stretch: Stretch,
  header: Header,
  events: [Event],
  later: Event,
) {
  require stretch.agrees_with(header, events), stretch.to <= later.time
  claim stretch.agrees_with(header, events + [later])
}

proof fn user_has_switched_on(events: [Event], index: Int, owner: Owner, payer: ledger.Payer) {
  require payer.includes(owner)
  decreases events.size
  claim if history.is_holding(events, index, owner)
      or history.released_at(events, index, owner) is not none {
    history.has_switched_on(events, payer)
  }

  if not events.is_empty() {
    user_has_switched_on(events[..events.size - 1], index, owner, payer)
  }
}

proof fn bystander_owes_nothing(board: Board, energy: Int, account: Account) {
  claim history.spares_bystander(board.load().due(energy, account, :up), board.events, account)

  if not history.has_switched_on(board.events, account.payer) {
    prove every index, draw in board.load().draws {
      every user in draw.users { not account.payer.includes(user) }
    } by {
      if account.payer.includes(user) {
        user_has_switched_on(board.events, index, user, account.payer)
      }
    }
  }
}

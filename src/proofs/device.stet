// Why billing a device's energy late gives each user what billing it at once would.
part of device

proof fn shares_grow_equally(account: Account, draw: Draw, had: Int, more: Int) {
  require had >= 0, more >= 0

  spec size = draw.users.size
  claim draw.due(more, account, :down)
    <= account.shares(draw.users, size, draw.purpose, had + more)
      - account.shares(draw.users, size, draw.purpose, had)
    <= draw.due(more, account, :up)

  if size > 0 { first_shares_grow(account, draw, size, had, more) }
}

proof fn first_shares_grow(account: Account, draw: Draw, count: Int, had: Int, more: Int) {
  require had >= 0, more >= 0, 0 <= count <= draw.users.size, draw.users.size > 0
  decreases count

  spec size = draw.users.size
  spec taken = draw.users[..count].count(user => account.takes(user, draw.purpose))
  claim more / size * taken
    <= account.shares(draw.users, count, draw.purpose, had + more)
      - account.shares(draw.users, count, draw.purpose, had)
    <= (more + size - 1) / size * taken

  if count > 0 { first_shares_grow(account, draw, count - 1, had, more) }
}

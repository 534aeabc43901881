// Why a meerkat who needs a burrow can always be given one.
part of troop

// The other five can't fill burrows that hold six.
proof fn some_burrow_has_room(troop: Troop) {
  require any meerkat in troop.meerkats { meerkat.refuge() is none }

  claim any burrow in 0..troop.ground.burrows.size { not troop.is_full(burrow) }

  if every burrow in 0..troop.ground.burrows.size { troop.is_full(burrow) } {
    full_burrows_hold(troop, troop.ground.burrows.size)
  }
}

// If the first `count` burrows are full, as many meerkats have places in them as they hold.
proof fn full_burrows_hold(troop: Troop, count: Int) {
  require 0 <= count <= troop.ground.burrows.size
  require every burrow in 0..count { troop.is_full(burrow) }

  claim troop.ground.burrows[..count].sum(burrow => burrow.capacity)
    <= troop.meerkats.count(meerkat => meerkat.refuge() is some(burrow) and burrow < count)

  if count > 0 { full_burrows_hold(troop, count - 1) }
}

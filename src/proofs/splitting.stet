// Why the search in splitting.stet finds the best way.
part of placement

// ## What the search's claims mean

spec fn cost_of(share: Share, need: Need, own: [Bed], area: Area) -> Int {
  share.room.offer(need, own, area)
    .cost(Need { accessible: share.accessible, standard: share.standard })
}

spec fn total_cost(shares: [Share], need: Need, own: [Bed], area: Area) -> Int {
  shares.sum(share => cost_of(share, need, own, area))
}

spec fn is_a_way(shares: [Share], rooms: [RoomVacancy], need: Need, area: Area) -> Bool {
  is_permutation(shares.map(share => share.room), rooms)
    and gives_everyone_a_bed(shares, need, area)
}

spec fn is_part(part: Need, whole: Need) -> Bool {
  part.accessible <= whole.accessible
    and part.standard <= whole.standard
    and whole.people() <= max_searched
}

// In the order that the loops take.
spec fn is_before(part: Need, accessible: Int, standard: Int) -> Bool {
  part.accessible < accessible or (part.accessible == accessible and part.standard < standard)
}

spec fn can_have(offer: Offer, here: Need, waiting: Need) -> Bool {
  is_part(here, waiting) and offer.space.can_take(here)
}

// What those waiting cost, if some have this room and the rest have later ones.
spec fn cost_with(offer: Offer, here: Need, waiting: Need, later: Costs) -> Int {
  if not is_part(here, waiting) { return impossible }
  offer.cost(here) + later[waiting.accessible - here.accessible][waiting.standard - here.standard]
}

spec fn comes_to(cost: Int, offer: Offer, here: Need, waiting: Need, later: Costs) -> Bool {
  can_have(offer, here, waiting) and cost == cost_with(offer, here, waiting, later)
}

spec fn is_least(cost: Int, offer: Offer, waiting: Need, later: Costs) -> Bool {
  (cost == impossible or any here: Need { comes_to(cost, offer, here, waiting, later) })
    and every here: Need {
      if can_have(offer, here, waiting) { cost <= cost_with(offer, here, waiting, later) }
    }
}

spec fn adds_room(costs: Costs, offer: Offer, need: Need, later: Costs) -> Bool {
  every part: Need {
    if is_part(part, need) {
      is_least(costs[part.accessible][part.standard], offer, part, later)
    }
  }
}

spec fn are_least_costs(
  costs: [Costs],
  rooms: [RoomVacancy],
  need: Need,
  own: [Bed],
  area: Area,
) -> Bool {
  costs.size == rooms.size + 1
    and costs[rooms.size][0][0] == 0
    and every a in 0..=max_searched {
      every s in 0..=max_searched { a + s == 0 or costs[rooms.size][a][s] == impossible }
    }
    and every i in 0..rooms.size {
      adds_room(costs[i], rooms[i].offer(need, own, area), need, costs[i + 1])
    }
}

// ## Lemmas

// Whoever fits in the rooms from `at` on costs no more than a room each, with a drawback.
proof fn what_fits_is_possible(
  costs: [Costs],
  rooms: [RoomVacancy],
  need: Need,
  own: [Bed],
  area: Area,
  at: Int,
  part: Need,
) {
  require are_least_costs(costs, rooms, need, own, area), 0 <= at <= rooms.size
  require is_part(part, need), have_space(rooms[at..], part, area)
  claim costs[at][part.accessible][part.standard] <= part.people() * (room_cost + major)
  decreases rooms.size - at

  if at < rooms.size {
    offer = rooms[at].offer(need, own, area)
    later = rooms[at + 1..]
    must_stay = max(part.standard - later.sum(room => room.space(area).standard), 0)
    accessible = min(part.accessible, min(offer.space.accessible, offer.space.people - must_stay))
    standard = min(part.standard, min(offer.space.standard, offer.space.people - accessible))
    space_is_consistent(later, area)
    here = Need { accessible, standard }
    rest = Need { accessible: part.accessible - accessible, standard: part.standard - standard }
    prove can_have(offer, here, part)
    what_fits_is_possible(costs, rooms, need, own, area, at + 1, rest)
    prove is_least(costs[at][part.accessible][part.standard], offer, part, costs[at + 1])
  }
}

// No way to put part of the household in the rooms from `at` on costs less than was worked out.
proof fn nothing_costs_less(
  costs: [Costs],
  rooms: [RoomVacancy],
  need: Need,
  own: [Bed],
  area: Area,
  at: Int,
  part: Need,
  other: [Share],
) {
  require are_least_costs(costs, rooms, need, own, area), 0 <= at <= rooms.size
  require is_part(part, need), is_a_way(other, rooms[at..], part, area)
  claim costs[at][part.accessible][part.standard] <= total_cost(other, need, own, area)
  decreases rooms.size - at

  if at < rooms.size {
    its_share = other.map(share => share.room).find(rooms[at]) else 0
    first = other[its_share]
    rest = other.without(its_share)
    prove first.room == rooms[at]
    prove is_permutation(rest.map(share => share.room), rooms[at + 1..])
    sum_without(other, its_share, share => cost_of(share, need, own, area))
    here = Need { accessible: first.accessible, standard: first.standard }
    nothing_costs_less(
      costs,
      rooms,
      need,
      own,
      area,
      at + 1,
      Need {
        accessible: part.accessible - here.accessible,
        standard: part.standard - here.standard,
      },
      rest,
    )
    offer = rooms[at].offer(need, own, area)
    prove is_least(costs[at][part.accessible][part.standard], offer, part, costs[at + 1])
  }
}

// A cost counts the rooms, the drawbacks and the kept beds that `is_better` compares.
proof fn cost_counts_drawbacks(shares: [Share], need: Need, own: [Bed], area: Area) {
  require every share in shares { fits_its_room(share, area) }
  require shares.sum(share => share.accessible) <= need.accessible

  spec drawbacks = if need.accessible == 0 { tight_in(shares, area) } else { alone_in(shares) }
  claim total_cost(shares, need, own, area)
    == rooms_in(shares) * room_cost
      + if need.accessible == 0 {
        drawbacks - staying_in(shares, own) * major
      } else {
        drawbacks * major - staying_in(shares, own)
      }

  claim 0
    <= staying_in(shares, own)
    <= shares.sum(share => share.accessible) + shares.sum(share => share.standard)
  claim drawbacks <= rooms_in(shares)
  claim rooms_in(shares)
    <= shares.sum(share => share.accessible) + shares.sum(share => share.standard)
  claim if need.accessible == 0 { alone_in(shares) == 0 }

  if shares.size > 0 {
    last = shares[shares.size - 1]
    cost_counts_drawbacks(shares[..shares.size - 1], need, own, area)
    prove if need.accessible == 0 {
      last.room.may_block_access(need, area) == is_tight(last.room, area)
    }
  }
}

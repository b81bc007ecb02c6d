// Finds the best way to share a small household among a shelter's rooms, by working out what each
// part of it would cost in the last room, then in the last two, and so on.
part of placement

// The largest household that's searched. The work for a room grows with its fourth power.
pub const max_searched = 20

// Each room that's used has a cost, which a drawback adds to, and each bed that's kept takes from.
// One of those two counts for `major` and the other for 1. So an extra room outweighs all else that
// a household can have, and the major one outweighs all of the other.
const major = max_searched + 1
const room_cost = major * major
const impossible = max_searched * (room_cost + major) + 1

// The least that each part of a household costs in some rooms. It's indexed by how many need
// accessible beds, and then by how many need standard ones.
type Costs = [[u16; max_searched + 1]; max_searched + 1]

// What one room offers a particular household: its space, the beds that members could keep there,
// what using it costs, and what each of those beds takes from that.
data Offer { space: Space, own_accessible: Size, own_standard: Size, base: Base, per_bed: PerBed }
type Base = Int where room_cost <= it <= room_cost + 1
type PerBed = Int where it == 1 or it == major

// No household has both drawbacks, since only one that needs no accessible bed may block one.
// Keeping a bed matters less than leaving someone alone, and more than blocking.
fn RoomVacancy.offer(self, need: Need, own: [Bed], area: Area) -> Offer {
  Offer {
    space: @space(area),
    own_accessible: own.count(bed => bed.room_id == @id and bed.is_accessible),
    own_standard: own.count(bed => bed.room_id == @id and not bed.is_accessible),
    base: if @may_block_access(need, area) { room_cost + 1 } else { room_cost },
    per_bed: if need.accessible == 0 { major } else { 1 },
  }
}

fn Offer.has_own_beds(self) -> Bool { @own_accessible + @own_standard > 0 }

fn Offer.cost(self, here: Need) -> Int {
  if here.people() == 0 { return 0 }
  is_alone = here.accessible == 1 and here.standard == 0
  cost = if is_alone { room_cost + major } else { @base }
  if not @has_own_beds() { return cost }
  cost - @per_bed * (min(here.accessible, @own_accessible) + min(here.standard, @own_standard))
}

// Of the ways that cost least, this returns the one that puts the most in the earliest rooms.
fn search(rooms: [RoomVacancy], need: Need, own: [Bed], area: Area) -> List<Share> {
  proved require need.people() <= max_searched and have_space(rooms, need, area)
  claim gives_everyone_a_bed(result, need, area)
  claim result.map(share => share.room) == rooms
  claim every other: List<Share> {
    if is_a_way(other, rooms, need, area) {
      total_cost(result, need, own, area) <= total_cost(other, need, own, area)
    }
  }

  costs = least_costs(rooms, need, own, area)
  spec least = costs[0][need.accessible][need.standard]
  proof what_fits_is_possible(costs, rooms, need, own, area, 0, need)
  prove every other: List<Share> {
    if is_a_way(other, rooms, need, area) { least <= total_cost(other, need, own, area) }
  } by {
    if is_a_way(other, rooms, need, area) {
      nothing_costs_less(costs, rooms, need, own, area, 0, need, other)
    }
  }

  var shares = List<Share>(), waiting = need
  for at, room in rooms {
    invariant shares.sum(share => share.accessible) + waiting.accessible == need.accessible
    invariant shares.sum(share => share.standard) + waiting.standard == need.standard
    invariant shares.map(share => share.room) == rooms[..at]
    invariant total_cost(shares, need, own, area) >= 0
    invariant total_cost(shares, need, own, area) + costs[at][waiting.accessible][waiting.standard]
      <= least

    (here, cost) = room.offer(need, own, area).cheapest(waiting, costs[at + 1])
    prove is_least(
      costs[at][waiting.accessible][waiting.standard],
      room.offer(need, own, area),
      waiting,
      costs[at + 1],
    )
    prove cost <= costs[at][waiting.accessible][waiting.standard]
    share = Share { room, accessible: here.accessible, standard: here.standard }
    proof fits_its_space(share, area)

    shares.push(share)
    waiting = waiting.without(share)
  }

  shares
}

// Each entry is for the rooms from that index on. The last is for no rooms, which take nobody.
fn least_costs(rooms: [RoomVacancy], need: Need, own: [Bed], area: Area) -> List<Costs> {
  proved require need.people() <= max_searched
  claim are_least_costs(result, rooms, need, own, area)

  var no_rooms: Costs = [[impossible; max_searched + 1]; max_searched + 1]
  no_rooms[0][0] = 0

  var costs = List.filled(rooms.size + 1, no_rooms)
  for at, room in reverse rooms {
    // Each entry that's done is the best use of its room, given the next entry.
    invariant every i in at..rooms.size {
      adds_room(costs[i], rooms[i].offer(need, own, area), need, costs[i + 1])
    }

    costs[at] = room.offer(need, own, area).added_to(costs[at + 1], need)
  }

  costs
}

fn Offer.added_to(self, later: Costs, need: Need) -> Costs {
  proved require need.people() <= max_searched
  claim adds_room(result, self, need, later)

  var costs = later
  for accessible in 0..need.accessible + 1 {
    for standard in 0..need.standard + 1 {
      invariant every part: Need {
        if is_part(part, need) and is_before(part, accessible, standard) {
          is_least(costs[part.accessible][part.standard], self, part, later)
        }
      }

      // Only keeping a bed beats one room with no drawback, so there may be no need to look.
      known = later[accessible][standard]
      part = Need { accessible, standard }
      cost = if known <= room_cost and not @has_own_beds() {
        Int(known)
      } else {
        @cheapest(part, later).1
      }

      costs[accessible][standard] = u16(cost)
    }
  }

  costs
}

// Returns who should have the room, out of those waiting, and what they and the rest then cost.
fn Offer.cheapest(self, waiting: Need, later: Costs) -> (Need, Int) {
  proved require waiting.people() <= max_searched
  claim 0 <= result.1 <= impossible
  claim is_least(result.1, self, waiting, later)
  claim result.1 == impossible or comes_to(result.1, self, result.0, waiting, later)

  var best = Need { accessible: 0, standard: 0 }, least = impossible
  for accessible in 0..min(waiting.accessible, @space.accessible) + 1 {
    for standard in 0..min(waiting.standard, min(@space.standard, @space.people - accessible)) + 1 {
      invariant every here: Need {
        if can_have(self, here, waiting) and is_before(here, accessible, standard) {
          least <= cost_with(self, here, waiting, later)
        }
      }

      here = Need { accessible, standard }
      cost = @cost(here) + later[waiting.accessible - accessible][waiting.standard - standard]
      if cost <= least {
        best = here
        least = cost
      }
    }
  }

  (best, least)
}

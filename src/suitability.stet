// Says which shelters could take a household right now, best first. It reserves nothing.
import error
import json { Json }
import tasks
import server/http { SignedIn }
import server/row_ids { Id }
import server/verbs { Verbs }
import ./access { Bearer, Shelters }
import ./exercises
import ./households
import ./placement { Need, Refusal, Vacancy }
import ./reservations
import ./shelters { Shelter }
import ./vacancies
import ./deadlines

pub fn add_routes(edit router: http.Router<Bearer>) {
  // With a time limit of its own, a ranking isn't stopped for the CPU time that it uses in all.
  router.with(http.Options { time_limit: 30s }, group => {
    group.read("GET /households/:id/shelters", rank_shelters)
  })
}

// `rooms` is how many the household would be spread over, and `places_left` is how many more people
// the shelter could take afterward.
pub data Suitable is Json { shelter_id: Id<Shelters>, name: Text, rooms: Int, places_left: Int }
pub data Unsuitable is Json { shelter_id: Id<Shelters>, name: Text, reason: Refusal }

// `reservation_id` is the household's live reservation, which has to end before it can hold again.
data Ranking is Json {
  suitable: List<Suitable>,
  unsuitable: List<Unsuitable>,
  reservation_id: Int?,
}

fn rank_shelters(_: SignedIn<Bearer>, id: Int) -> Ranking {
  (need, all, live) = deadlines.read((tx, now) => {
    household = households.find(edit tx, id)
    _ = exercises.find_running(edit tx, household.exercise_id)
    all = vacancies.of_every_shelter(edit tx, now)
    (household.need(), all, reservations.live_one_of(edit tx, id, now))
  })

  (suitable, unsuitable) = rank(all, need)
  Ranking { suitable, unsuitable, reservation_id: live?.id }
}

fn rank(all: [(Shelter, Vacancy)], need: Need) -> (List<Suitable>, List<Unsuitable>) {
  // Each shelter is listed once, and is offered exactly if a hold there wouldn't be refused.
  claim if succeeds {
    is_permutation(
      result.0.map(offer => offer.shelter_id),
      all.filter(each => each.1.refusal(need) is none).map(each => each.0.id),
    )
  }

  claim if succeeds {
    result.1.map(refused => refused.shelter_id)
      == all.filter(each => each.1.refusal(need) is not none).map(each => each.0.id)
  }

  claim if succeeds {
    every refused in result.1 {
      all.any(
        each => each.0.id == refused.shelter_id and each.1.refusal(need) == some(refused.reason)
      )
    }
  }

  claim if succeeds {
    every i in 0..result.0.size {
      every j in 0..i { not is_better(result.0[i], result.0[j]) }
    }
  }

  var suitable = List<Suitable>(), unsuitable = List<Unsuitable>()
  for at, (shelter, vacancy) in all {
    invariant suitable.map(offer => offer.shelter_id)
      == all[..at].filter(each => each.1.refusal(need) is none).map(each => each.0.id)
    invariant unsuitable.map(refused => refused.shelter_id)
      == all[..at].filter(each => each.1.refusal(need) is not none).map(each => each.0.id)

    // Searching every shelter in one stretch would hold up other requests.
    if not tasks.yield_now() {
      fail error.new(503, "the ranking was canceled or ran out of time")
    }

    match judge(shelter, vacancy, need) {
      :suitable(offer) => suitable.push(offer)
      :unsuitable(refused) => unsuitable.push(refused)
    }
  }

  suitable.sort_by(offer => offer.preference())
  (suitable, unsuitable)
}

pub type Verdict = suitable(Suitable) | unsuitable(Unsuitable)

pub fn judge(shelter: Shelter, vacancy: Vacancy, need: Need) -> Verdict {
  match vacancy.place(need) {
    :placed(shares) => :suitable(Suitable {
      shelter_id: shelter.id,
      name: shelter.name,
      rooms: shares.count(share => not share.is_empty()),
      places_left: vacancy.free_places() - need.accessible - need.standard,
    })
    :refused(reason) =>
      :unsuitable(Unsuitable { shelter_id: shelter.id, name: shelter.name, reason })
  }
}

// Lower is better. Keeping the household together comes first. Then the emptiest shelter does,
// since it's the least likely to fill before the hold is made.
pub type Preference = (Int, Int, Int)

pub fn Suitable.preference(self) -> Preference { (@rooms, -@places_left, @shelter_id.value) }

// This is written from README.md.
spec fn is_better(a: Suitable, b: Suitable) -> Bool {
  a.rooms < b.rooms or (a.rooms == b.rooms and a.places_left > b.places_left)
}

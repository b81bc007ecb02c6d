// Says which shelters could take a household right now, best first. It reserves nothing.
import json { Json }
import server/db { Tx }
import server/http { SignedIn }
import server/row_ids { Id }
import server/verbs { Verbs }
import ./access { Shelters }
import ./exercises
import ./households
import ./placement { Refusal }
import ./reservations
import ./vacancies

pub fn add_routes(edit router: http.Router<Text>) {
  router.query("GET /households/:id/shelters", rank_shelters)
}

// `rooms` is how many the household would be spread over, and `places_left` is how many more people
// the shelter could take afterward.
data Suitable is Json { shelter_id: Id<Shelters>, name: Text, rooms: Int, places_left: Int }
data Unsuitable is Json { shelter_id: Id<Shelters>, name: Text, reason: Refusal }

// `reservation_id` is the household's live reservation, which has to end before it can hold again.
data Ranking is Json {
  suitable: List<Suitable>,
  unsuitable: List<Unsuitable>,
  reservation_id: Int?,
}

fn rank_shelters(_: SignedIn<Text>, edit tx: Tx, id: Int) -> Ranking {
  household = households.find(edit tx, id)
  _ = exercises.find_running(edit tx, household.exercise_id)

  need = household.need()
  var suitable = List<Suitable>(), unsuitable = List<Unsuitable>()
  for (shelter, vacancy) in vacancies.of_every_shelter(edit tx) {
    match vacancy.place(need) {
      :placed(shares) => suitable.push(Suitable {
        shelter_id: shelter.id,
        name: shelter.name,
        rooms: shares.count(share => not share.is_empty()),
        places_left: vacancy.free_places() - need.accessible - need.standard,
      })
      :refused(reason) =>
        unsuitable.push(Unsuitable { shelter_id: shelter.id, name: shelter.name, reason })
    }
  }

  // Keeping the household together comes first. Then the emptiest shelter does, since it's the
  // least likely to fill before the hold is made. Ties stay in order of id.
  suitable.sort_by(offer => (offer.rooms, -offer.places_left))
  Ranking { suitable, unsuitable, reservation_id: reservations.live_one_of(edit tx, id)?.id }
}

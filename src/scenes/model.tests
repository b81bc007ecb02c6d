// A plain model of the desk, which is written from SPEC.md, NOTES.md and README.md, and calls none
// of the server's code. It finds what fits by trying every set of beds. The server may choose any
// of those that have the fewest drawbacks.

// Ids count from 1, in the order of the model's lists. An area is in hundredths of a square meter.
pub data Shelter {
  area_per_person: Int,
  toilets: Int,
  people_per_toilet: Int,
  is_closed: Bool = false,
}

pub data Room { shelter: Int, floor_area: Int }
pub data Bed { id: Int, room: Int, is_accessible: Bool }
pub data Exercise { hold_minutes: Int, has_ended: Bool = false }

// `needs` says which members need an accessible bed. A booking's beds are in the same order.
pub data Household { exercise: Int, needs: List<Bool> }

// `minutes_given` is from when it was held to its deadline.
pub data Booking {
  id: Int,
  household: Int,
  beds: List<Bed>,
  status: Text,
  minutes_given: Int,
  minutes_old: Int = 0,
}

pub data Model {
  shelters: List<Shelter>,
  rooms: List<Room>,
  exercises: List<Exercise>,
  households: List<Household>,
  beds: List<Bed> = [],
  last_bed: Int = 0,
  bookings: List<Booking> = [],
}

// Those who need an accessible bed come last, as they do in desk.tests.
pub fn needs_of(accessible: Size, standard: Size) -> List<Bool> {
  List.filled(standard, false) + List.filled(accessible, true)
}

// ## What fits

fn Booking.is_live(self) -> Bool { @status == "held" or @status == "confirmed" }

pub fn Model.taken(self) -> List<Bed> {
  @bookings.filter(booking => booking.is_live()).flat_map(booking => copy booking.beds)
}

fn Model.shelter_of(self, bed: Bed) -> Int { @rooms[bed.room - 1].shelter }

pub fn Model.free_beds(self, shelter: Int) -> List<Bed> {
  taken = @taken()
  @beds.filter(bed => @shelter_of(bed) == shelter and not taken.has(bed))
}

fn Model.has_floor_for(self, used: [Bed]) -> Bool {
  used.all(bed => {
    each_needs = @shelters[@shelter_of(bed) - 1].area_per_person
    used.count(other => other.room == bed.room) * each_needs <= @rooms[bed.room - 1].floor_area
  })
}

fn Model.has_toilets_for(self, used: [Bed]) -> Bool {
  used.all(bed => {
    shelter = @shelters[@shelter_of(bed) - 1]
    used.count(other => @shelter_of(other) == @shelter_of(bed))
      <= shelter.toilets * shelter.people_per_toilet
  })
}

fn Model.allows(self, used: [Bed]) -> Bool { @has_floor_for(used) and @has_toilets_for(used) }

// How many more people could be let in, one at a time, once `arriving` are taken too.
pub fn Model.free_places(self, shelter: Int, arriving: [Bed] = []) -> Int {
  if @shelters[shelter - 1].is_closed { return 0 }
  var used = @taken() + arriving, people = 0
  for bed in @free_beds(shelter) {
    if not used.has(bed) and @allows(used + [bed]) {
      used.push(bed)
      people += 1
    }
  }

  people
}

pub fn rooms_of(beds: [Bed]) -> Int { Set.of(beds.map(bed => bed.room)).size }

// Whether a room's free standard beds could use up floor that its free accessible ones need.
fn Model.is_tight(self, room: Int) -> Bool {
  taken = @taken()
  beds = @beds.filter(bed => bed.room == room)
  free = beds.filter(bed => not taken.has(bed))
  free.any(bed => bed.is_accessible)
    and free.any(bed => not bed.is_accessible)
    and not @has_floor_for(beds)
}

// The rooms, those who are alone in an accessible bed, those who have to leave one of the `own`
// beds, and the tight rooms, worst first.
fn Model.drawbacks(self, beds: [Bed], own: [Bed]) -> (Int, Int, Int, Int) {
  accessible = beds.filter(bed => bed.is_accessible)
  alone = accessible.count(bed => beds.count(other => other.room == bed.room) == 1)
  tight = if accessible.is_empty() { rooms_of(beds.filter(bed => @is_tight(bed.room))) } else { 0 }
  (rooms_of(beds), alone, own.count(bed => not beds.has(bed)), tight)
}

// The sets of beds that a household may be given, or why there are none.
pub type Fit = beds(List<List<Bed>>) | refused(Text)

pub fn Model.fit(self, household: Int, shelter: Int, own: [Bed] = []) -> Fit {
  needs = @households[household - 1].needs
  (accessible, standard) = (needs.count(need => need), needs.count(need => not need))
  if @shelters[shelter - 1].is_closed { return :refused("shelter_closed") }
  free = @free_beds(shelter)
  if free.count(bed => bed.is_accessible) < accessible {
    return :refused("too_few_accessible_beds")
  }

  if free.count(bed => not bed.is_accessible) < standard {
    return :refused("too_few_standard_beds")
  }

  var choices: List<List<Bed>> = [[]]
  for bed in free {
    choices.append(
      choices.filter(beds => beds.size < accessible + standard).map(beds => beds + [bed])
    )
  }

  taken = @taken()
  choices.retain(beds => beds.size == accessible + standard)
  choices.retain(beds => beds.count(bed => bed.is_accessible) == accessible)
  choices.retain(beds => @has_floor_for(taken + beds))
  if choices.is_empty() { return :refused("too_little_floor_space") }
  choices.retain(beds => @has_toilets_for(taken + beds))
  fewest = choices.map(beds => @drawbacks(beds, own)).min() else return :refused("too_few_toilets")
  :beds(choices.filter(beds => @drawbacks(beds, own) == fewest))
}

// ## Changes
// Each returns the reservation's status, the code of a refusal, or else the HTTP status.

pub fn Model.has_ended(self, household: Int) -> Bool {
  @exercises[@households[household - 1].exercise - 1].has_ended
}

pub fn Model.live_booking(self, household: Int) -> Int? {
  @bookings.first_where(booking => booking.household == household and booking.is_live())?.id
}

// Returns the beds that the server chose, if they're one of the choices, and suit the members.
fn Model.allowed(self, household: Int, bed_ids: [Int], choices: [List<Bed>]) -> List<Bed>? {
  beds =
    bed_ids.filter_map(bed_id => @beds.first_where(bed => bed.id == bed_id).map(bed => copy bed))
  is_allowed = beds.size == bed_ids.size
    and choices.has(beds.sorted_by(bed => bed.id))
    and beds.map(bed => bed.is_accessible) == @households[household - 1].needs
  if is_allowed { beds } else { none }
}

// `id` and `bed_ids` are what the server chose, if anything.
pub fn Model.hold(edit self, household: Int, shelter: Int, id: Int, bed_ids: [Int]) -> Text {
  if @has_ended(household) { return "exercise_ended" }
  if @live_booking(household) is not none { return "already_placed" }
  choices = match @fit(household, shelter) {
    :beds(choices) => choices
    :refused(reason) => return reason
  }

  beds = @allowed(household, bed_ids, choices) else return "held, in one of {choices}"
  minutes_given = @exercises[@households[household - 1].exercise - 1].hold_minutes
  @bookings.push(Booking { id, household, beds, status: "held", minutes_given })
  "held"
}

pub fn Model.confirm(edit self, id: Int) -> Text {
  edit booking = @bookings.first_where(each => each.id == id) else return "404"
  if booking.status == "expired" { return "hold_expired" }
  if booking.status == "released" { return "already_released" }
  booking.status = "confirmed"
  "confirmed"
}

// A member of a household as it's to be. `was` is their position in it now, unless they're new.
pub data Member { was: Int?, needs_accessible_bed: Bool }

pub fn Model.change(edit self, id: Int, members: [Member], to: Int?, bed_ids: [Int]) -> Text {
  at = @bookings.find_where(each => each.id == id) else return "404"
  booking = copy @bookings[at]
  if booking.status == "expired" { return "hold_expired" }
  if booking.status == "released" { return "already_released" }
  if members.is_empty() { return "400" }

  home = @shelter_of(booking.beds[0])
  shelter = to else home
  could_keep = members.map(member => {
    bed = booking.beds[try member.was]
    if shelter == home and bed.is_accessible == member.needs_accessible_bed {
      some(bed)
    } else {
      none
    }
  })

  own = could_keep.filter_map(bed => bed)
  var changed = copy self
  changed.households[booking.household - 1].needs =
    members.map(member => member.needs_accessible_bed)
  changed.bookings[at].beds = []
  changed.shelters[home - 1].is_closed = false
  choices = match changed.fit(booking.household, shelter, own) {
    :beds(choices) => if own.size == members.size {
      [own.sorted_by(bed => bed.id)]
    } else {
      choices
    }
    :refused(reason) => return reason
  }

  beds =
    changed.allowed(booking.household, bed_ids, choices) else return "changed, to one of {choices}"
  for member, kept in could_keep {
    if kept is some(bed) and beds.has(bed) and beds[member] != bed {
      return "changed, with no swap of {bed}"
    }
  }

  @households = changed.households
  @bookings[at].beds = beds
  booking.status
}

// The open shelters that could take a household, best first, each with the rooms that it would
// get and the places that would be left.
pub fn Model.offers(self, household: Int) -> List<(Int, Int, Int)> {
  var offers = List<(Int, Int, Int)>()
  for shelter in 1..=@shelters.size {
    :beds(choices) = @fit(household, shelter) else continue
    offers.push((shelter, rooms_of(choices[0]), @free_places(shelter, choices[0])))
  }

  offers.sorted_by(((shelter, rooms, left)) => (rooms, -left, shelter))
}

pub data Emptied { moved: List<(Int, Int)> = [], stayed: List<Int> = [] }

// `beds_of` gives the beds that the server has left a booking with. It's none for an open shelter.
pub fn Model.empty(edit self, shelter: Int, beds_of: fn(Int) -> List<Int>) -> Emptied? {
  if not @shelters[shelter - 1].is_closed { return none }
  inside =
    @bookings.filter(booking => booking.is_live() and @shelter_of(booking.beds[0]) == shelter)
  var emptied = Emptied {}
  for booking in inside.sorted_by(
    each => (not each.beds.any(bed => bed.is_accessible), -each.beds.size, each.id)
  ) {
    (to, _, _) = @offers(booking.household).first() else {
      emptied.stayed.push(booking.id)
      continue
    }

    members = List.filled_by(booking.beds.size, at => Member {
      was: at,
      needs_accessible_bed: booking.beds[at].is_accessible,
    })

    expect @change(booking.id, members, to, beds_of(booking.id)) == booking.status
    emptied.moved.push((booking.id, to))
  }

  emptied
}

pub fn Model.release(edit self, id: Int) -> Text {
  edit booking = @bookings.first_where(each => each.id == id) else return "404"
  if booking.is_live() { booking.status = "released" }
  copy booking.status
}

pub fn Model.pass_minutes(edit self, minutes: Int) {
  for edit booking in @bookings {
    booking.minutes_old += minutes
    if booking.status == "held" and booking.minutes_old >= booking.minutes_given {
      booking.status = "expired"
    }
  }
}

pub fn Model.set_hold_minutes(edit self, exercise: Int, minutes: Int) -> Text {
  if @exercises[exercise - 1].has_ended { return "exercise_ended" }
  @exercises[exercise - 1].hold_minutes = minutes
  for edit booking in @bookings {
    if booking.status == "held" and @households[booking.household - 1].exercise == exercise {
      booking.minutes_given = max(booking.minutes_given, minutes)
    }
  }

  "200"
}

pub fn Model.correct(edit self, household: Int, accessible: Size, standard: Size) -> Text {
  if @has_ended(household) { return "exercise_ended" }
  if @live_booking(household) is not none { return "already_placed" }
  @households[household - 1].needs = needs_of(accessible, standard)
  "200"
}

pub fn Model.end_exercise(edit self, exercise: Int) -> Text {
  @exercises[exercise - 1].has_ended = true
  for edit booking in @bookings {
    if booking.is_live() and @households[booking.household - 1].exercise == exercise {
      booking.status = "released"
    }
  }

  "200"
}

// Makes the change, unless someone who has a place would then be over a limit.
pub fn Model.change_limits(edit self, change: fn(edit Model)) -> Text {
  var changed = copy self
  change(edit changed)
  if not changed.allows(changed.taken()) { return "409" }
  self = changed
  "200"
}

pub fn Model.add_bed(edit self, room: Int, is_accessible: Bool) -> Text {
  @last_bed += 1
  @beds.push(Bed { id: @last_bed, room, is_accessible })
  "201"
}

pub fn Model.remove_bed(edit self, id: Int) -> Text {
  at = @beds.find_where(bed => bed.id == id) else return "404"
  if @taken().has(@beds[at]) { return "bed_taken" }
  @beds.remove(at)
  "204"
}

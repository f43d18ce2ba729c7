// The astronomers' open connections, each of which has a seat.
import shared_state { SharedState, Table, Visitor }
import ./lists { Key }
import ./look_back { LookBack }
import ./protocol { Goodbye }

// Each connection has a watchlist, so this limits the memory that one astronomer can take.
const max_connections = 8

pub shared port Shared = SharedState<Seats>

// `list` is the name of the standing list that it's for. Once it has been dismissed it no longer
// counts, though a dead link can take a minute to close. `look` is its latest look back, which the
// list's watcher carries out for only as long as the seat counts.
data Occupant { ticket: Int, list: Text?, dismissal: Goodbye? = none, look: LookBack? = none }

// A look back that isn't done, and the seat that's waiting for it.
pub data Request { ticket: Int, look: LookBack }

pub type Seats { by_owner: Table<Text, List<Occupant>> = Table(), next_ticket: Int = 0 }

// However its connection ends, the seat is given up.
pub unique type Seat { owner: Text, ticket: Int } cleanup leave(owner, ticket)

fn Seats.visit_tables(edit self, edit visitor: Visitor) { @by_owner.visit(edit visitor) }

pub fn new() -> SharedState<Seats> { shared_state.new(Seats {}, Seats.visit_tables) }

// Returns none if she has all the connections that she may. One for a list that's open is never
// refused, since it's about to take the other's place.
pub fn reserve(owner: Str, list: Text? = none) -> Seat? {
  ticket = try shared_state.change(Shared, (seats, _) => seats.add(owner, list))
  Seat { owner, ticket }
}

fn Seats.add(edit self, owner: Str, list: Text?) -> Int? {
  ticket = @next_ticket
  @next_ticket += 1
  edit occupants = @by_owner.get_or_insert(owner, [])
  occupants.push(Occupant { ticket, list })
  if count_seats(occupants) <= max_connections { return ticket }
  _ = occupants.pop()
  none
}

fn count_seats(occupants: [Occupant]) -> Int {
  staying = occupants.filter(occupant => occupant.dismissal is none)
  open_lists = Set.of(staying.filter_map(occupant => occupant.list))
  open_lists.size + staying.count(occupant => occupant.list is none)
}

fn leave(owner: Str, ticket: Int) {
  shared_state.change(Shared, (seats, _) => {
    seats.by_owner.at_to_edit(owner).retain(occupant => occupant.ticket != ticket)
  })
}

// Dismisses any other connection to the list.
pub fn Seat.take_over(self, key: Key) { dismiss(key, :replaced, spared: @ticket) }

pub fn dismiss(key: Key, reason: Goodbye, spared: Int? = none) {
  shared_state.change(Shared, (seats, tx) => {
    for edit occupant in seats.by_owner.get_or_insert(key.owner, []) {
      if occupant.has_open(key) and occupant.ticket != spared { occupant.dismissal = reason }
    }

    tx.wake_all(key.news())
  })
}

pub fn is_open(key: Key) -> Bool {
  shared_state.read(Shared, seats => {
    seats.by_owner.get(key.owner) is some(occupants) and occupants.any(each => each.has_open(key))
  })
}

fn Occupant.has_open(self, key: Key) -> Bool { @dismissal is none and @list == key.name }

// Returns why the connection has to go, if it does.
pub fn Seat.dismissal(self) -> Goodbye? {
  shared_state.read(Shared, seats => seats.occupant_of(self)?.dismissal)
}

fn Seats.occupant_of(self, seat: Seat) -> read Occupant? {
  @by_owner.at(seat.owner).first_where(occupant => occupant.ticket == seat.ticket)
}

pub fn Seat.request(self, key: Key, look: LookBack) {
  update_request(key, Request { ticket: @ticket, look })
}

// Returns the connection's latest look back, once that's done.
pub fn Seat.finished_look(self) -> LookBack? {
  look = try shared_state.read(Shared, seats => seats.occupant_of(self)?.look)
  if look.is_done() { look } else { none }
}

pub fn request_for(key: Key) -> Request? {
  shared_state.read(Shared, seats => {
    occupant = try (try seats.by_owner.get(key.owner)).first_where(
      each => each.has_open(key) and each.look is not none
    )
    look = try occupant.look
    if look.is_done() { none } else { Request { ticket: occupant.ticket, look } }
  })
}

// Does nothing if that seat has been given up.
pub fn update_request(key: Key, request: Request) {
  shared_state.change(Shared, (seats, tx) => {
    for edit occupant in seats.by_owner.at_to_edit(key.owner) {
      if occupant.ticket == request.ticket { occupant.look = request.look }
    }

    tx.wake_all(key.news())
  })
}

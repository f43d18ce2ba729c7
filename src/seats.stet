// The astronomers' open connections, each of which has a seat.
import shared_state { SharedState, Table, Visitor }

// Each connection has a watchlist, so this limits the memory that one astronomer can take.
const max_connections = 8

pub shared port Shared = SharedState<Seats>

data Occupant { ticket: Int }

pub type Seats { by_owner: Table<Text, List<Occupant>> = Table(), next_ticket: Int = 0 }

// However its connection ends, the seat is given up.
pub unique type Seat { owner: Text, ticket: Int } cleanup leave(owner, ticket)

fn Seats.visit_tables(edit self, edit visitor: Visitor) { @by_owner.visit(edit visitor) }

pub fn new() -> SharedState<Seats> { shared_state.new(Seats {}, Seats.visit_tables) }

// Returns none if she has all the connections that she may.
pub fn reserve(owner: Str) -> Seat? {
  ticket = try shared_state.change(Shared, (seats, _) => seats.add(owner))
  Seat { owner, ticket }
}

fn Seats.add(edit self, owner: Str) -> Int? {
  edit occupants = @by_owner.get_or_insert(owner, [])
  if occupants.size >= max_connections { return none }
  @next_ticket += 1
  occupants.push(Occupant { ticket: @next_ticket })
  @next_ticket
}

fn leave(owner: Str, ticket: Int) {
  shared_state.change(Shared, (seats, _) => {
    seats.by_owner.at_to_edit(owner).retain(occupant => occupant.ticket != ticket)
  })
}

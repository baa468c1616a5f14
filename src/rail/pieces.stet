// What's left of a run once its closed legs have gone.
import ./schedules { Stop }

// The part of a run from its stop at `first` to its stop at `last`.
pub data Piece { first: Size, last: Size }

// Returns the unbroken stretches of open legs, in order.
pub fn left_by(closed: [Bool]) -> List<Piece> {
  var pieces = List<Piece>()
  for leg, is_closed in closed {
    if is_closed { continue }
    if leg > 0 and not closed[leg - 1] {
      pieces[pieces.size - 1].last = leg + 1
    } else {
      pieces.push(Piece { first: leg, last: leg + 1 })
    }
  }

  pieces
}

// Returns its stops, as those of a train of its own.
pub fn Piece.cut_from(self, stops: [Stop]) -> List<Stop> {
  var kept = copy stops[@first..@last + 1]
  kept[0].arrival = none
  kept[kept.size - 1].departure = none
  kept
}

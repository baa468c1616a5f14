// What's left of a run once its closed legs have gone.
import ./schedules { Stop, is_journey }

// The part of a run from its stop at `first` to its stop at `last`.
pub data Piece { first: Size, last: Size }

// Returns the unbroken stretches of open legs, in order.
pub fn left_by(closed: [Bool]) -> List<Piece> {
  // Each has one leg or more, and they're all open.
  claim every piece in result {
    piece.first < piece.last <= closed.size
      and every leg in piece.first..piece.last { not closed[leg] }
  }

  // No open leg is lost.
  claim every leg in 0..closed.size {
    closed[leg] or any piece in result { piece.first <= leg < piece.last }
  }

  // A closed leg lies between each and the next, so no leg is run twice and no piece is split.
  claim every at in 1..result.size { result[at - 1].last < result[at].first }

  var pieces = List<Piece>()
  for leg, is_closed in closed {
    if is_closed { continue }
    if leg > 0 and not closed[leg - 1] {
      pieces[pieces.size - 1].last = leg + 1
    } else {
      pieces.push(Piece { first: leg, last: leg + 1 })
    }
  }

  pieces
}

// Both legs exist, and have the same stations and times.
pub spec fn is_same_leg(a: [Stop], a_leg: Int, b: [Stop], b_leg: Int) -> Bool {
  0 <= a_leg < a.size - 1
    and 0 <= b_leg < b.size - 1
    and a[a_leg].station == b[b_leg].station
    and a[a_leg].departure == b[b_leg].departure
    and a[a_leg + 1].station == b[b_leg + 1].station
    and a[a_leg + 1].arrival == b[b_leg + 1].arrival
}

// Returns its stops, as those of a train of its own.
pub fn Piece.cut_from(self, stops: [Stop]) -> List<Stop> {
  require @first < @last < stops.size
  claim result.size == @last - @first + 1

  claim every leg in 0..@last - @first { is_same_leg(result, leg, stops, @first + leg) }

  claim if is_journey(stops) { is_journey(result) }

  var kept = copy stops[@first..@last + 1]
  kept[0].arrival = none
  kept[kept.size - 1].departure = none
  kept
}

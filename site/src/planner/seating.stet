// Seats a line of people in a row of `count` seats, where each would like the one in `wanted`.
pub fn seat_in_order(wanted: [Size], count: Size) -> List<Size> {
  require wanted.size <= count

  // Everyone gets a seat of their own, and they stay in order.
  claim result.size == wanted.size and every seat in result { seat < count }
  claim every later in 0..result.size {
    every earlier in 0..later { result[earlier] < result[later] }
  }

  // Nobody is moved except to make room, for the one before them or for all those after.
  claim every at, seat in result {
    (seat <= wanted[at] or (at > 0 and result[at - 1] == seat - 1))
      and (seat >= wanted[at] or count - seat == wanted.size - at)
  }

  var seats = List<Size>()
  for at, wish in wanted {
    first_free = if seats.last() is some(taken) { taken + 1 } else { 0 }
    last_possible = count - (wanted.size - at)
    seats.push(min(max(wish, first_free), last_possible))
  }

  seats
}

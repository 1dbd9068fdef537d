const second_row = Area { along: 1200, across: 0, length: 1200, width: 140 }

fn rooms_for(places: [Int]) -> List<Area> {
  flaws = places.map(along => Flaw { number: 1, along, across: 40, length: 2, width: 2 })
  heads_for(flaws, second_row, 1200).map(head => head.room)
}

test "a head is over its flaw, unless a neighbor or the row's end is in the way" {
  expect rooms_for([1799, 1200, 50, 1799, 2398]).map(room => room.along) == [1200, 1775, 1825, 2350]
}

type Along = Int where 1200 <= it < 2400

test "however the flaws crowd, each has a head of its own above its row" (
  places: List<Along>,
  crowded: Along,
  crowd: u8,
) {
  rooms = rooms_for(places.map(along => Int(along)) + List.filled(crowd, Int(crowded)))
  expect rooms.size == places.size + crowd
  for i, room in rooms {
    expect room.far_side() <= 0 and room.along >= 1200 and room.end() <= 2400
    expect not rooms[..i].any(other => other.overlaps(room))
  }
}

import /src/state { noon, put_room }

fn rows_for(hotel: State, needs: Needs, deadline: Moment) -> List<Text> {
  supply = Supply(hotel, noon)
  var found = List<Text>()
  supply.each_row(supply.suiting(needs), deadline, (row, _) => {
    found.push(row.map(slot => "{supply.number_of(slot)}").join("+"))
    deadline
  })

  found
}

test "rows have the features, connect, and leave out rooms that are late or occupied" {
  var hotel = State {}
  put_room(edit hotel, 101, ["king"], :queued(noon, :departure))
  put_room(edit hotel, 102, ["twin"], :passed)
  put_room(edit hotel, 103, ["king"], :cleaned(noon))
  put_room(edit hotel, 104, ["twin"], :occupied)
  for number in 101..104 { building.connect(edit hotel, "{number}", "{number + 1}") }

  expect rows_for(hotel, [["king"]], noon + 40m) == ["103", "101"]
  expect rows_for(hotel, [["king", "crib"]], noon + 40m).is_empty()
  expect rows_for(hotel, [["twin"], ["king"]], noon + 40m) == ["102+101", "102+103"]
  expect rows_for(hotel, [["twin"], ["king"]], noon + 39m) == ["102+103"]
  expect rows_for(hotel, [[], [], []], noon + 40m) == ["103+102+101", "101+102+103"]
}

import server/scenarios
import /src/main { add_dirty_room, book, hire, put_on_shift, with_hotel }

with scenarios

test "a room passes only once it's cleaned, and not on its attendant's or the desk's word" {
  with_hotel(boss => {
    add_dirty_room(boss, 101, [])
    (ann, ivy) = (put_on_shift(boss, "ann", 9), hire(boss, "ivy", :inspector).client)
    expect ivy.post("/rooms/101/pass", "").text_at("error") == "not_cleaned"
    expect ann.clean_next_room() == "101"
    expect ivy.get("/inspections").text_at("rooms.0.number") == "101"

    expect ann.client.post("/rooms/101/pass", "").status() == 403
    expect hire(boss, "dee", :desk).client.post("/rooms/101/pass", "").status() == 403
    expect ivy.post("/rooms/101/pass", "").text_at("status") == "passed"
    expect ivy.get("/inspections").int_at("rooms.size") == 0
  })
}

test "a returned room is cleaned again for half its points, even if it had passed" {
  with_hotel(boss => {
    add_dirty_room(boss, 101, [])
    ann = put_on_shift(boss, "ann", 9)
    expect ann.clean_next_room() == "101"
    if each(false, true) { expect boss.post("/rooms/101/pass", "").status() == 200 }

    expect boss.post("/rooms/101/return", `{"fault":"no towels"}`).text_at("reason") == "returned"
    expect boss.post("/rooms/101/pass", "").text_at("error") == "not_cleaned"
    expect ann.ask().text_at("room.fault") == "no towels"
    expect boss.get("/shifts").int_at("shifts.0.points_assigned") == 3 + 2
  })
}

test "a returned room keeps its fault and its price through a hand-back and a closed door" {
  with_hotel(boss => {
    add_dirty_room(boss, 101, ["king"])
    ann = put_on_shift(boss, "ann", 48)
    expect ann.clean_next_room() == "101"
    expect boss.post("/rooms/101/return", `{"fault":"dust"}`).status() == 200

    for (report, reason) in [("hand-back", "handed_back"), ("do-not-disturb", "do_not_disturb")] {
      expect ann.next_room() == "101" and ann.points() == 5
      expect ann.report(101, report).status() == 200 and ann.points() == 3
      room = boss.get("/rooms/101")
      expect room.text_at("reason") == reason and room.text_at("fault") == "dust"
      expect not room.contains("attendant")
    }
  })
}

test "the rooms that are wanted soonest are listed first" {
  with_hotel(boss => {
    ann = put_on_shift(boss, "ann", 9)
    for number in 101..=103 {
      add_dirty_room(boss, number, [])
      expect ann.clean_next_room() == "{number}"
    }

    _ = book(boss, 5h, `[[]]`, `["102"]`)
    _ = book(boss, 1h, `[[]]`, `["103"]`)
    listed = boss.get("/inspections")
    expect [0, 1, 2].map(i => listed.text_at("rooms.{i}.number")) == ["103", "102", "101"]
  })
}

test "those in the room can be told apart without color" {
  in_the_room = Status.all.filter(status => status.is_present)
  for status in in_the_room {
    expect in_the_room.count(other => icon(other) == icon(status)) == 1
  }
}

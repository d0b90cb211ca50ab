fn filled(room: Size) -> Filling {
  fill(Files.of_pairs([("card", 30), ("drawing", 100), ("photo", 20)]), room)
}

test "files that fit to the byte are all included" {
  expect filled(150).included.keys() == ["card", "drawing", "photo"] and filled(150).room_left == 0
}

test "the least wanted file is the first to go" { expect filled(149).omitted.keys() == ["photo"] }

test "a file that's too large doesn't keep out a later one" {
  expect filled(129).included.keys() == ["card", "photo"] and filled(129).room_left == 79
}

test "with no room, every file is omitted" {
  expect filled(0).omitted.keys() == ["card", "drawing", "photo"]
}

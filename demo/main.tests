test "Bo's window shows what the captions say" {
  frames = play().map(scene => scene.frames[1].1)
  expect frames.map(frame => frame.leaders.join(" ")) == ["", "ann", "ann", "cy"]
  expect frames.all(frame => frame.is_settled)
}

test "at the end, each party has a marker for the other, and the picture shows them" {
  scenes = play()
  texts = scenes[3].frames.map(((_, frame)) => frame.markers.map(marker => marker.text).join(", "))
  expect texts == ["Cy +1", "Ann", "Ann"]

  svg = picture.draw(scenes[3..]).text()
  expect svg.count("rotate(") == 3 and svg.contains(">Cy +1</text>")
}

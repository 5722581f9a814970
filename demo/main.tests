test "Bo's window shows what the captions say" {
  frames = play().map(scene => scene.frames[1].1)
  expect frames.map(frame => frame.leaders.join(" ")) == ["", "ann", "ann", "cy"]
  expect frames.all(frame => frame.is_settled)
}

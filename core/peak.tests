test "a table that's drained is shrunk each time that three quarters have gone" {
  var peak = Peak.new(), shrunk_at = List<Int>()
  for left in reverse 0..1000 {
    if peak.should_shrink(left) { shrunk_at.push(left) }
  }

  expect shrunk_at == [249, 61, 14, 2]
}

test "a table whose size only wavers is never shrunk" {
  var peak = Peak.new()
  size = Size(each(1..70))
  for _ in 0..3 {
    expect not peak.should_shrink(size) and not peak.should_shrink(size - 1)
  }
}

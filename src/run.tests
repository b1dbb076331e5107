test "output is split at line feeds, and at nothing else" {
  expect split_lines("").is_empty()
  expect split_lines(each("a\r\n\nb", "a\r\n\nb\n")) == ["a\r".bytes, [], "b".bytes]
  expect split_lines([0, 255, '\n']) == [[0, 255]]
}

test "the points of a run are in order" {
  run = Run("a\nb\n", "c\n", :exited(0))
  expect List.filled_by(6, position => run.point_at(position)) == [
    :line(:stdout, 0),
    :line(:stdout, 1),
    :end(:stdout),
    :line(:stderr, 0),
    :end(:stderr),
    :status,
  ]
}

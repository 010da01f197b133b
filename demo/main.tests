import system { FakeLog, FakeStdout }

test "the map has land, and all that's skipped is sea" {
  var stdout = FakeStdout.new()
  code = with Console = edit stdout, Log = FakeLog.new() { main() }
  expect code == 0
  text = stdout.out.utf8_lossy()
  expect text.count("#") > 100 and text.count(" ") > 500
  (land, lines) = (islands().field(7), text.lines())
  for row in 0..rows {
    for column in 0..columns {
      is_sea = land.value(position(column, row)) < sea_level
      expect (lines[row][column] is ' ' | '~') == is_sea
    }
  }
}

import system { FakeLog, FakeStdout }

test "tooltips and bindings go with their owners" {
  var stdout = FakeStdout.new()
  code = with Console = edit stdout, Log = FakeLog.new() { main() }
  expect code == 0
  expect stdout.out.utf8_lossy() == """
    With the dialog open:
      0 reclaimed, leaving 2 tooltips and 1 binding
      the focus is on slider
    After closing the dialog:
      destroy sound dialog
      hide tooltip "Drag to adjust" over slider
      remove binding to volume from slider
      destroy slider
      4 reclaimed, leaving 1 tooltip and 0 bindings
      the focus is on nothing
    After closing the window:
      destroy window
      hide tooltip "Play" over play button
      destroy play button
      3 reclaimed, leaving 0 tooltips and 0 bindings
      the focus is on nothing
    Frame 1, with a menu closed:
    Frame 2, with its button moved to the mixer:
      hide tooltip "More" over menu
    Frame 3:
      destroy menu
      2 reclaimed, leaving 1 tooltip and 0 bindings
      the focus is on mute button

    """
}

// Where a dialog is drawn. What each does is in typing.tests, saving.tests and questions.tests.
import system { FakeDisk }
import ./driver { after }

with Fs, Disk, FileInfo, FileControl = FakeDisk.new()

test "every dialog's sides are where its box is drawn" {
  keys = each("\r", "?", "s", "sa\rsb\rsa\r", "o", "hq")
  width = each(80, 81, 132, 133)
  run = after(keys, size: (width, 30))
  shown = run.text()
  top = (shown.lines().first_where(line => line.contains("╭")) else panic("no dialog")).char_list()
  sides = run.screen.dialog.sides(width)
  expect top.find('╭') == sides[0] and top.find('╮') == sides[1] - 1
}

// The picture in README.md is the screen that its command and its keys give.
import system { FakeDisk }
import ./driver { Driver, after }

with Fs, Disk, FileInfo, FileControl = FakeDisk.new()

const readme: [u8] = embed "../README.md"
const example: [u8] = embed "../examples/summer.air.json"

fn is_pictured(run: Driver) -> Bool { readme.contains("```\n{run.text().trim_end()}\n```") }

test "the picture shows the example as it's opened" {
  Fs.files["summer.air.json"] = copy example
  expect is_pictured(after("o\r"))
}

test "the keys that are given for the picture make it" {
  expect is_pictured(after("mc\r12\rhssummer\r"))
}

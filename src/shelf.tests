import system { FakeDisk }
import tasks

with Fs, Disk, FileInfo, FileControl = FakeDisk.new()

fn here() -> Shelf { Shelf.new(".") }

const plain = Plan.new()
const cooled = Plan { ..Plan.new(), steps: [:mix(100), :cool(12.5)] }
const heated = Plan { ..Plan.new(), steps: [:heat(40)] }

const cooled_json = `{"altitude_meters":0.0,`
  + `"outdoor":{"celsius":32.0,"relative_humidity":55.0,"liters_a_second":500.0},`
  + `"return_air":{"celsius":24.0,"relative_humidity":50.0,"liters_a_second":1500.0},`
  + `"steps":[{"mix":100.0},{"cool":12.5}]}`

test "any chain reopens as it was saved" (plan: Plan) {
  here().save("AHU 3", plan, :anything)
  expect here().open("AHU 3") == plan
}

test "a file in the first format opens" {
  Fs.files["a.air.json"] = copy cooled_json.bytes
  expect here().open("a") == cooled
}

const free_cooling_json: [u8] = embed "../examples/free-cooling.air.json"

test "the example with a box opens, and is written just as a save would write it" {
  Fs.files["a.air.json"] = copy free_cooling_json
  example = here().open("a")
  expect example.steps[0] is :box(_) and contents_for(example).bytes == free_cooling_json
}

test "a file that's damaged or out of range is refused" {
  (good, bad) = each(
    ("12.5", "61"),
    ("55.0", "100.1"),
    (":500.0", ":0"),
    ("cool", "humidify"),
    (`"steps"`, `"fan":1,"steps"`),
    ("]}", ""),
  )

  Fs.files["a.air.json"] = cooled_json.replace(good, bad).into_bytes()
  expect here().open("a") fails json.Error { .. }
}

fn open_with_humidity(members: Str) -> Plan {
  Fs.files["a.air.json"] = cooled_json.replace(`"relative_humidity":55.0,`, members).into_bytes()
  here().open("a")
}

test "an inlet in a file has one kind of humidity, and no dew point above its temperature" {
  expect open_with_humidity(`"dew_point_celsius":32.0,`).outdoor.humidity == :dew_point(32)
  refused = each(
    "",
    `"relative_humidity":null,`,
    `"relative_humidity":55.0,"dew_point_celsius":18.0,`,
    `"dew_point_celsius":32.1,`,
    `"dew_point_celsius":-50.1,`,
  )

  expect open_with_humidity(refused) fails json.Error { .. }
}

const box_json = `{"box":{"liters_a_second":2000.0,"outdoor_percent":25.0}}`

fn open_with_steps(steps: Str) -> Plan {
  Fs.files["a.air.json"] = cooled_json.replace(`{"mix":100.0},{"cool":12.5}`, steps).into_bytes()
  here().open("a")
}

test "a file opens only if it has one box at most, in range, with no mix before it" {
  expect open_with_steps(`{"heat":5},` + box_json + `,{"mix":10}`).steps.size == 3
  refused: List<Text> = [
    box_json + `,{"heat":5},` + box_json,
    `{"mix":0},{"heat":5},` + box_json,
    box_json.replace("2000.0", "9.9"),
    box_json.replace("25.0", "0.9"),
    box_json.replace("25.0", `25.0,"target_celsius":60.1`),
  ]

  expect open_with_steps(each(refused)) fails json.Error { .. }
}

test "only chains are listed" {
  for file in ["b.air.json", "a.air.json", "notes.json", ".air.json"] { Fs.files[file] = [] }
  expect here().names() == ["a", "b"]
}

test "a name stays in the folder" {
  expect name_from(each("", " ", "..", "../a", "a/b", ".a", "a\nb", ".air.json")) is none
  expect name_from(each(" Süd 2 ", "Süd 2.air.json")) == "Süd 2"
}

test "a save overwrites only what it's allowed to" {
  here().save("a", plain, :nothing)
  expect here().save("a", cooled, each(Overwrite.nothing, :only(heated))) fails Occupied {}
  expect here().open("a") == plain
  here().save("a", cooled, :only(plain))
  expect here().open("a") == cooled

  Fs.files["a.air.json"] = copy "not a chain".bytes
  expect here().save("a", heated, :only(cooled)) fails Occupied {}
  here().save("a", heated, :anything)
  expect here().open("a") == heated
}

test "a power cut leaves the old chain or the new, and the new if the save finished" {
  here().save("a", plain, :nothing)
  Disk.power_loss_after = each(0..10)
  var is_saved = true
  here().save("a", cooled, :only(plain)) catch _ { is_saved = false }
  Disk.restart(each(0..10))
  reopened = here().open("a")
  expect reopened == cooled or (reopened == plain and not is_saved)
}

test "of two saves at once, one is kept and the other is told" {
  here().save("a", plain, :nothing)
  plans = [cooled, heated]
  were_saved = simulate(only: [], () => tasks.map(plans, plan => {
    here().save("a", plan, :only(plain)) catch Occupied {} { return false }
    true
  }))

  expect were_saved.count(is_saved => is_saved) == 1
  expect here().open("a") == if were_saved[0] { cooled } else { heated }
}

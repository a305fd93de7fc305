// Saved chains. Each is a file called NAME.air.json, in one folder.
import io
import json
import ./plan { Plan }

pub const suffix = ".air.json"

// A name can't lead to another folder, or to a hidden file.
pub type Name = Text where is_name(it)

fn is_name(text: Str) -> Bool {
  not text.is_blank()
    and not text.starts_with(".")
    and not text.chars.any(letter => letter is '/' | '\\' or letter.is_unsafe_to_print())
}

// A name may be given with its file's suffix, as a shell completes it.
pub fn name_from(typed: Str) -> Name? { Name.of(typed.trim().trim_suffix(suffix)) }

pub type Shelf { folder: Path }

pub fn Shelf.new(folder: Path) -> Shelf { Shelf { folder } }

// Fails unless the folder is there. One that can only be read will do, for looking at its chains.
pub fn Shelf.check_folder(self) {
  found = io.stat(@folder) else fail io.error(@folder, :missing)
  if found.kind is not :folder { fail io.error(@folder, :not_folder) }
}

fn Shelf.path_of(self, name: Name) -> Path { "{@folder}/{name}{suffix}" }

pub fn Shelf.names(self) -> List<Name> {
  claim never uses files except [files.read]

  io.list_names(@folder).filter_map(file => Name.of(try file.strip_suffix(suffix)))
}

// A misspelled field is refused, since skipping it would show a chain that isn't the one meant.
pub fn Shelf.open(self, name: Name) -> Plan {
  claim never uses files except [files.read]

  json.decode_strict<Plan>(io.read(@path_of(name)))
}

fn contents_for(plan: Plan) -> Text {
  // Any JSON reader finds the same plan. That `open`'s strict one accepts the file is only tested.
  claim json.means(result, plan)

  json.pretty(json.encode(plan)) + "\n"
}

// What a save may overwrite: nothing, the plan that was last seen in the file, or whatever is
// there.
pub type Overwrite = nothing | only(Plan) | anything

// The file holds something that the save wasn't allowed to overwrite.
pub data Occupied {}

// Looking and writing are one turn, so another copy of the program can't save in between.
pub fn Shelf.save(self, name: Name, plan: Plan, overwrite: Overwrite) {
  claim never uses files except [io.update]

  io.update(@path_of(name), wait: 5s, existing => {
    claim if succeeds { json.means(result, plan) }
    claim if succeeds and existing is some(bytes) {
      overwrite is :anything
        or (overwrite is :only(seen) and json.decode_strict<Plan>(bytes) == seen)
    }

    if existing is some(bytes) and not overwrite.allows(bytes) { fail Occupied {} }
    contents_for(plan).into_bytes()
  })
}

fn Overwrite.allows(self, existing: [u8]) -> Bool {
  match self {
    :nothing => false
    :only(seen) => (json.decode_strict<Plan>(existing) catch _ { return false }) == seen
    :anything => true
  }
}

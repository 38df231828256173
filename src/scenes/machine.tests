// Helpers that look at the files of the simulated machine, or change them.
import file_details
import io
import server/scenarios { main_host, read_file_bytes, remove_file, write_file }

// Looks at the machine's files or changes them, as another program would.
pub fn on_machine<R: Owned>(action: fn() -> R fails io.Error) -> R {
  main_host().run_function(() => action() catch e { panic("{e}") })
}

pub fn contents(name: Str) -> List<u8> { read_file_bytes(name) else panic("{name} is missing") }

pub fn names_in(folder: Path) -> List<Text> { on_machine(() => io.list_names(folder)) }

pub fn file_names() -> List<Text> { names_in(".") }

// The simulated machine starts with a folder called data.
pub fn own_names() -> List<Text> { file_names().filter(name => name != "data") }

// The names beside the output, "out".
pub fn other_names() -> List<Text> { file_names().filter(name => name != "out") }

pub fn hidden_names() -> List<Text> { file_names().filter(name => name.starts_with(".")) }

pub fn make_link(target: Path, at: Path) { on_machine(() => file_details.make_symlink(target, at)) }

pub fn make_hard_link(target: Path, at: Path) {
  on_machine(() => file_details.make_hard_link(target, at))
}

pub type Mode = Int where 0 <= it <= 0o777

pub fn set_mode(path: Path, mode: Int) { on_machine(() => file_details.chmod(path, mode)) }

pub fn mode_of(path: Path) -> Int {
  found = on_machine(() => file_details.metadata(path, true))
  found?.mode else panic("{path} is missing")
}

pub fn set_out(contents: Str?) {
  if contents is some(text) { write_file("out", text) } else { remove_file("out") }
}

// Makes links to the file "out", and returns one of the ways to name it.
pub fn each_name_for_out() -> Text {
  write_file("sub/other", "")
  make_link("out", "link")
  make_link("../link", "sub/chain")
  each("out", "sub/../out", "link", "sub/chain")
}

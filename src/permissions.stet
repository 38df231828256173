// Reads all that says who may use a file. input_access.stet reads the input's, to choose a mode for
// a new output, and draft.stet reads the output's, to tell if they've changed.

import system { OpenFile }
import unix { FileInfo }

pub type Mode = Int where 0 <= it <= 0o7777

pub data Permissions { mode: Mode, user: Int, group: Int, access_list: List<u8>? }

// Fails with the system's reason, for the caller to say which file that's about.
pub fn of(file: OpenFile) -> Permissions {
  access_list = match FileInfo.get_attribute(file, "system.posix_acl_access") {
    :ok(list) => some(list)
    :failed(:missing | :unsupported) => none
    :failed(reason) => fail reason
  }

  match FileInfo.stat_of(file) {
    :ok(found) => Permissions {
      mode: found.mode,
      user: found.user,
      group: found.group,
      access_list,
    }
    :failed(reason) => fail reason
  }
}

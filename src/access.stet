// Chooses the permissions of a new output, so that it lets in nobody whom the input shuts out.

import file_details
import io

// Who may use a plain file.
pub data Access { mode: Mode, group: Int }

type Mode = Int where 0 <= it <= 0o7777

// This stands for a file whose mode doesn't tell who's shut out.
pub const unknown = Access { mode: 0, group: 0 }

pub fn of(file: io.File) -> Access {
  // An access list can shut out the group, or one user, whatever the mode shows.
  attributes = file_details.attributes(file) catch error {
    if error.reason is :denied { return unknown }
    if error.reason is not :unsupported { fail error }
    []
  }

  if attributes.any(name => name == "system.posix_acl_access".bytes) { return unknown }

  details = file_details.metadata_of(file)
  Access { mode: details.mode, group: details.group }
}

// The mode to ask for, which the umask then narrows. `group` is the new file's, if that's known.
pub fn Access.new_mode(self, group: Int?) -> Mode {
  // The owner may read and write it, and nobody may run it.
  claim result & ~0o066 == 0o600

  // Whichever of the two files' groups someone is in, they gain nothing.
  claim every in_old: Bool, in_new: Bool {
    if in_old == in_new or group != @group { rights(result, in_new) & ~rights(@mode, in_old) == 0 }
  }

  // In the same group, they lose nothing but the right to run it.
  claim if group == @group { result & 0o066 == @mode & 0o066 }

  if group == @group { return 0o600 | (@mode & 0o066) }

  // Anyone might be in just one of the groups, so both classes get what the input gives to both.
  common = (@mode >> 3) & @mode & 0o006
  0o600 | (common << 3) | common
}

// What someone who doesn't own a file may do with it.
spec fn rights(mode: Mode, is_in_group: Bool) -> Int {
  (if is_in_group { mode >> 3 } else { mode }) & 7
}

// Finds who may use the input, and chooses a mode for a new output that lets in nobody else.

import io
import ./permissions { Mode }

// Who may use an input that's a plain file.
pub data Access { mode: Mode, group: Int }

// This stands for a file whose mode doesn't tell who's shut out.
pub const unknown = Access { mode: 0, group: 0 }

pub fn of(input: io.File) -> Access {
  found = permissions.of(input.handle) catch reason {
    if reason is :denied { return unknown }
    fail input.error(reason)
  }

  // An access list can shut out the group, or one user, whatever the mode shows.
  if found.access_list is none { Access { mode: found.mode, group: found.group } } else { unknown }
}

// The mode to ask for, which the umask then narrows. `group` is the new file's, if that's known.
pub fn Access.new_mode(self, group: Int?) -> Mode {
  // The owner may read and write it, and nobody may run it.
  claim result & ~0o066 == 0o600

  // Whichever of the two files' groups someone is in, they gain nothing.
  claim every in_old: Bool, in_new: Bool {
    if in_old == in_new or group != @group { rights(result, in_new) & ~rights(@mode, in_old) == 0 }
  }

  // In the same group, they lose nothing but the right to run it.
  claim if group == @group { result & 0o066 == @mode & 0o066 }

  if group == @group { return 0o600 | (@mode & 0o066) }

  // Anyone might be in just one of the groups, so both classes get what the input gives to both.
  common = (@mode >> 3) & @mode & 0o006
  0o600 | (common << 3) | common
}

// What someone who doesn't own a file may do with it.
spec fn rights(mode: Mode, is_in_group: Bool) -> Int {
  (if is_in_group { mode >> 3 } else { mode }) & 7
}

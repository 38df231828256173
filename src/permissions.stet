// Reads all that says who may use a file, so that a run can tell if that has changed.

import io
import system { At, Disk, OpenFile }
import unix { FileInfo }

pub data Permissions { mode: Int, user: Int, group: Int, access_list: List<u8>? }

// `path` is only for a failure's message.
pub fn of(file: OpenFile, path: Path) -> Permissions {
  access_list = match FileInfo.get_attribute(file, "system.posix_acl_access") {
    :ok(list) => some(list)
    :failed(:missing | :unsupported) => none
    :failed(reason) => fail io.error(path, reason)
  }

  match FileInfo.stat_of(file) {
    :ok(found) => Permissions {
      mode: found.mode,
      user: found.user,
      group: found.group,
      access_list,
    }
    :failed(reason) => fail io.error(path, reason)
  }
}

// Those of the file that has the path's last name in `folder`, or none if that name is free.
pub fn in_folder(folder: OpenFile, path: Path) -> Permissions? {
  at = At.in_parent(folder.id(), path)
  var opened = Disk.open(at, :read, :default)

  // An output may be one that this user can only write.
  if opened is :failed(:denied) { opened = Disk.open(at, :write, :default) }
  match opened {
    :ok(file) => of(file, path)
    :failed(:missing) => none
    :failed(reason) => fail io.error(path, reason)
  }
}

// Who may open a folder, so that one that's removed can come back as it was.
import codec
import file_details
import io
import unix { FileControl, FileInfo }

type Group = Int where 0 <= it < 0xffff_ffff
type Mode = Int where 0 <= it <= 0o7777

// `acl` is a POSIX access control list, in hex. Where there is one, the mode doesn't say what the
// group may do.
pub data Access { group: Group, mode: Mode, acl: Text? = none }

const acl_attribute = "system.posix_acl_access"

pub fn Access.is_owners_alone(self) -> Bool { (@mode & 0o077) == 0 }
pub fn Access.holds_back_owner(self) -> Bool { (@mode & 0o700) != 0o700 }

// Whether it makes no difference which group has the folder.
pub fn Access.treats_groups_alike(self) -> Bool {
  @acl is none and ((@mode >> 3) & 0o7) == (@mode & 0o7)
}

pub fn access_of(folder: io.Folder) -> Access {
  details = file_details.metadata_of(folder)
  acl = match FileInfo.get_attribute(folder.handle, acl_attribute) {
    :ok(bytes) => some(codec.hex(bytes))
    :failed(:missing | :unsupported) => none
    :failed(reason) => fail folder.error("", reason)
  }

  Access { group: details.group, mode: details.mode, acl }
}

// Returns false if the folder is left open to its owner alone instead.
pub fn give_or_close(folder: io.Folder, wanted: Access?) -> Bool {
  claim never uses files except [files.read, file_details.set_metadata, FileControl.set_attribute]

  // A disk can ignore a change, and a new folder can inherit an access control list.
  claim if succeeds {
    any access_of returned found {
      if result { found == wanted } else { found.is_owners_alone() }
    }
  }

  if wanted is some(access) {
    give(folder, access) catch io.Error { reason: :denied | :unsupported | :invalid, .. } {}
    if access_of(folder) == access { return true }
  }

  file_details.set_metadata(folder, mode: 0o700)
  if not access_of(folder).is_owners_alone() { fail folder.error("", :unsupported) }
  false
}

fn give(folder: io.Folder, access: Access) {
  file_details.set_metadata(folder, mode: access.mode, group: access.group)
  list = access.acl else return
  bytes = codec.from_hex(list) else fail folder.error("", :invalid)
  if FileControl.set_attribute(folder.handle, acl_attribute, bytes) is :failed(reason) {
    fail folder.error("", reason)
  }
}

// A draft is a new folder that hasn't got its real name yet. This gives it the owner and
// permissions of an old one.
import file_details
import io
import unix { FileInfo, Metadata, ProcessControl }
import ./outcomes

// A new folder has this name until its owner and permissions are right.
pub const name = ".refile-draft"

const setgid_bit = 0o2000

// Whether a path below the top of the tree ends in that name.
pub fn has_name(path: Str) -> Bool { path.ends_with("/{name}") }

// It's false of a folder that this user can't read, and of anything that isn't a folder.
pub fn is_seen_empty(root: io.Folder, path: Str) -> Bool {
  inside = root.list_names(path) catch e {
    if not outcomes.is_about_one_path(e) { fail e }
    return false
  }

  inside.is_empty()
}

// Returns a draft with the model's owner and permissions, or none if something else has the name.
pub fn prepare(parent: io.Folder, model: io.Folder) -> io.Folder? {
  wanted = file_details.metadata_of(model)
  draft = try create_empty(parent, 0o700)
  inherited = file_details.metadata_of(draft)
  copy_access(model, draft)

  can_inherit = is_setgid(wanted) and is_setgid(inherited) and inherited.group == wanted.group
  if not can_inherit or is_setgid(file_details.metadata_of(draft)) { return draft }

  // Linux clears the setgid bit when a user outside the group sets a mode or an ACL, and folders
  // below would then lose the group. So such a user has to make it with its final mode.
  second = try create_empty(parent, wanted.mode & ~setgid_bit)
  copy_access(model, second)
  second
}

fn is_setgid(folder: Metadata) -> Bool { (folder.mode & setgid_bit) != 0 }

// Returns none unless the draft is new. Anyone who can write in the parent can give its name to
// someone else's folder, which mustn't get a new owner.
fn create_empty(parent: io.Folder, mode: Int) -> io.Folder? {
  // In a sticky folder, removing another user's is denied even if it isn't empty.
  _ = parent.remove_folder_if_empty(name, durable: false) catch e {
    if e.reason is not :denied or is_seen_empty(parent, name) { fail e }
  }

  // Folder.make_folders would accept one that's already there, and take the umask off the mode.
  umask = ProcessControl.umask(0)
  made = Fs.mkdir(parent.handle.entry(name), :mode(mode))
  _ = ProcessControl.umask(umask)
  match made {
    :done => {}
    :failed(:exists) => return none
    :failed(reason) => fail parent.error(name, reason)
  }

  // Another may have been swapped in before it was opened.
  draft = parent.subfolder(name)
  if draft.list_names().is_empty() { draft } else { none }
}

fn copy_access(model: io.Folder, made: io.Folder) {
  wanted = file_details.metadata_of(model)

  // copy_permissions sets the owners too, but it takes a disk fault for a refusal.
  file_details.set_metadata(made, group: wanted.group) catch e { fail_unless_refused(e) }
  file_details.set_metadata(made, user: wanted.user) catch e { fail_unless_refused(e) }

  // Even setting what's already right may clear the setgid bit.
  found = file_details.metadata_of(made)
  if found.group == wanted.group and found.mode == wanted.mode and acl_of(made) == acl_of(model) {
    return
  }

  if file_details.copy_permissions(model, made) {
    file_details.set_metadata(made, mode: wanted.mode)  // This adds the setgid and sticky bits.
  } else {
    file_details.set_metadata(made, mode: wanted.mode & 0o700)  // Its group isn't its model's.
  }
}

fn acl_of(folder: io.Folder) -> List<u8>? {
  match FileInfo.get_attribute(folder.handle, "system.posix_acl_access") {
    :ok(acl) => acl
    :failed(:missing | :unsupported) => none
    :failed(reason) => fail folder.error("", reason)
  }
}

// This user may not give a folder that owner, or the disk can't record it.
fn fail_unless_refused(e: io.Error) {
  if e.reason is not :denied | :invalid | :unsupported { fail e }
}

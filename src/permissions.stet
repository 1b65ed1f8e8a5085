// Gives a copy of an image its original's permissions, on the way to cold storage or back.
import file_details { set_metadata }
import io
import system { OpenFile }
import unix { FileControl, FileInfo }

const acl_attribute = "system.posix_acl_access"

// ENOSYS, the answer of a FUSE disk that has no such call. `io.Error` doesn't tell it from EIO.
const not_implemented = 38

// Gives the draft the original's read, write and execute bits, or fails. It gets the ACL, the group
// and the owner too, as far as this user and the disk allow.
pub fn give(original: io.File, draft: OpenFile) {
  claim never uses files except [
    files.read,
    file_details.set_metadata,
    file_details.copy_permissions,
    FileControl.set_attribute,
  ]

  was = file_details.metadata_of(original)

  // `copy_permissions` sets these too, but takes a failing disk for a refusal.
  unless_refused(() => set_metadata(draft, group: was.group))
  unless_refused(() => set_metadata(draft, user: was.user))
  unless_refused(() => {
    // It gives up without the group, but the user can still give the ACL and the mode.
    if not file_details.copy_permissions(original, draft) { copy_acl(original, draft) }
  })

  mode = was.mode & 0o777
  if file_details.metadata_of(draft).mode != mode { set_metadata(draft, mode: mode) }
}

fn copy_acl(original: io.File, draft: OpenFile) {
  acl = match FileInfo.get_attribute(original.handle, acl_attribute) {
    :ok(found) => found
    :failed(:missing) => return
    :failed(reason) => fail original.error(reason)
  }

  if FileControl.set_attribute(draft, acl_attribute, acl) is :failed(reason) {
    fail original.error(reason)
  }
}

// Goes on if the user may not make the change, or the disk can't hold it, but not if the disk is
// failing. An ID that has no meaning on the disk is `invalid`.
pub fn unless_refused(change: fn() fails io.Error) {
  FileInfo.forget_causes()
  change() catch e {
    is_refused = e.reason is :denied | :unsupported | :invalid
      or FileInfo.take_cause(e.reason)?.number == not_implemented
    if not is_refused { fail e }
  }
}

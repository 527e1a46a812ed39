// Saves the forecast. This is the only module that writes a file.
//
// A forecast is private if the file that it was opened from was, as `is_private_file` decides at
// the start. A file that a save creates for it is then its owner's alone, and one that's already
// there keeps its permissions.
import file_details
import io
import ./app { App }
import ./forecast_file

// The file holds something that this run neither read nor wrote.
type Conflict {}

// There's no file yet, and one with the usual permissions would expose a private forecast.
type WouldExpose {}

// Whether its owner, its group or the others can't read a file. If that's not known, it's private.
pub fn is_private_file(path: Path) -> Bool {
  details = file_details.metadata(path, follow: true) catch _ { none }
  not (details is some(file) and (file.mode & 0o444) == 0o444)
}

// Fails if `path` is a folder, or its folder doesn't exist. Other trouble is left for a save to
// find.
pub fn check_path(path: Path) {
  found = io.stat(path) catch _ { return }
  if found?.kind is some(:folder) { fail io.error(path, :is_folder) }
  if path.display().ends_with("/") { fail io.error(path, :missing) }

  // Unlike a stat of the folder, this needs no access beyond `path`.
  if FileInfo.open_parent(path, :read) is :failed(reason) and reason is :missing | :not_folder {
    fail io.error(path, reason)
  }
}

// Returns whether it saved. If not, the screen says why, or asks whether to replace the file.
pub fn save(edit app: App, path: Path, may_replace: Bool = false) -> Bool {
  spec earlier = old app
  claim identical(app.book.plan, earlier.book.plan)
  claim before write(to, _, known, replaces, is_private) {
    identical(to, path)
      and known == earlier.file_text.value
      and replaces == may_replace
      and is_private == earlier.is_private
  }

  // Work counts as saved only once it's been written.
  claim if result {
    identical(app.book.saved, app.book.plan)
      and app.file_text.value == forecast_file.updated(earlier.file_text.value, earlier.book.plan)
      and any write(_, written, _, _) returned _ { written == app.file_text.value }
  } else {
    identical(app.book, earlier.book) and app.file_text == earlier.file_text
  }

  // A write that fails may have replaced the file all the same. One that stops to ask hasn't.
  claim app.has_failed_save
    == (not result and (earlier.has_failed_save or write failed io.Error(_)))

  // So once the disk has been touched, nothing but success lets the user quit unasked.
  claim result or write failed Conflict(_) or app.has_unsaved_changes()

  app.mode = :browsing
  text = forecast_file.updated(app.file_text.value, app.book.plan)
  write(path, text, app.file_text.value, may_replace, app.is_private) catch e {
    match e {
      Conflict(_) => app.mode = :confirming_replace
      io.Error(problem) => app.mark_not_saved(problem)
    }

    return false
  }

  app.mark_saved(text)
  true
}

// Only a missing file is made private, and that can't be chosen beforehand: another program may
// create or remove the file before this one gets its turn. `io.update` would then create it for all
// to read, or `io.update_private` would change someone else's permissions. So each looks during its
// turn, and since a closure can only call off an update by failing, `WouldExpose` does that.
fn write(path: Path, text: Str, known: Str, may_replace: Bool, is_private: Bool) {
  claim if succeeds { io.update returned _ or create_private returned _ }
  claim never uses files except [io.update, create_private]
  claim before io.update(to) { identical(to, path) }
  claim before create_private(to, written) {
    is_private and identical(to, path) and written == text
  }

  io.update(path, wait: 5s, found => {
    claim if succeeds { result == text.bytes }

    // Nobody else's work is lost without leave, a private forecast gets no new file here, and
    // nothing else stops the save.
    claim succeeds
      == if found is none {
        not is_private
      } else {
        may_replace or found == known.bytes or found == text.bytes
      }

    if found is none and is_private { fail WouldExpose {} }

    // The file may have the new text already, if an earlier save failed only at its last step.
    is_foreign = found is some(bytes) and bytes != known.bytes and bytes != text.bytes
    if is_foreign and not may_replace { fail Conflict {} }
    copy text.bytes
  }) catch WouldExpose(_) {
    create_private(path, text)
  }
}

// This would change the permissions of a file that's there, so it stops if one has just appeared.
fn create_private(path: Path, text: Str) {
  claim if succeeds { io.update_private returned _ }
  claim before io.update_private(to) { identical(to, path) }

  io.update_private(path, wait: 5s, found => {
    claim succeeds == (found is none)
    claim if succeeds { result == text.bytes }

    if found is not none { fail Conflict {} }
    copy text.bytes
  })
}

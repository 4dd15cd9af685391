// The client's file, which they may save at any moment without taking any lock of ours.
import file_changes
import file_details
import io

// `folder` is beside the sheet, and has all that this program keeps for it.
pub type SheetFile { path: Path, pub readonly folder: Path }

pub fn SheetFile.open(given: Path) -> SheetFile {
  // A link has to stay a link, and to share its answers and its lock with the file it leads to.
  path = file_details.resolve_link(given)
  _ = file_details.open_regular_file(path)
  folder: Path = "{path}.fill"
  io.make_private_folders(folder)
  SheetFile { path, folder }
}

pub fn SheetFile.read(self) -> List<u8> { io.read(@path) }

// Puts `filled` in place of `original`, or fails with `changed` if the sheet no longer holds that.
pub fn SheetFile.replace(self, original: [u8], filled: [u8]) {
  file_changes.Snapshot { bytes: copy original }.replace_if_unchanged(@path, filled)
}

// The client's file, which they may save at any moment without taking any lock of ours.
//
// Comparing the file and then renaming over it would lose a save that came between the two. So the
// filled sheet is written to a spare file, which trades places with the sheet in one step. The file
// that comes out is only removed once it's known to hold nothing new.
//
// A column's ledger has to change if and only if the sheet does. Otherwise a crash could make our
// answer look typed, or a typed value look like ours. So the next ledger is saved after the spare
// and before the swap. If the swap didn't happen or was undone, that ledger is removed before the
// spare is. One that outlasts its spare is therefore true of the sheet, and is adopted.
//
// Whoever can save the sheet can also plant links beside it, at any moment. So every file that's
// read, written, renamed or removed here is named from the sheet's open folder, whose calls follow
// no link. Paths are only used where no file can be harmed: to find the sheet and make SHEET.fill,
// to see where their names lead now, to ask for access, and to list or sync the sheet's folder.
import file_details
import io
import system
import unix { FileInfo }
import ./digest { digest }
import ./ledger_id { LedgerId }

pub type SheetFile {
  given: Path,        // the name that the user gave, which may be a link
  path: Path,         // the file that it led to when the run began
  parent: io.Folder,  // the folder that holds that file
  name: Text,         // the file's name in `parent`

  // SHEET.fill as it was when the run began, even if it has been moved since. The journal and its
  // lock are in it. Here it's only listed and checked, and its files are reached by `own_file`.
  pub readonly folder: io.Folder,
}

// The client saved two versions, and neither is known to include the other.
pub data Conflict { kept_as: Text }

pub Conflict is Shown {
  fn text(self) -> LogLine {
    "the sheet was saved twice while it was being replaced, so compare it with {@kept_as}"
  }
}

// What a ledger is to become if the sheet is replaced. With no contents, it's erased.
pub data NextLedger { id: LedgerId, contents: List<u8>? }

const spare_prefix = "spare-"
const ledger_prefix = "keys-"
const next_ledger_prefix = "next-keys-"

pub fn SheetFile.open(given: Path) -> SheetFile {
  // A link has to stay a link, and to share its answers and its lock with the file it leads to.
  path = file_details.resolve_link(given)
  _ = file_details.open_regular_file(path)
  file_name = path.name() else panic("a regular file has a name")
  name = system.decode_file_name(file_name.bytes)
  parent = io.Folder.open_to_edit(parent_of(path))
  folder_name = "{name}.fill"
  if parent.stat(folder_name)?.kind == :link { fail parent.error(folder_name, :link) }
  io.make_private_folders("{path}.fill")
  folder = parent.subfolder(folder_name)

  // A link would be refused when it was read, but by then the run may have changed something.
  for entry in folder.list() {
    is_ledger = entry.name.starts_with(ledger_prefix) or entry.name.starts_with(next_ledger_prefix)
    if is_ledger and entry.stat.kind is :link { fail folder.error(entry.name, :link) }
  }

  SheetFile { given, path, parent, name, folder }
}

fn parent_of(path: Path) -> Path { path.parent() else "." }

// The name in `parent` of a file in SHEET.fill. A swap needs both of its names to start from one
// folder. And a call by this name looks SHEET.fill up afresh, so nothing is written in a folder
// that has been moved away, or through a link that has taken its place.
fn SheetFile.own_file(self, name: Str) -> Text { "{@name}.fill/{name}" }

// Fails with `busy` or `changed` if the client is in the middle of a save.
pub fn SheetFile.read(self) -> List<u8> {
  @check_names()
  @read_whole(@name)
}

// Another file would have its own answers and its own lock.
fn SheetFile.check_names(self) {
  if file_details.resolve_link(@given).display() != @path.display() {
    fail io.Error { path: "{@given} (leads to another file now)", reason: :changed }
  }

  @check_folder()
}

// An open folder can still be used once it has been moved away, but later runs wouldn't look there.
pub fn SheetFile.check_folder(self) {
  claim never uses files except [files.read]

  now = io.stat("{@path}.fill")
  if not is_same_file(now, @folder.stat()) { fail @folder.error("", :changed) }
}

fn is_same_file(first: system.Stat?, second: system.Stat?) -> Bool {
  first is some(one) and second is some(other) and one.is_same_file(other)
}

// This does nothing in a folder that can't be read, such as a drop folder.
fn SheetFile.sync_sheet_name(self) { io.sync_parent(@path) }

// A sheet that can't be read isn't known to hold anything.
pub fn SheetFile.is_known_to_hold(self, contents: [u8]) -> Bool {
  (@read() == contents) catch _ { false }
}

fn SheetFile.read_whole(self, name: Str) -> List<u8> {
  // A save that ended during the read would have left half a sheet, so it has to look unchanged.
  claim before io.Folder.read(_, _, _) { io.Folder.stat(_, name) returned _ }
  claim if succeeds {
    (after io.Folder.read returned _ { io.Folder.stat(_, name) returned _ })
      and last io.Folder.stat(_, name) returned latest
      and every io.Folder.stat returned seen { seen == latest }
  }

  before = @parent.stat(name)
  contents = @parent.read(name)
  if @parent.is_open_for_writing(name) == true {
    path = @parent.name_of(name)
    fail io.Error { path: "{path} (open for writing in another program)", reason: :busy }
  }

  if @parent.stat(name) != before { fail @parent.error(name, :changed) }
  contents
}

// A ledger can only change along with the sheet by having a next one renamed over it. So an erased
// ledger is an empty file, which the functions below treat as a missing one.
const erased: [u8] = []

// Call `recover` first, or this may be the ledger from before the last `replace`.
pub fn SheetFile.read_ledger(self, id: LedgerId) -> List<u8>? {
  claim never uses files except [files.read]

  contents = @parent.read(@ledger(id)) catch io.Error { reason: :missing, .. } { return none }
  if contents == erased { none } else { contents }
}

pub fn SheetFile.ledger_ids(self) -> List<LedgerId> {
  claim never uses files except [files.read]

  @folder.list().filter_map(entry => {
    if entry.stat.size == erased.size { none } else { id_after(ledger_prefix, entry.name) }
  })
}

pub fn SheetFile.save_ledger(self, id: LedgerId, contents: [u8]) {
  claim never uses files except [io.Folder.save]
  claim before io.Folder.save(_, path, _, _, _) { path == @ledger(id) }

  @parent.save(@ledger(id), contents)
}

pub fn SheetFile.move_ledger(self, from: LedgerId, to: LedgerId) {
  claim never uses files except [io.Folder.rename]
  claim before io.Folder.rename(_, source, target, _, _) {
    source == @ledger(from) and target == @ledger(to)
  }

  @parent.rename(@ledger(from), @ledger(to))
}

fn SheetFile.ledger(self, id: LedgerId) -> Text { @own_file("{ledger_prefix}{id.text}") }

fn SheetFile.next_ledger(self, id: LedgerId) -> Text { @own_file("{next_ledger_prefix}{id.text}") }

fn SheetFile.next_ledger_ids(self) -> List<LedgerId> {
  @folder.list_names().filter_map(name => id_after(next_ledger_prefix, name))
}

fn id_after(prefix: Str, file_name: Str) -> LedgerId? {
  LedgerId { text: try file_name.strip_prefix(prefix) }
}

fn SheetFile.adopt_next_ledger(self, id: LedgerId) {
  // A power cut mustn't undo the sheet's change and keep the ledger's.
  @sync_sheet_name()
  @parent.rename(@next_ledger(id), @ledger(id))
}

spec fn SheetFile.is_scratch(self, path: Str) -> Bool {
  path == @draft() or any id: LedgerId { path == @next_ledger(id) }
}

// Puts `filled` in place of `original`, or fails with `changed` if the sheet no longer holds that.
// `next` replaces its column's ledger, but only if the sheet is replaced.
// Only one run at a time may call this or `recover`.
pub fn SheetFile.replace(self, original: [u8], filled: [u8], next: NextLedger? = none) {
  claim before io.Folder.remove(_, removed, _) {
    @is_scratch(removed) or @is_safe_to_remove(removed)
  }

  claim before SheetFile.swap_in(_, versions, _, _, _) {
    versions.original == digest(original) and versions.filled == digest(filled)
  }

  // Nothing but `filled` and `next` is written, and never in place.
  claim before io.Folder.stage(_, _, data, at, _, durable, _) {
    data == filled and at == @draft() and durable
  }

  claim before io.Folder.save(_, path, data, _, durable) {
    next is some(ledger)
      and path == @next_ledger(ledger.id)
      and data == (ledger.contents else [])
      and durable
  }

  claim never uses files except [
    files.read,
    FileInfo.check_access,
    io.Folder.is_open_for_writing,
    io.Folder.stage,
    io.Folder.save,
    io.Folder.rename_new,
    io.Folder.swap,
    io.Folder.rename,
    io.Folder.sync,
    io.sync_parent,
    io.Folder.remove,
  ]

  // A rename can't be undone, so the sheet has to have been compared.
  claim before io.Folder.rename(_, source, target, _, _) {
    (any id: LedgerId { source == @next_ledger(id) and target == @ledger(id) })
      or (last SheetFile.read_whole(_, @name) returned seen and seen == original)
  }

  @check_names()

  // A swap only needs the folder to be writable, so it would go around a read-only sheet.
  if FileInfo.check_access(@path, :write) is :failed(reason) { fail io.error(@path, reason) }

  versions = Versions { original: digest(original), filled: digest(filled) }
  @swap_in(versions, original, filled, next) catch e {
    @recover()
    fail e
  }

  if next is some(ledger) { @adopt_next_ledger(ledger.id) }
}

// The digests of a sheet before and after it was filled. They're in the spare file's name, so that
// even after a crash, any other contents are known to be the client's.
type Versions { original: Text, filled: Text }

// Returns none for a link, and for a file that's missing, being written or denied.
fn SheetFile.digest_of(self, name: Str) -> Text? {
  contents = @read_whole(name) catch io.Error {
    reason: :link | :missing | :busy | :changed | :denied,
    ..,
  } {
    return none
  }

  digest(contents)
}

fn SheetFile.draft(self) -> Text { @own_file("draft") }

fn SheetFile.spare(self, versions: Versions) -> Text {
  @own_file("{spare_prefix}{versions.original}-{versions.filled}")
}

// When the file was last read, it held nothing new of the client's.
spec fn is_one_of(spare: Str, versions: Versions) -> Bool {
  last SheetFile.digest_of(_, spare) returned some(held)
    and (held == versions.original or held == versions.filled)
}

// Since any swap, the spare has been read, and the sheet's name has been synced.
spec fn SheetFile.is_safe_to_remove(self, spare: Str) -> Bool {
  SheetFile.digest_of(_, spare) returned some(_)
    and io.sync_parent(@path) returned _
    and after io.Folder.swap returned true {
      SheetFile.digest_of(_, spare) returned some(_) and io.sync_parent(@path) returned _
    }
}

fn SheetFile.swap_in(self, versions: Versions, original: [u8], filled: [u8], next: NextLedger?) {
  claim before io.Folder.remove(_, removed, _) { is_one_of(removed, versions) }

  // Both files are on the disk before they trade places. If a power cut could damage either, what
  // was left of it would pass for a client's save.
  claim before io.Folder.swap(_, incoming, outgoing, _) {
    io.Folder.rename_new(_, _, incoming, true, _) returned _
      and io.Folder.sync(_, outgoing) returned _
  }

  // A spare that was only partly written would pass for a client's save, so it starts as a draft.
  spare = @spare(versions)
  @parent.stage(@name, filled, at: @draft())
  @parent.rename_new(@draft(), spare)
  if next is some(ledger) {
    @parent.save(@next_ledger(ledger.id), ledger.contents else erased)
  }

  @parent.sync(@name)  // Most editors don't.

  if @read() != original { fail io.error(@path, :changed) }

  // A sync here would give a save time to arrive. On a disk that can't swap, such as NFS, that
  // comparison is all that can be done.
  if not @parent.swap(spare, @name, durable: false) { return @parent.rename(spare, @name) }

  if @digest_of(spare) != versions.original { fail io.error(@path, :changed) }
  @discard(spare)
}

// Clears up after a `replace` that failed or was killed.
pub fn SheetFile.recover(self) {
  claim never uses files except [
    files.read,
    io.Folder.is_open_for_writing,
    io.Folder.rename_new,
    io.Folder.swap,
    io.Folder.rename,
    io.sync_parent,
    io.Folder.remove,
  ]

  claim before io.Folder.remove(_, removed, _) {
    @is_scratch(removed) or @is_safe_to_remove(removed)
  }

  @parent.remove(@draft())
  for name in @folder.list_names() {
    digests = name.strip_prefix(spare_prefix) else continue
    (original, some(filled)) = digests.cut('-') else continue
    @settle(Versions { original, filled })
  }

  for id in @next_ledger_ids() { @adopt_next_ledger(id) }
}

// Gets rid of a spare file, without losing a save of the client's that's in it.
fn SheetFile.settle(self, versions: Versions) {
  claim before io.Folder.remove(_, removed, _) {
    @is_scratch(removed) or is_one_of(removed, versions)
  }

  spare = @spare(versions)
  held = @digest_of(spare)
  if held == versions.original { return @discard(spare) }
  if held == versions.filled {
    // On a disk that can't swap, a power cut during the rename may leave the file with both names.
    is_the_sheet = is_same_file(@parent.stat(spare), @parent.stat(@name))
    return if is_the_sheet { @discard(spare) } else { @abandon(spare) }
  }

  // Their save goes back, unless they've saved again since. That can happen during this swap too.
  // A link may have been planted here, and in the sheet's place it would have another file filled.
  is_link = @parent.stat(spare)?.kind == :link
  if not is_link and @digest_of(@name) == versions.filled and @parent.swap(spare, @name) {
    if @digest_of(spare) == versions.filled { return @abandon(spare) }
  }

  // Either version may have our answers in it, so the next ledger is kept.
  kept: Path = "{parent_of(@path)}/{@keep_beside(spare)}"
  fail Conflict { kept_as: kept.display() }
}

fn SheetFile.discard(self, spare: Str) {
  // The swap may not be on the disk yet, and it has to get there before the removal does.
  @sync_sheet_name()
  @parent.remove(spare)
}

// The spare holds the filled sheet, so none of its answers has been written after all.
fn SheetFile.abandon(self, spare: Str) {
  @sync_sheet_name()
  for id in @next_ledger_ids() { @parent.remove(@next_ledger(id)) }
  @parent.remove(spare)
}

fn SheetFile.kept_version(self, number: Int) -> Text { "{@name}.conflict-{number}.csv" }

fn SheetFile.keep_beside(self, spare: Str) -> Text {
  // A run carries on after a disk error, so the spare has to be there for the next `recover`.
  claim if fails { last io.Folder.exists(_, spare) returned true }

  var number = 1
  loop {
    kept = @kept_version(number)
    @parent.rename_new(spare, kept) catch e {
      if e.reason is :exists {
        number += 1
        continue
      }

      // If it moved and only its sync failed, no later `recover` could report the conflict.
      is_known_to_remain = @parent.exists(spare) catch _ { false }
      if is_known_to_remain { fail e }
    }

    return kept
  }
}

// The names of the versions that conflicts have left beside the sheet.
pub fn SheetFile.kept_versions(self) -> List<Text> {
  claim never uses files except [files.read]

  prefix = "{@name}.conflict-"
  names = io.list_names(parent_of(@path)) catch io.Error { reason: :denied, .. } {
    // A drop folder can be written to, but not listed, so try the numbers in turn.
    var count = 0
    while @parent.exists(@kept_version(count + 1)) { count += 1 }
    return List.filled_by(count, index => @kept_version(index + 1))
  }

  names.filter(name => name.strip_prefix(prefix)?.strip_suffix(".csv")?.to_u64() is not none)
}

// Reads the drafts on all cores.
import cores
import io
import ./index { Index }
import ./layout { HeadingLevel }
import ./listing { Draft, Listing }
import ./skips { Skips }
import ./tally { Share, Tally }
import ./terms { Terms }

// The file that holds the familiar list or the list of terms. It isn't a draft, even if it's kept
// with them.
pub data ListFile { path: Path, text: Text }

pub fn ListFile.read(path: Path) -> ListFile {
  claim if succeeds { not result.text.bytes.has(0) }

  text = io.read_text(path)
  if has_utf16(text) { fail io.error(path, :not_utf8) }
  ListFile { path, text }
}

// UTF-16 can pass for UTF-8, and would seem to have no acronyms. It may start anywhere, as when
// PowerShell has added to a file.
fn has_utf16(contents: [u8]) -> Bool { contents.has(0) }

spec fn has_lf_after_each_cr(contents: [u8]) -> Bool {
  every at, byte in contents {
    if byte == '\r' { at + 1 < contents.size and contents[at + 1] == '\n' }
  }
}

simd fn has_lone_cr(contents: [u8]) -> Bool {
  claim result == not has_lf_after_each_cr(contents)

  for at in 1..contents.size {
    if (contents[at - 1] == '\r') & (contents[at] != '\n') { return true }
  }

  contents.last() == '\r'
}

// Why a draft can't be checked. Lines that end in a CR alone would be read as one.
pub type DraftError = unreadable(io.Error) | lone_cr(path: Text)

// What the command line says about how to read the drafts. `lists` has those that may be among
// them.
pub data ReadOptions {
  lists: [ListFile],
  agreed: read Terms,
  skips: read Skips,
  level: HeadingLevel,
}

fn ReadOptions.list_paths(self) -> List<Path> { @lists.map(list => list.path) }

// Finds the drafts, names the other files, and returns what each core found. Fails if any
// draft can't be read.
pub fn read_all(top: Path, options: ReadOptions) -> (Listing, List<Share>) {
  claim if succeeds { last read_listed returned _ }

  // It takes the exact listing to read a single draft, to look in a folder with a name such as
  // "old.md", and to say what's wrong.
  read_by_name(top, options) catch _ {
    found = listing.exact(top, options.list_paths())
    log_other_files(found)

    // This listing has left the lists out already.
    shares = read_listed(found, ReadOptions { ..options, lists: [] })
    (found, shares)
  }
}

fn read_by_name(top: Path, options: ReadOptions) -> (Listing, List<Share>) {
  found = listing.by_name(top, options.list_paths())
  shares = read_listed(found, options)
  log_other_files(found)
  (found, shares)
}

fn log_other_files(found: Listing) {
  for name in found.other_files {
    Log.line("acronyms: skipped {name}, which isn't .md or .txt")
  }
}

// Deals the batches to the cores in order, until they run out or one fails.
type Dealer { count: Size, next: Size = 0, is_stopped: Bool = false }

locked port Deals = Dealer { take_batch, stop }

fn Dealer.take_batch(edit self) -> Size? {
  if @next == @count or @is_stopped { return none }
  @next += 1
  @next - 1
}

fn Dealer.stop(edit self) { @is_stopped = true }

type Outcome = finished(Share) | failed(batch: Size, error: DraftError)

fn read_listed(found: Listing, options: ReadOptions) -> List<Share> {
  claim if succeeds { shares_of returned _ }

  bounds = batch_bounds(found)
  count = bounds.size - 1
  with Deals = Dealer { count } {
    cores_used = List.filled(min(count, cores.count()), 0)
    shares_of(cores.map(cores_used, _ => read_share(found, bounds, options)))
  }
}

// Reads batches on one core, for as long as there are any.
fn read_share(found: Listing, bounds: [Draft], options: ReadOptions) -> Outcome {
  // A core that couldn't read a draft says so.
  claim if result is :finished(_) { read_draft never failed }

  // Each batch that it takes is kept, unless it fails.
  claim after Deals.take_batch() returned some(taken) {
    result is :failed(_, _) or Tally.end_batch(number: taken) called
  }

  var tally = Tally(options.agreed, options.skips), index = Index("")
  while Deals.take_batch() is some(number) {
    found.each_draft(bounds[number], bounds[number + 1], (draft, name) => {
      read_draft(edit tally, edit index, draft, name, found.path_of(name), options)
    }) catch error {
      Deals.stop()
      return match error {
        io.Error(inner) => :failed(number, :unreadable(inner))
        DraftError(inner) => :failed(number, inner)
      }
    }

    tally.end_batch(number)
  }

  :finished(tally.into_share())
}

// If several cores failed, it reports the earliest batch, so that every run names the same draft.
fn shares_of(take outcomes: List<Outcome>) -> List<Share> {
  claim succeeds == outcomes.all(outcome => outcome is :finished(_))
  claim if succeeds { result.size == outcomes.size }

  var shares = List<Share>(), first: (Size, DraftError)? = none
  for outcome in take outcomes {
    match take outcome {
      :finished(share) => shares.push(share)
      :failed(batch, error) => if first is none or first is some((earlier, _)) and batch < earlier {
        first = (batch, error)
      }
    }
  }

  if first is some((_, error)) { fail error }
  shares
}

// What the report says of a batch is written at once, so it should be large, but fit in a cache.
const most_drafts_in_batch = 64

// Smaller folders get smaller batches, so that long drafts are spread over the cores too.
const wanted_batches = 256

// Returns where each batch starts in the listing, and where the last one ends.
fn batch_bounds(found: Listing) -> List<Draft> {
  size = (found.names.count("\0") / wanted_batches).clamp(1, most_drafts_in_batch)
  var bounds = List<Draft>(), count = 0
  found.each_draft(0, found.names.size, (draft, _) => {
    if count % size == 0 { bounds.push(draft) }
    count += 1
  })

  bounds + [found.names.size]
}

const byte_order_mark = "\u{feff}"

fn read_draft(
  edit tally: Tally,
  edit index: Index,
  draft: Draft,
  name: Str,
  path: Path,
  options: ReadOptions,
) {
  // A draft is never passed over, unless it's one of the lists.
  claim if succeeds {
    io.read(path, _) returned _
      and (Tally.add_draft(draft: draft) called or io.is_same_file returned true)
  }

  // No draft that's checked has the zeros of UTF-16.
  claim before Tally.add_draft(_, _, _, _, _) {
    any io.read(_, _) returned read { not read.has(0) }
  }

  // Each line of a draft that's checked ends in LF, so none runs into the next.
  claim before Tally.add_draft(_, _, _, _, _) {
    any io.read(_, _) returned read { has_lf_after_each_cr(read) }
  }

  var contents = io.read(path)
  for list in options.lists {
    if contents == list.text.bytes and io.is_same_file(path, list.path) { return }
  }

  if has_utf16(contents) { fail io.error(path, :not_utf8) }
  if has_lone_cr(contents) { fail DraftError.lone_cr(path.display()) }
  if contents.starts_with(byte_order_mark) { contents.remove_range(0, byte_order_mark.size) }
  if not index.load(contents) { fail io.error(path, :not_utf8) }

  tally.add_draft(
    draft,
    name,
    index,
    if listing.is_markdown(name) { :markdown(options.level) } else { :plain_text },
  )
}

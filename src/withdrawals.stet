// A piece is a router's name, or ROUTER:PORT. It's out of service while anything in the lock folder
// has its record's name, so damage to a record can't put it back. The contents are only for people.
import codec
import file_details
import io
import sha256
import system
import time
import ./arrangement { Arrangement, avoids }
import ./lab { Lab, Plug }
import ./locks

// Who withdrew some pieces, when and why.
pub data Note { user: Text, time: Moment, reason: Text }

// A withdrawn piece, and the line that `status` shows for it.
pub data Record { piece: Text, line: Text }

// What's out of service in one lab, as positions in it.
pub data Withdrawn { routers: Set<Size> = Set(), cables: Set<Size> = Set() }

pub fn Withdrawn.spares(self, arrangement: Arrangement) -> Bool {
  avoids(arrangement.routers, @routers) and avoids(arrangement.cables, @cables)
}

const suffix = ".withdrawn"

const kept_in_names =
  ascii_set_where(b => b.is_letter() or b.is_digit() or b is '.' | '-' | '_' | ':')

// Linux allows a file's name 255 bytes, but a port's can be any length. A name that's too long ends
// with a hash, after a '+' that no other name has.
fn file_name(piece: Str) -> Text {
  stem = piece.percent_encode(kept_in_names)
  room = 255 - suffix.size
  if stem.size <= room { return stem + suffix }
  hash = "+{codec.hex(sha256.sha256(piece))}"
  "{stem.first_bytes(room - hash.size)}{hash}{suffix}"
}

// This asks for the name itself, since a listing may miss one that's being replaced.
pub fn is_withdrawn(folder: io.Folder, piece: Str) -> Bool {
  file_details.metadata_in(folder, file_name(piece)) is not none
}

// Returns the pieces that have records among the folder's `names`.
pub fn with_records(names: [Text], pieces: [Text]) -> List<Text> {
  listed = Set.of(names)
  pieces.filter(piece => listed.has(file_name(piece)))
}

pub fn without_records(names: [Text], pieces: [Text]) -> List<Text> {
  listed = Set.of(names)
  pieces.filter(piece => not listed.has(file_name(piece)))
}

// Tells one record of a piece from a later one, which may be given the same inode.
pub type Stamp { inode: Int, written: system.FileTime }

// Returns none if the piece is in service.
pub fn stamp(folder: io.Folder, piece: Str) -> Stamp? {
  record = try file_details.metadata_in(folder, file_name(piece))
  Stamp { inode: record.inode, written: record.modified }
}

fn write_record(folder: io.Folder, name: Str, line: Str) {
  _ = locks.with_draft(folder, (file, draft) => {
    file.add("{line}\n")
    file.sync()
    folder.rename(draft, name, durable: false) catch e {
      // A rename can't replace a folder, and removing that first would leave a gap.
      if e.reason is not :is_folder or not folder.swap(draft, name, durable: false) { fail e }
      folder.remove_tree(draft, durable: false)
    }
  })
}

// Each piece changes in one step. Once this returns, they all outlast a power cut.
pub fn withdraw(folder: io.Folder, pieces: [Text], note: Note) {
  when = "{time.format(note.time).first_bytes(19)}Z"
  for piece in pieces {
    line = "{piece} withdrawn by {note.user} at {when}: {note.reason}"
    write_record(folder, file_name(piece), line)
  }

  folder.sync()
}

// Each piece changes in one step here too.
pub fn restore(folder: io.Folder, pieces: [Text]) {
  for piece in pieces { folder.remove_tree(file_name(piece), durable: false) }
  folder.sync()
}

fn record_names(folder: io.Folder) -> Set<Text> {
  Set.of(folder.list_names().filter(name => name.ends_with(suffix)))
}

// Returns what's out of service, counting `others` as if they had records too.
pub fn in_lab(folder: io.Folder, lab: Lab, others: Set<Text>) -> Withdrawn {
  var names = record_names(folder)
  for piece in others { names.add(file_name(piece)) }
  kept_out_by(names, lab)
}

// Returns what will be out of service once these pieces have no records.
pub fn in_lab_once_restored(folder: io.Folder, lab: Lab, pieces: Set<Text>) -> Withdrawn {
  kept_out_by(record_names(folder).difference(Set.of(pieces.map(piece => file_name(piece)))), lab)
}

// A cable is out of service if either of its ports is withdrawn.
fn kept_out_by(names: Set<Text>, lab: Lab) -> Withdrawn {
  var withdrawn = Withdrawn {}
  if names.is_empty() { return withdrawn }
  for position, router in lab.routers {
    if names.has(file_name(router.name)) { withdrawn.routers.add(position) }
  }

  for position, cable in lab.cables {
    if names.has(file_name(lab.port_name(cable.from)))
        or names.has(file_name(lab.port_name(cable.to))) {
      withdrawn.cables.add(position)
    }
  }

  withdrawn
}

// The folder had no record for any of the arrangement's routers, or either port of any of its
// cables.
pub spec fn found_none(lab: Lab, arrangement: Arrangement) -> Bool {
  (every router in arrangement.routers {
    router < lab.routers.size and is_withdrawn(_, lab.routers[router].name) returned false
  })
    and every cable in arrangement.cables {
      cable < lab.cables.size
        and found_none_at(lab, lab.cables[cable].from)
        and found_none_at(lab, lab.cables[cable].to)
    }
}

spec fn found_none_at(lab: Lab, plug: Plug) -> Bool {
  plug.router < lab.routers.size
    and is_withdrawn(_, "{lab.routers[plug.router].name}:{plug.port}") returned false
}

// Returns a router of the arrangement that's withdrawn, or is at one end of a cable that is.
pub fn find_in(folder: io.Folder, lab: Lab, arrangement: Arrangement) -> Size? {
  claim if succeeds and result is none { found_none(lab, arrangement) }

  for router in arrangement.routers {
    if is_withdrawn(folder, lab.routers[router].name) { return router }
  }

  for position in arrangement.cables {
    cable = lab.cables[position]
    if is_withdrawn(folder, lab.port_name(cable.from)) { return cable.from.router }
    if is_withdrawn(folder, lab.port_name(cable.to)) { return cable.to.router }
  }

  none
}

// Returns none if the file can't be read, or isn't one whole line that's safe to print.
fn read_line(folder: io.Folder, name: Str) -> Text? {
  text = folder.read_text(name) catch _ { return none }
  line = try text.strip_suffix("\n")
  if line.chars.any(c => c.is_unsafe_to_print()) { none } else { copy line }
}

// A name that ends with a hash doesn't spell its piece, but its line or the lab may.
fn piece_of(name: Str, line: Text?, lab: Lab) -> Text? {
  guesses: List<Text?> = [
    name.trim_suffix(suffix).percent_decode(),
    line.map(text => copy text.cut(' ').0),
  ]
  for guess in guesses {
    if guess is some(piece) and file_name(piece) == name { return piece }
  }

  lab.pieces().keys().first_where(piece => file_name(piece) == name)
}

// Returns every record, in byte order of the pieces.
pub fn records(folder: io.Folder, lab: Lab) -> List<Record> {
  var found = List<Record>()
  for name in record_names(folder) {
    line = read_line(folder, name)
    piece = piece_of(name, line, lab) else copy name.trim_suffix(suffix)
    start = "{piece} withdrawn by "
    if line is some(text) and text.starts_with(start) {
      found.push(Record { piece, line: text })
    } else if file_details.metadata_in(folder, name) is not none {
      found.push(Record { piece, line: "{start}? at ?: its record can't be read" })
    }
  }

  found.sorted_by(record => record.piece[..])
}

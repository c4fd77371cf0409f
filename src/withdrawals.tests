import system { FakeDisk }
import unix { FileControl }
import ./lab as labs

with Fs, Disk, FileInfo, FileControl = FakeDisk.new()

fn note(reason: Str) -> Note {
  Note { user: "ann", time: Moment.from_ms(1_799_503_500_999), reason }
}

// Withdraws pieces, for a test that doesn't care who did so, when or why.
pub fn write_records(folder: io.Folder, pieces: [Text]) { withdraw(folder, pieces, note("why")) }

fn lines(folder: io.Folder, lab: Str = "") -> List<Text> {
  records(folder, labs.parse(lab)).map(record => record.line)
}

test "a record says who, when and why, and any user can read it" {
  folder = io.Folder.open_or_create("locks")
  Fs.default_umask = 0o077
  withdraw(folder, ["elm"], note("first thoughts, at some length"))
  withdraw(folder, ["elm"], note("bad fan"))
  expect lines(folder) == ["elm withdrawn by ann at 2027-01-09T14:05:00Z: bad fan"]
  expect folder.list_names() == ["elm.withdrawn"]
  expect file_details.metadata_in(folder, "elm.withdrawn")?.mode == 0o666
}

// In byte order. Their files' names are in another.
const awkward: List<Text> = [
  "R",
  "r",
  "r-1",
  "r.lock",
  "r.withdrawn",
  "r:%2F",
  "r:+",
  "r:..",
  "r:/",
  "r:{"/".repeat(999)}0",
  "r:{"/".repeat(999)}1",
  "r:0",
  "r:é",
  "x".repeat(245),
  "x".repeat(246),
  "x".repeat(250),
]

test "each piece has a record of its own, whatever its name" {
  folder = io.Folder.open_or_create("locks")
  withdraw(folder, awkward.reversed(), note("why"))
  expect records(folder, labs.parse("")).map(record => record.piece) == awkward
  expect lines(folder).all(line => line.ends_with(": why"))

  restored = each(awkward)
  restore(folder, [restored])
  expect awkward.filter(piece => not is_withdrawn(folder, piece)) == [restored]
}

type Damage =
  | emptied
  | cut_short
  | garbled
  | escape
  | another
  | private
  | folder
  | pipe
  | broken_link

test "a damaged record keeps its piece out, and can be replaced or removed" {
  folder = io.Folder.open_or_create("locks")
  piece = each(["elm", "elm:et-0/0/1", "elm:{"x".repeat(300)}"])
  withdraw(folder, [piece], note("bad fan"))
  name = file_name(piece)
  whole = folder.read_text(name)
  folder.remove(name)
  match each(Damage.all) {
    :emptied => folder.save(name, "")
    :cut_short => folder.save(name, whole[..whole.size - 2])
    :garbled => folder.save(name, [0xff, '\n'])
    :escape => folder.save(name, whole.replace("bad", "\u{1b}[2J"))
    :another => folder.save(name, whole.replace("elm", "oak"))
    :private => file_details.set_metadata(folder.open_to_write(name), mode: 0o000)
    :folder => folder.make_folders("{name}/stray")
    :pipe => file_details.make_pipe("locks/{name}", 0o666)
    :broken_link => file_details.make_symlink("nowhere", "locks/{name}")
  }

  expect is_withdrawn(folder, piece)
  expect lines(folder, "router elm mx\ncable elm:et-0/0/1 elm:{"x".repeat(300)}")
    == ["{piece} withdrawn by ? at ?: its record can't be read"]
  if each(false, true) {
    withdraw(folder, [piece], note("bad fan"))
    expect folder.read_text(name) == whole
  }

  restore(folder, [piece])
  expect folder.list_names().is_empty()
}

test "a full disk leaves a record as it was, and doesn't stop a restoration" {
  folder = io.Folder.open_or_create("locks")
  withdraw(folder, ["elm"], note("bad fan"))
  before = lines(folder)
  Fs.free_bytes = each(0, 10)
  expect withdraw(folder, [each("elm", "oak")], note("no room")) fails io.Error {
    reason: :full,
    ..,
  }

  expect lines(folder) == before and folder.list_names() == ["elm.withdrawn"]
  restore(folder, ["elm"])
  expect folder.list_names().is_empty()
}

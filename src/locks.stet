// The folder of lock files. A router is taken while anyone has an flock on its file, so other
// programs can take part with flock(1), and the kernel frees whatever a dead process held.
import file_details
import io
import system
import unix { FileControl }

// An exclusive lock, which lasts until this and every copy of its descriptor is closed.
pub type Lock { pub readonly router: Text, pub readonly file: io.File }

pub type Taking = held(List<Lock>) | collided(router: Text)

// A router is unusable while its lock file is there, but this user can't open it for locking.
pub type State = free | taken | unusable(io.Error)

fn file_name(router: Str) -> Text { "{router}.lock" }

// Returns false at once if another lock is in the way.
pub fn try_lock(file: io.File, mode: system.Lock) -> Bool {
  claim if succeeds {
    result == (FileControl.flock(file.handle, mode) returned :done)
  }

  match FileControl.flock(file.handle, mode) {
    :done => true
    :failed(:busy) => false
    :failed(reason) => fail file.error(reason)
  }
}

// Makes a file that every user of the folder can open, whatever our umask. It has a name that
// nobody looks at, until `finish` renames it.
pub fn with_draft(folder: io.Folder, finish: fn(io.File, Str) fails io.Error) -> io.File {
  draft = ".draft-{Random.below(1 << 62).hex(16)}"
  {
    file = folder.create_new(draft, replacing: none)
    file_details.set_metadata(file, mode: 0o666)
    finish(file, draft)
    file
  } catch e {
    folder.remove(draft, durable: false) catch _ {}  // The first failure is the one to report.
    fail e
  }
}

// The file gets its name once `prepare` has finished it. Fails if that name is taken.
fn create(folder: io.Folder, name: Str, prepare: fn(io.File) fails io.Error) -> io.File {
  with_draft(folder, (file, draft) => {
    prepare(file)
    folder.rename_new(draft, name, durable: false)
  })
}

// Makes a file that counts only until it's closed, as it is when its process ends in any way.
pub fn create_live(folder: io.Folder, name: Str, contents: Str) -> io.File {
  // It's locked before it has its name, or it could be taken for dead.
  create(folder, name, draft => {
    if not try_lock(draft, :exclusive) { fail draft.error(:busy) }
    draft.write_at(0, contents)
  })
}

// Reads a file from `create_live`. Returns none if it's dead, and tidies it away if this user may.
pub fn read_if_live(folder: io.Folder, name: Str) -> Text? {
  file = folder.open(name) catch e {
    // A live one is always a plain file.
    if e.reason is :missing | :is_folder | :not_file | :link { return none }
    fail e
  }

  if try_lock(file, :shared) {
    folder.remove(name, durable: false) catch io.Error { reason: :denied, .. } {}
    return none
  }

  file.read_all().utf8_lossy()
}

fn create_lock_file(folder: io.Folder, name: Str) {
  _ = create(folder, name, _ => {}) catch io.Error { reason: :exists, .. } { return }
}

type Opening = opened(io.File) | missing | unusable(io.Error)

// An exclusive lock needs a file that's open for writing. Fails if the fault isn't this file's.
fn open_lock_file(folder: io.Folder, name: Str) -> Opening {
  file = folder.open_to_write(name, create: false) catch e {
    if e.reason is :missing { return :missing }
    if e.reason is not :is_folder | :not_file | :link | :denied | :read_only { fail e }

    // If it's the folder that denies access, this fails too.
    return if file_details.metadata_in(folder, name) is none { :missing } else { :unusable(e) }
  }

  :opened(file)
}

// Linux can only be asked by trying a lock. This one is shared, so that scripts which are looking
// don't mislead each other, and it ends as this returns.
pub fn look(folder: io.Folder, router: Str) -> State {
  name = file_name(router)
  match open_lock_file(folder, name) {
    :opened(file) => if try_lock(file, :shared) { :free } else { :taken }
    :unusable(error) => :unusable(error)
    :missing => {
      create_lock_file(folder, name)
      :free
    }
  }
}

// A lock on a file that has lost its name keeps nobody out.
pub fn still_has_name(folder: io.Folder, file: io.File, name: Str) -> Bool {
  named = file_details.metadata_in(folder, name) else return false
  opened = file_details.metadata_of(file)
  named.device == opened.device and named.inode == opened.inode
}

fn take_one(folder: io.Folder, router: Str) -> Lock? {
  // The router's own file was locked exclusively, and after that it still had the router's name.
  claim if succeeds and result is some(lock) {
    lock.router == router and still_has_name(folder, lock.file, "{router}.lock") returned true
  }

  claim before still_has_name(_, file, _) {
    FileControl.flock(file.handle, :exclusive) returned :done
  }

  name = file_name(router)
  :opened(file) = open_lock_file(folder, name) else return none
  if try_lock(file, :exclusive) and still_has_name(folder, file, name) {
    Lock { router, file }
  } else {
    none
  }
}

// Takes every router or none, and never waits for one. All scripts go in the same order, so two
// that want the same routers don't each get a few and both back out.
pub fn take_all(folder: io.Folder, routers: [Text]) -> Taking {
  claim never uses tasks

  // A second flock on a file would replace the first, so no other kind is ever asked for.
  claim before FileControl.flock(_, mode) { mode == :exclusive }
  claim if succeeds and result is :held(held) {
    every router in routers {
      any lock in held { lock.router == router }
    }
  }

  claim if succeeds and result is :held(held) {
    every lock in held {
      still_has_name(folder, lock.file, "{lock.router}.lock") returned true
    }
  }

  var held = List<Lock>()
  for router in routers.sorted() {
    held.push(take_one(folder, router) else return :collided(router))
  }

  :held(held)
}

// Dropping the locks is what frees them. This gives that a name, which claims can ask about.
pub fn give_back(take held: List<Lock>) { _ = take held }

// Every set of locks that was taken has been given back.
pub spec fn holds_nothing() -> Bool {
  after take_all returned :held(held) { give_back(held) called }
}

// Keeps a game in a file in the current folder.
import io
import ./save_format
import ./session { Session }

pub type Name = Text where is_name(it)

pub const name_rule =
  "A name is one word of up to 20 letters, digits or hyphens, and starts with a letter."

fn is_name(text: Str) -> Bool {
  1 <= text.size <= 20
    and text[0] is 'a'..='z'
    and text.bytes.all(byte => byte is 'a'..='z' | '0'..='9' | '-')
}

pub fn name_from(typed: Str) -> Name? { Name.of(typed.lower_ascii()) }

fn path_of(name: Name) -> Path { "./{name}.save" }

// The lock is on a file of its own, since each save puts a new file at the game's name. That's
// never removed, or two copies could each lock one. The wait lets a copy that was just killed
// finish dying.
fn lock_game(name: Name) -> io.Lock { io.lock("./.{name}.save.lock", wait: 500ms) }

pub type SaveFile {
  pub readonly name: Name,

  // What was last saved.
  pub readonly session: Session,

  // The disk may have something else, as after a save that failed.
  is_in_doubt: Bool = false,

  // This keeps other copies out. It's none if it couldn't be made, as in a read-only folder.
  lock: io.Lock?,
}

pub type NotSaved = taken | failed

// It never replaces a file.
pub fn SaveFile.create(name: Name, session: Session) -> SaveFile {
  claim if succeeds {
    result.session == session
      and any io.save_new(_, data, _) returned _ { save_format.decode(data) == session }
  }

  contents = save_format.encode(session) else fail NotSaved.failed
  path = path_of(name)

  // This look is only so that a refusal leaves no lock file.
  if (io.exists(path) catch _ { fail NotSaved.failed }) { fail NotSaved.taken }
  lock = lock_game(name) catch e {
    fail if e.reason == :busy { NotSaved.taken } else { NotSaved.failed }
  }

  io.save_new(path, contents) catch e {
    if e.reason == :exists { fail NotSaved.taken }
    take_back(name, session, () => io.remove(path))
    fail NotSaved.failed
  }

  SaveFile { name, session, lock }
}

pub type NotOpened = missing | damaged | in_use | unreadable(io.Error)

pub fn SaveFile.open(name: Name) -> SaveFile {
  // A refusal leaves no lock file. Until there's a lock, though, another copy may change the game.
  _ = read(name)
  lock = some(lock_game(name)) catch e {
    if e.reason == :busy { fail NotOpened.in_use }
    none
  }

  session = read(name)

  // A copy that was killed as it saved may have left a file that wouldn't outlast a power cut.
  var is_in_doubt = false
  io.sync_parent(path_of(name)) catch _ { is_in_doubt = true }
  SaveFile { name, session, is_in_doubt, lock }
}

fn read(name: Name) -> Session {
  contents = {
    file = io.open(path_of(name))

    // Reading a pipe could take for ever.
    if file.stat().kind != :file { fail file.error(:not_file) }
    file.read_all(save_format.max_bytes)
  } catch e {
    fail match e.reason {
      :missing => NotOpened.missing
      :not_file | :too_large => NotOpened.damaged
      else => NotOpened.unreadable(e)
    }
  }

  save_format.decode(contents) else fail NotOpened.damaged
}

pub fn SaveFile.holds(self, session: Session) -> Bool { not @is_in_doubt and @session == session }

pub fn SaveFile.update(edit self, session: Session) {
  // A game only counts as saved once bytes that read back as it have been written.
  claim @session == if succeeds { session } else { old @session }
  claim if succeeds {
    last io.save(_, data, _) returned _ and save_format.decode(data) == session
  }

  if session != @session { @is_in_doubt = true }
  if @lock is none {
    @lock_late() catch _ { fail NotSaved.failed }
  }

  write(@name, session) catch _ {
    take_back(@name, session, () => write(@name, @session))
    fail NotSaved.failed
  }

  @session = session
  @is_in_doubt = false
}

fn write(name: Name, session: Session) {
  io.save(path_of(name), save_format.encode(session) else fail NotSaved.failed)
}

// A save can fail after the file has been replaced, when the folder is synced. If the disk won't
// let that be undone either, the file has the newer game, and is still whole.
fn take_back<E>(name: Name, failed: Session, undo: fn() fails E) {
  is_replaced = (read(name) == failed) catch _ { false }
  if is_replaced {
    undo() catch _ {}
  }
}

// Nothing has kept other copies out so far, and what one has saved mustn't be overwritten.
fn SaveFile.lock_late(edit self) {
  lock = lock_game(@name)
  if read(@name) != @session { fail NotSaved.taken }
  @lock = lock
}

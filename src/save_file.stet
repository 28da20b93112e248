// Keeps a game in a file in the current folder.
import io
import ./save_format
import ./session { Session }

pub type Name = Text where is_name(it)

pub const name_rule =
  "A name is one word of up to 20 letters, digits or hyphens, and starts with a letter."

fn is_name(text: Str) -> Bool {
  1 <= text.size <= 20
    and text[0] is 'a'..='z'
    and text.bytes.all(byte => byte is 'a'..='z' | '0'..='9' | '-')
}

pub fn name_from(typed: Str) -> Name? { Name.of(typed.lower_ascii()) }

fn path_of(name: Name) -> Path { "./{name}.save" }

// The lock is on a file of its own, since each save puts a new file at the game's name. That's
// never removed, or two copies could each lock one. The wait lets a copy that was just killed
// finish dying.
fn lock_game(name: Name) -> io.Lock { io.lock("./.{name}.save.lock", wait: 500ms) }

pub type SaveFile {
  pub readonly name: Name,

  // What was last saved.
  pub readonly session: Session,

  // A save that fails may still have reached the file.
  is_in_doubt: Bool = false,

  // This keeps other copies out. It's none if it couldn't be made, as in a read-only folder.
  lock: io.Lock?,
}

pub type NotSaved = taken | failed

// It never replaces a file.
pub fn SaveFile.create(name: Name, session: Session) -> SaveFile {
  contents = save_format.encode(session) else fail NotSaved.failed
  {
    // This look is only so that a refusal leaves no lock file.
    if io.exists(path_of(name)) { fail io.error(path_of(name), :exists) }
    lock = lock_game(name)
    io.save_new(path_of(name), contents)
    SaveFile { name, session, lock }
  } catch e {
    fail if e.reason is :exists | :busy { NotSaved.taken } else { NotSaved.failed }
  }
}

pub type NotOpened = missing | damaged | in_use | unreadable(io.Error)

pub fn SaveFile.open(name: Name) -> SaveFile {
  // A refusal leaves no lock file. Until there's a lock, though, another copy may change the game.
  _ = read(name)
  lock = some(lock_game(name)) catch e {
    if e.reason == :busy { fail NotOpened.in_use }
    none
  }

  SaveFile { name, session: read(name), lock }
}

fn read(name: Name) -> Session {
  contents = {
    file = io.open(path_of(name))

    // Reading a pipe could take for ever.
    if file.stat().kind != :file { fail file.error(:not_file) }
    file.read_all(save_format.max_bytes)
  } catch e {
    fail match e.reason {
      :missing => NotOpened.missing
      :not_file | :too_large => NotOpened.damaged
      else => NotOpened.unreadable(e)
    }
  }

  save_format.decode(contents) else fail NotOpened.damaged
}

pub fn SaveFile.holds(self, session: Session) -> Bool { not @is_in_doubt and @session == session }

pub fn SaveFile.update(edit self, session: Session) {
  @is_in_doubt = true
  contents = save_format.encode(session) else fail NotSaved.failed
  if @lock is none {
    @lock_late() catch _ { fail NotSaved.failed }
  }

  io.save(path_of(@name), contents) catch _ { fail NotSaved.failed }
  @session = session
  @is_in_doubt = false
}

// Nothing has kept other copies out so far, and what one has saved mustn't be overwritten.
fn SaveFile.lock_late(edit self) {
  lock = lock_game(@name)
  if read(@name) != @session { fail NotSaved.taken }
  @lock = lock
}

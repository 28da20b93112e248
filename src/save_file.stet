// Keeps a game in a file in the current folder.
import file_changes { Snapshot }
import io
import ./save_format
import ./session { Session }

pub type Name = Text where is_name(it)

pub const name_rule =
  "A name is one word of up to 20 letters, digits or hyphens, and starts with a letter."

fn is_name(text: Str) -> Bool {
  1 <= text.size <= 20
    and text[0] is 'a'..='z'
    and text.bytes.all(byte => byte is 'a'..='z' | '0'..='9' | '-')
}

pub fn name_from(typed: Str) -> Name? { Name.of(typed.lower_ascii()) }

fn path_of(name: Name) -> Path { "./{name}.save" }

// The lock is on a file of its own, since each save puts a new file at the game's name. That's
// never removed, or two copies could each lock one. The wait lets a copy that was just killed
// finish dying.
fn lock_game(name: Name) -> io.Lock { io.lock("./.{name}.save.lock", wait: 500ms) }

pub type SaveFile {
  pub readonly name: Name,

  // What was last saved.
  pub readonly session: Session,

  // The bytes that this copy opened, or last wrote.
  contents: List<u8>,

  // What a failed save may have left in their place, until the file can be looked at.
  attempt: List<u8>? = none,

  // The disk may have something else, as after a save that failed.
  is_in_doubt: Bool = false,

  // Since the last save, the file has been found missing, unreadable or holding something else.
  pub readonly is_lost: Bool = false,

  // This keeps other copies out. It's none if it couldn't be made, as in a read-only folder.
  lock: io.Lock?,
}

pub type NotSaved = taken | failed

// It never replaces a file.
pub fn SaveFile.create(name: Name, session: Session) -> SaveFile {
  claim if succeeds {
    result.session == session
      and any io.save_new(_, data, _) returned _ { save_format.decode(data) == session }
  }

  contents = save_format.encode(session) else fail NotSaved.failed
  path = path_of(name)

  // This look is only so that a refusal leaves no lock file.
  if (io.exists(path) catch _ { fail NotSaved.failed }) { fail NotSaved.taken }
  lock = lock_game(name) catch e {
    fail if e.reason == :busy { NotSaved.taken } else { NotSaved.failed }
  }

  io.save_new(path, contents) catch e {
    if e.reason == :exists { fail NotSaved.taken }
    take_back(name, contents, () => io.remove(path))
    fail NotSaved.failed
  }

  SaveFile { name, session, contents, lock }
}

pub type NotOpened = missing | damaged | in_use | unreadable(io.Error)

pub fn SaveFile.open(name: Name) -> SaveFile {
  // A refusal leaves no lock file. Until there's a lock, though, another copy may change the game.
  _ = session_in(read(name))
  lock = some(lock_game(name)) catch e {
    if e.reason == :busy { fail NotOpened.in_use }
    none
  }

  contents = read(name)
  session = session_in(contents)

  // A copy that was killed as it saved may have left a file that wouldn't outlast a power cut.
  var is_in_doubt = false
  io.sync_parent(path_of(name)) catch _ { is_in_doubt = true }
  SaveFile { name, session, contents, is_in_doubt, lock }
}

fn read(name: Name) -> List<u8> {
  {
    file = io.open(path_of(name))

    // Reading a pipe could take for ever.
    if file.stat().kind != :file { fail file.error(:not_file) }
    file.read_all(save_format.max_bytes)
  } catch e {
    fail match e.reason {
      :missing => NotOpened.missing
      :not_file | :too_large => NotOpened.damaged
      else => NotOpened.unreadable(e)
    }
  }
}

fn session_in(contents: [u8]) -> Session {
  save_format.decode(contents) else fail NotOpened.damaged
}

pub fn SaveFile.holds(self, session: Session) -> Bool {
  not @is_in_doubt and not @is_lost and @session == session
}

// Finds out whether the file has been lost.
pub fn SaveFile.check(edit self) {
  claim @is_lost or (last read returned found and found == @contents)

  _ = @look() catch _ { none }
}

// Returns this copy's own bytes, or none if the file is missing. Fails for anything else.
fn SaveFile.look(edit self) -> List<u8>? {
  found = read(@name) catch problem {
    @is_lost = true
    match problem {
      :missing => return none
      :damaged => fail NotSaved.taken
      :in_use | :unreadable(_) => fail NotSaved.failed
    }
  }

  if @attempt.take() == found { @contents = found }
  if found != @contents {
    @is_lost = true
    fail NotSaved.taken
  }

  found
}

pub fn SaveFile.update(edit self, session: Session) {
  // A game only counts as saved once bytes that read back as it have been written.
  claim @session == if succeeds { session } else { old @session }
  claim if succeeds {
    last Snapshot.replace_if_unchanged(_, _, data, _) returned _
      and save_format.decode(data) == session
  }

  // It only writes on condition that the file is missing, or has this copy's own bytes.
  claim never uses files except [files.read, lock_game, Snapshot.replace_if_unchanged]
  claim before Snapshot.replace_if_unchanged(expected, _, _, _) {
    expected.bytes is not some(found)
      or found == old @contents
      or found == old @attempt
      or found == save_format.encode(session)
  }

  if session != @session { @is_in_doubt = true }
  found = @look()
  contents = save_format.encode(session) else fail NotSaved.failed
  if @lock is none {
    @lock = lock_game(@name) catch _ { fail NotSaved.failed }
  }

  write(@name, found, contents) catch e {
    // If the file has changed to these very bytes, it was another copy that wrote them.
    if e.reason != :changed {
      @attempt = contents
      take_back(@name, contents, () => write(@name, contents, @contents))
    }

    _ = @look()
    fail NotSaved.failed
  }

  (@session, @contents, @attempt) = (session, contents, none)
  (@is_in_doubt, @is_lost) = (false, false)
}

// Copies of this program take turns at this, even if their lock file has been removed.
fn write(name: Name, take found: List<u8>?, contents: [u8]) {
  Snapshot { bytes: found }.replace_if_unchanged(path_of(name), contents)
}

// A save can fail after the file has been replaced, when the folder is synced. If the disk won't
// let that be undone either, the file has the newer game, and is still whole.
fn take_back<E>(name: Name, failed: [u8], undo: fn() fails E) {
  is_replaced = (read(name) == failed) catch _ { false }
  if is_replaced {
    undo() catch _ {}
  }
}

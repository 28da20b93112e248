// Keeps a game in a file in the current folder.
import file_changes { Snapshot }
import io
import ./save_format
import ./session { Session }

pub type Name = Text where is_name(it)

pub const name_rule =
  "A name is one word of up to 20 letters, digits or hyphens, and starts with a letter."

fn is_name(text: Str) -> Bool {
  1 <= text.size <= 20
    and text[0] is 'a'..='z'
    and text.bytes.all(byte => byte is 'a'..='z' | '0'..='9' | '-')
}

pub fn name_from(typed: Str) -> Name? { Name.of(typed.lower_ascii()) }

fn path_of(name: Name) -> Path { "./{name}.save" }

// The lock is on a file of its own, since each save puts a new file at the game's name. The lock
// file is never removed, or two copies could each lock a different one. The wait lets a copy that
// was just killed finish dying.
fn lock_game(name: Name) -> io.Lock { io.lock("./.{name}.save.lock", wait: 500ms) }

pub type SaveFile {
  pub readonly name: Name,

  // What was last saved.
  pub readonly session: Session,

  // The bytes that this copy opened, or last left in the file. A save replaces no others.
  own_bytes: List<u8>,
  standing: Standing,

  // This keeps other copies out. It's none if it couldn't be made, as in a read-only folder.
  lock: io.Lock?,
}

// What this copy knows of its file. Only a save that works moves it back up this list.
type Standing =
  | sound                     // as far as is known, the disk has `session`
  | in_doubt                  // it may have another, since a save or a sync has failed
  | lost(attempt: List<u8>?)  // the file has been found missing, unreadable or displaced

pub fn SaveFile.holds(self, session: Session) -> Bool {
  @standing == :sound and @session == session
}

pub fn SaveFile.is_lost(self) -> Bool { @standing is :lost(_) }

// The bytes of a failed save, if the file hasn't been read since to see whether they got there.
fn SaveFile.attempt(self) -> List<u8>? {
  if @standing is :lost(attempt) { attempt } else { none }
}

// What there is at a game's name.
type Found =
  | bytes(List<u8>)
  | missing
  | not_a_game  // a folder, a pipe or the like, or a file that's too large
  | unreadable(io.Error)

fn read(name: Name) -> Found {
  {
    file = io.open(path_of(name))

    // Reading a pipe could take for ever.
    if file.stat().kind != :file { return :not_a_game }
    :bytes(file.read_all(save_format.max_bytes))
  } catch e {
    match e.reason {
      :missing => :missing
      :not_file | :too_large => :not_a_game
      else => :unreadable(e)
    }
  }
}

pub type NotCreated = name_taken | failed

// It never replaces a file.
pub fn SaveFile.create(name: Name, session: Session) -> SaveFile {
  claim if succeeds {
    result.session == session
      and any io.save_new(_, data, _) returned _ { save_format.decode(data) == session }
  }

  contents = save_format.encode(session) else fail NotCreated.failed
  path = path_of(name)

  // This check is only so that a refusal leaves no lock file.
  if (io.exists(path) catch _ { fail NotCreated.failed }) { fail NotCreated.name_taken }
  lock = lock_game(name) catch e {
    fail if e.reason == :busy { NotCreated.name_taken } else { NotCreated.failed }
  }

  io.save_new(path, contents) catch e {
    if e.reason == :exists { fail NotCreated.name_taken }
    take_back(name, contents, () => io.remove(path))
    fail NotCreated.failed
  }

  SaveFile { name, session, own_bytes: contents, standing: :sound, lock }
}

pub type NotOpened = missing | damaged | in_use | unreadable(io.Error)

pub fn SaveFile.open(name: Name) -> SaveFile {
  // A refusal leaves no lock file. Until there's a lock, though, another copy may change the game.
  _ = load(name)
  lock = some(lock_game(name)) catch e {
    if e.reason == :busy { fail NotOpened.in_use }
    none
  }

  (session, own_bytes) = load(name)

  // A copy that was killed as it saved may have left a file that wouldn't outlast a power cut.
  var standing = Standing.sound
  io.sync_parent(path_of(name)) catch _ { standing = :in_doubt }
  SaveFile { name, session, own_bytes, standing, lock }
}

// Returns the game that's in the file, and its bytes.
fn load(name: Name) -> (Session, List<u8>) {
  match read(name) {
    :bytes(contents) => (save_format.decode(contents) else fail NotOpened.damaged, contents)
    :missing => fail NotOpened.missing
    :not_a_game => fail NotOpened.damaged
    :unreadable(e) => fail NotOpened.unreadable(e)
  }
}

// Reads the file, and records it as lost unless it has this copy's own bytes.
pub fn SaveFile.refresh(edit self) {
  claim @is_lost() or (last read returned found and found == :bytes(@own_bytes))

  @record(read(@name), @attempt())
}

// If the bytes of a failed `attempt` turn out to be in the file, they're this copy's own.
fn SaveFile.record(edit self, found: Found, take attempt: List<u8>?) {
  :bytes(contents) = found else {
    @standing = :lost(attempt)
    return
  }

  if contents == attempt { @own_bytes = contents }

  // A file that has been put back is still lost until a save works, but the attempt is settled.
  if contents != @own_bytes or @is_lost() { @standing = :lost(none) }
}

// A game is `displaced` if something else has taken the place of its file.
pub type NotUpdated = displaced | failed

pub fn SaveFile.update(edit self, session: Session) {
  // A game only counts as saved once bytes that read back as it have been written.
  claim @session == if succeeds { session } else { old @session }
  claim if succeeds {
    last Snapshot.replace_if_unchanged(_, _, data, _) returned _
      and save_format.decode(data) == session
  }

  // It only writes on condition that the file is missing, or has this copy's own bytes.
  claim never uses files except [files.read, lock_game, Snapshot.replace_if_unchanged]
  claim before Snapshot.replace_if_unchanged(expected, _, _, _) {
    expected.bytes is not some(found)
      or found == old @own_bytes
      or found == (old self).attempt()
      or found == save_format.encode(session)
  }

  if @standing == :sound and session != @session { @standing = :in_doubt }
  found = read(@name)
  @record(found, @attempt())
  expected: List<u8>? = match found {
    :bytes(contents) if contents == @own_bytes => contents
    :missing => none
    else => fail @why_not_updated(found)
  }

  contents = save_format.encode(session) else fail NotUpdated.failed
  if @lock is none {
    @lock = lock_game(@name) catch _ { fail NotUpdated.failed }
  }

  write(@name, expected, contents) catch e {
    // If the file has changed to these very bytes, it was another copy that wrote them.
    may_have_written = e.reason != :changed
    if may_have_written {
      take_back(@name, contents, () => write(@name, contents, @own_bytes))
    }

    // The file may now have the old bytes, the new ones or somebody else's. Only reading it again
    // shows which, and so whether the game has been displaced or the save has merely failed.
    left = read(@name)
    @record(left, if may_have_written { contents } else { @attempt() })
    fail @why_not_updated(left)
  }

  (@session, @own_bytes, @standing) = (session, contents, :sound)
}

fn SaveFile.why_not_updated(self, found: Found) -> NotUpdated {
  match found {
    :bytes(contents) if contents != @own_bytes => :displaced
    :not_a_game => :displaced
    :bytes(_) | :missing | :unreadable(_) => :failed
  }
}

// Copies of this program take turns at this, even if their lock file has been removed.
fn write(name: Name, take expected: List<u8>?, contents: [u8]) {
  Snapshot { bytes: expected }.replace_if_unchanged(path_of(name), contents)
}

// A save can fail after the file has been replaced, when the folder is synced. If the disk won't
// let that be undone either, the file has the newer game, and is still whole.
fn take_back<E>(name: Name, failed: [u8], undo: fn() fails E) {
  if read(name) is :bytes(contents) and contents == failed {
    undo() catch _ {}
  }
}

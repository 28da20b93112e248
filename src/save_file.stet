// Keeps a game in a file in the current folder.
import io
import ./save_format
import ./session { Session }

pub type Name = Text where is_name(it)

pub const name_rule =
  "A name is one word of up to 20 letters, digits or hyphens, and starts with a letter."

fn is_name(text: Str) -> Bool {
  1 <= text.size <= 20
    and text[0] is 'a'..='z'
    and text.bytes.all(byte => byte is 'a'..='z' | '0'..='9' | '-')
}

pub fn name_from(typed: Str) -> Name? { Name.of(typed.lower_ascii()) }

fn path_of(name: Name) -> Path { "./{name}.save" }

pub type SaveFile {
  pub readonly name: Name,

  // What was last saved.
  pub readonly session: Session,

  // A save that fails may still have reached the file.
  is_in_doubt: Bool = false,
}

pub type NotSaved = taken | failed

// It never replaces a file.
pub fn SaveFile.create(name: Name, session: Session) -> SaveFile {
  contents = save_format.encode(session) else fail NotSaved.failed
  io.save_new(path_of(name), contents) catch e {
    fail if e.reason == :exists { NotSaved.taken } else { NotSaved.failed }
  }

  SaveFile { name, session }
}

pub type NotOpened = missing | damaged | unreadable(io.Error)

pub fn SaveFile.open(name: Name) -> SaveFile { SaveFile { name, session: read(name) } }

fn read(name: Name) -> Session {
  contents = {
    file = io.open(path_of(name))

    // Reading a pipe could take for ever.
    if file.stat().kind != :file { fail file.error(:not_file) }
    file.read_all(save_format.max_bytes)
  } catch e {
    fail match e.reason {
      :missing => NotOpened.missing
      :not_file | :too_large => NotOpened.damaged
      else => NotOpened.unreadable(e)
    }
  }

  save_format.decode(contents) else fail NotOpened.damaged
}

pub fn SaveFile.holds(self, session: Session) -> Bool { not @is_in_doubt and @session == session }

pub fn SaveFile.update(edit self, session: Session) {
  @is_in_doubt = true
  contents = save_format.encode(session) else fail NotSaved.failed
  io.save(path_of(@name), contents) catch _ { fail NotSaved.failed }
  @session = session
  @is_in_doubt = false
}

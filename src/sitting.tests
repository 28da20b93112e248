// What a sitting makes of lines that aren't orders. Its saving and quitting are tested in scenes/.
import system { FakeDisk }
import ./playing { type_into }

// A generated line may be a "save".
with Fs, Disk, FileInfo, FileControl = FakeDisk.new()

fn sitting_after(orders: Str) -> Sitting {
  var session = Session.new()
  type_into(edit session, orders)
  Sitting { session }
}

test "a question, a puzzling line and a refused step cost nothing" {
  var sitting = sitting_after("street; feed pickle; green; whistle; get to the green")
  before = copy sitting.session
  _ = sitting.reply(
    each("look", "bag", "notes", "dogs", "map", "steps", "help", "", "dance", "throw the ball")
  )
  expect sitting.session == before
}

const vocabulary = """
  get;get to;go;take;give;open;shut;pat;feed;throw;wait;until;again;steps;notes;dogs;map;bag;look;
  retrace;whistle;with;without;and;by;at;after;to;past;half;nine;8:20;2;0;biscuit;gate;garden gate;
  ball;letter;sausage;lavender;street;green;garden;lane;church;Pickle;Duchess;fed;penned;é
  """

test "any jumble of words gets a reply that fits the screen" (lines: List<[u8; 4]>) {
  words = vocabulary.split(';').list()
  var sitting = sitting_after("street; feed pickle; green; open gate; garden; post letter; green")
  for picks in lines {
    line = picks[..1 + picks[0] / 64].map(pick => words[Int(pick) % words.size].trim()).join(" ")
    reply = sitting.reply(line).lines
    expect not reply.is_empty() and reply.all(row => row.char_count() <= 78)
  }
}

test "any text at all gets a reply that's safe to print" (line: Text) {
  var sitting = Sitting.new()
  expect sitting.reply(line).lines.all(row => not row.has_controls())
}

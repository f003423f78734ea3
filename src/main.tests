// These tests run the real main on a simulated network and clock.
import net
import random
import tasks
import server/scenarios { checkpoint, send_sigterm, wait, write_bytes }
import ./helpers { accented }
import ./model { random_conversation }

fn with_server(scenario: fn()) {
  scenarios.run(main, settings: ["--listen", "127.0.0.1:8090"], scenario)
}

// Sends bytes on the named connection, which stays open, and returns what arrives within a second.
fn send(connection: Str, bytes: [u8]) -> Text {
  write_bytes(connection, bytes, 1s).bytes().utf8_lossy()
}

// Like `send`, but expects the server to close the connection.
fn send_last(connection: Str, bytes: [u8]) -> Text {
  reply = write_bytes(connection, bytes, 1s)
  expect reply.is_closed()
  reply.bytes().utf8_lossy()
}

test "each connection has its own font, and carries on after a mistake" with scenarios {
  with_server(() => {
    expect send("ann", "# A draft\n\nGLYPH a 500\r\nCHAR a a\n") == "OK\nOK\n"
    expect send("bob", "CHAR a a\nGLYPH a 400\n") == "ERR undefined there is no glyph a\nOK\n"
    expect send("ann", "GLYPH a 400\n") == "ERR duplicate glyph a is already defined\n"
    expect send("ann", "CHAR U+0061 a\n") == "ERR duplicate character a is already defined\n"
  })
}

test "shapes stream back while a chunk is still arriving" with scenarios {
  with_server(() => {
    expect send("ann", "GLYPH e 500\nCHAR é e\n") == "OK\nOK\n"
    expect send("ann", concat(["TEXT 4\né", [0xC3]])) == "SHAPE 0 1 1 0 e - -\n"
    expect send("ann", [0xA9]) == "SHAPE 1 1 1 500 e - -\nOK\n"
    expect send("ann", "TEXT 0\nLINE\n") == "OK\nSHAPE 2 1 1 1000 <newline> - -\nOK\n"
  })
}

test "letters are held between chunks until a flush" with scenarios {
  with_server(() => {
    expect send("ann", "GLYPH f 300\nCHAR f f\nGLYPH fi 500\nJOIN f i = fi\n") == "OK\n".repeat(4)
    expect send("ann", "TEXT 1\nf") == "OK\n"
    expect send("ann", "TEXT 2\nif") == "SHAPE 0 2 1 0 fi f,i -\nOK\n"
    expect send("ann", "FLUSH\n") == "SHAPE 2 1 1 500 f - -\nOK\n"
  })
}

test "text that isn't UTF-8 is set as far as it's valid" with scenarios {
  with_server(() => {
    expect send_last("ann", concat(["LINE a", [0xE9], "b\nLINE c\n"]))
      == "SHAPE 0 1 1 0 <missing> - -\nERR encoding the text isn't UTF-8\n"
  })
}

test "held letters get their shapes when the text stops being UTF-8" with scenarios {
  with_server(() => {
    expect send("ann", "GLYPH f 300\nCHAR f f\nJOIN f i = f\n") == "OK\n".repeat(3)
    expect send_last("ann", concat(["TEXT 4\nff", [0xFF], "i"])).lines()
      == ["SHAPE 0 1 1 0 f - -", "SHAPE 1 1 1 300 f - -", "ERR encoding the text isn't UTF-8"]
  })
}

test "a line that isn't a command closes the connection" with scenarios {
  with_server(() => {
    expect send_last("ann", "HELLO\nGLYPH a 1\n") == "ERR unknown_command that isn't a command\n"
    expect send_last("bob", "#".repeat(65_537) + "\n")
      == "ERR too_long a line has at most 65536 bytes\n"
  })
}

test "a first line that looks like an HTTP request gets no reply, unless a blank one comes first"
    with scenarios {
  first = each("# Proofing HTTP/2", "LINE Understanding HTTP/1.1", "## Über HTTP/1.1\r")
  with_server(() => {
    expect send_last("ann", "{first}\nFLUSH\n") == ""
    expect send("bob", "\n{first}\nFLUSH\n").ends_with("OK\n")
  })
}

test "a font can begin with any other comment about HTTP" with scenarios {
  opening = each("\n# Proofing HTTP/2", "# Proofing the HTTP/2", "# On HTTP/2 fonts", "# HTTP/2")
  with_server(() => {
    expect send("ann", "{opening}\nGLYPH a 5\nFLUSH\n") == "OK\nOK\n"
  })
}

// With `only: []` there are no faults, and just the order of the server's tasks changes.
test "designers who proof at the same time don't affect each other" with scenarios {
  with_server(() => {
    replies = simulate(only: [], () => tasks.map_index(3, i => {
      client = "designer-{i}"
      _ = send(client, "GLYPH a {i} 0..10\nCHAR a a\nJOIN a b = a\nKERN a a 1\nTEXT 1\na")
      send(client, "TEXT 2\nbaFLUSH\n")
    }))

    for i, reply in replies {
      expect reply.lines() == [
        "SHAPE 0 2 1 0 a a,b -",
        "OK",
        "SHAPE 2 1 1 {i + 1} a - a,a",
        "COLLISION a a 1 0 {9 - i}",
        "OK",
      ]
    }
  })
}

test "designers at once each get the model's replies, however their packets are cut" (seed: u64)
    with scenarios {
  var rng = random.new(seed)
  conversations = List.filled_by(3, _ => random_conversation(edit rng))
  packet_size = 20 + rng.below(200)
  with_server(() => {
    replies = tasks.map_index(3, i => {
      conversations[i].0.chunks(packet_size).map(packet => send("designer-{i}", packet)).join("")
    })

    for i, reply in replies {
      expect reply.replace("OK\n", "").replace("ERR syntax expected KERN first second amount\n", "")
        == conversations[i].1
    }
  })
}

test "a joined form is found across the pieces that a long line is set in" with scenarios {
  start = each(4094, 4095)  // The first piece ends inside the é, or just before it.
  with_server(() => {
    expect send("ann", "GLYPH fe 300\nJOIN f é = fe\n") == "OK\nOK\n"
    lines = send("ann", "LINE " + "a".repeat(start) + "fé\n").lines().map(line => copy line)
    expect lines[start..]
      == ["SHAPE {start} 2 1 0 fe f,é -", "SHAPE {start + 2} 1 1 300 <newline> - -", "OK"]
  })
}

test "a silent client is told why it's dropped" with scenarios {
  with_server(() => {
    expect send("ann", "GLYPH a 500\n") == "OK\n"
    wait(9m)
    expect send("ann", "CHAR a a\n") == "OK\n"
    wait(11m)
    expect send_last("ann", "") == "ERR idle the connection was silent for too long\n"
  })
}

test "a shutdown doesn't wait for an idle client" with scenarios {
  with_server(() => {
    expect send("ann", "GLYPH a 500\n") == "OK\n"
    since = checkpoint()
    send_sigterm()
    expect since.exit_codes() == [0]
    expect checkpoint().at - since.at < 1000
    expect send_last("ann", "") == "ERR stopping the server is shutting down\n"
  })
}

test "held characters get their shapes, whatever ends the connection" with scenarios {
  word = each("unknown_command", "bad_size", "too_long", "idle", "stopping")
  (text, ending) = each(("f", ""), ("f~", "SHAPE 1 1 1 300 <ignored> - -\n"))
  with_server(() => {
    expect send("ann", "GLYPH f 300\nCHAR f f\nJOIN f i = f\nIGNORE ~\n") == "OK\n".repeat(4)
    expect send("ann", "TEXT {text.size}\n{text}") == "OK\n"
    var last = ""
    match word {
      "unknown_command" => last = "HELLO\n"
      "bad_size" => last = "TEXT x\n"
      "too_long" => last = "#".repeat(65_537) + "\n"
      "idle" => wait(11m)
      else => send_sigterm()
    }

    expect send_last("ann", last).starts_with("SHAPE 0 1 1 0 f - -\n{ending}ERR {word} ")
  })
}

test "held letters get their shapes when a client stalls inside a chunk" with scenarios {
  with_server(() => {
    expect send("ann", "GLYPH f 300\nCHAR f f\nJOIN f i = f\nTEXT 2\nf") == "OK\n".repeat(3)
    wait(11m)
    expect send_last("ann", "")
      == "SHAPE 0 1 1 0 f - -\nERR idle the connection was silent for too long\n"
  })
}

// ## Pauses

const one_letter = "GLYPH a 5 0..5\nCHAR a a\n"

// Unlike a named connection, this one can send without reading, and close just its sending side.
fn connect() -> net.Conn {
  :ok(client) = Net.connect("127.0.0.1", scenarios.port) else panic("the server isn't listening")
  client
}

fn upload(client: net.Conn, bytes: [u8]) { expect Net.write(client, bytes) is :sent }

// Returns none if the connection is reset.
fn read_to_close(client: net.Conn) -> Text? {
  var reply = List<u8>()
  loop {
    match Net.read(client, edit reply, 1 << 20) {
      :ok(_) => {}
      :closed => return reply.utf8_lossy()
      else => return none
    }
  }
}

// Sends the whole request on a new connection, closes its sending side and returns the reply.
fn exchange(request: [u8]) -> Text {
  client = connect()
  upload(client, request)
  Net.shutdown(client)
  read_to_close(client) else panic("the connection was reset")
}

fn has_every_shape(reply: Text?, count: Int) -> Bool {
  reply
    == "OK\nOK\n"
      + List.filled_by(count, n => "SHAPE {n} 1 1 {5 * n} a - -\n").join("")
      + "OK\nOK\n"
}

// Returns a client that has sent this many letters and closed its sending side, but read nothing.
fn send_letters(count: Int) -> net.Conn {
  client = connect()
  upload(client, "{one_letter}TEXT {count}\n" + "a".repeat(count))
  Net.shutdown(client)
  client
}

test "a designer who reads nothing for 9 minutes still gets every shape" with scenarios {
  set_time_limit(120s)
  with_server(() => {
    client = send_letters(1_000_000)
    wait(9m)
    expect has_every_shape(read_to_close(client), 1_000_000)
  })
}

test "a designer can stall for 9 minutes, twice, inside a chunk" with scenarios {
  with_server(() => {
    expect send("ann", "{one_letter}TEXT 3\na") == "OK\nOK\nSHAPE 0 1 1 0 a - -\n"
    wait(9m)
    expect send("ann", "a") == "SHAPE 1 1 1 5 a - -\n"
    wait(9m)
    expect send("ann", "a") == "SHAPE 2 1 1 10 a - -\nOK\n"
  })
}

test "a designer who stalls for 11 minutes inside a chunk is dropped" with scenarios {
  with_server(() => {
    expect send("ann", "{one_letter}TEXT 3\na") == "OK\nOK\nSHAPE 0 1 1 0 a - -\n"
    wait(11m)
    expect send_last("ann", "") == "ERR idle the connection was silent for too long\n"
  })
}

test "a designer who never reads is reset" with scenarios {
  with_server(() => {
    client = send_letters(1_000_000)
    wait(11m)
    expect read_to_close(client) is none
  })
}

test "a shutdown doesn't wait long for a designer who isn't reading" with scenarios {
  with_server(() => {
    client = send_letters(1_000_000)
    wait(5m)
    since = checkpoint()
    send_sigterm()
    expect since.exit_codes() == [0]
    expect checkpoint().at - since.at <= 4000
    expect read_to_close(client) is none
  })
}

test "a designer can upload for half an hour before reading anything" with scenarios {
  with_server(() => {
    client = connect()
    upload(client, "{one_letter}TEXT 30000\n")
    for _ in 0..30 {
      upload(client, "a".repeat(1000))
      wait(1m)
    }

    Net.shutdown(client)
    expect has_every_shape(read_to_close(client), 30_000)
  })
}

test "pauses before and after closing the sending side don't add up" with scenarios {
  with_server(() => {
    client = connect()
    upload(client, "{one_letter}TEXT 5000\n" + "a".repeat(5000))
    wait(9m)
    Net.shutdown(client)
    wait(9m)
    expect has_every_shape(read_to_close(client), 5000)
  })
}

// The shapes fit in the client's system, or in the server's, or in neither.
test "a client keeps its place for 10 minutes and no more, however much it has left unread"
    with scenarios {
  count = each(10, 2000, 5000)
  (pause, is_kept) = each((599s, true), (610s, false))
  with_server(() => {
    client = connect()
    upload(client, "{one_letter}TEXT {count}\n" + "a".repeat(count))
    wait(pause, jumps: 1000)
    Net.shutdown(client)
    expect has_every_shape(read_to_close(client), count) == is_kept
  })
}

test "reading what the client's system already holds doesn't end a pause, but a blank line does"
    with scenarios {
  (nudge, ending) = each(("", "ERR idle the connection was silent for too long\n"), ("\n", "OK\n"))
  with_server(() => {
    client = connect()
    upload(client, "{one_letter}TEXT 500\n" + "a".repeat(500))
    var reply = List<u8>()
    for _ in 0..3 {
      wait(3m)
      expect Net.read(client, edit reply, 1000) is :ok(_)
      if not nudge.is_empty() { upload(client, nudge) }
    }

    wait(3m)
    Net.shutdown(client)
    rest = read_to_close(client) else panic("the connection was reset")
    expect rest.ends_with("SHAPE 499 1 1 2495 a - -\nOK\n{ending}")
  })
}

test "an error that closes the connection waits for a designer who is behind" with scenarios {
  with_server(() => {
    client = connect()
    upload(client, concat(["{one_letter}TEXT 1000000\n", "a".repeat(2000), [0xFF]]))
    wait(9m)
    upload(client, "a".repeat(500_000))
    wait(9m)
    reply = read_to_close(client) else panic("the connection was reset")
    expect reply.ends_with("SHAPE 1999 1 1 9995 a - -\nERR encoding the text isn't UTF-8\n")
  })
}

test "a client may send 16 MiB without reading, and little more" with scenarios {
  with_server(() => {
    client = connect()
    upload(client, "{one_letter}TEXT {20 << 20}\n")
    expect Net.write_counted(client, "a".repeat(20 << 20), 5s) is :sent(count)
      and 16 << 20 <= count < 17 << 20
  })
}

// Returns whether there was so much to read that some of it had to come from the server just now.
fn read_a_page(client: net.Conn, edit reply: List<u8>) -> Bool {
  end = reply.size + 40_000  // A simulated client's own system holds 32 KB.
  while reply.size < end {
    outcome = tasks.limit_waits(10ms, () => Net.read(client, edit reply, end - reply.size))
    if outcome is not :ok(_) { return false }
  }

  true
}

test "no pause under 10 minutes changes the replies, wherever it comes" (seed: u64) with scenarios {
  var rng = random.new(seed)
  book = "a".repeat(rng.below(6000))  // Its shapes may be more than the network holds.
  parts = [
    random_conversation(edit rng).0,
    concat(["TEXT {book.size}\n{book}"]),
    concat(["FLUSH\nLINE ab\n"]),
  ]
  pauses = [0s, 75s, 599s]
  with_server(() => {
    steady = connect()
    upload(steady, parts.join([]))
    Net.shutdown(steady)
    expected = read_to_close(steady) else panic("a client that didn't pause was reset")

    client = connect()
    var reply = List<u8>()
    wait(pauses[rng.below(3)])
    for part in parts {
      cut = 1 + rng.below(part.size - 1)
      for packet in [part[..cut], part[cut..]] {
        upload(client, packet)
        wait(pauses[rng.below(3)])
        while rng.below(3) == 0 and read_a_page(client, edit reply) { wait(pauses[rng.below(3)]) }
      }
    }

    Net.shutdown(client)
    wait(pauses[rng.below(3)])
    while read_a_page(client, edit reply) { wait(pauses[rng.below(3)]) }
    expect read_to_close(client) == "" and reply.utf8_lossy() == expected
  })
}

// ## Finer points of the protocol

const plain_font = """
  GLYPH .notdef 500
  GLYPH A 600 0..600 200..400
  GLYPH V 600 200..400 0..600
  GLYPH f 300 50..200 50..380
  GLYPH ffi 760
  CHAR A A
  CHAR V V
  CHAR f f
  """

// Sends that font and the commands, and closes. The expected lines leave out each OK.
fn expect_replies(commands: Str, expected: [Str]) {
  with_server(() => {
    reply = exchange("{plain_font}\n{commands}")
    expect reply.lines().filter(line => line != "OK") == expected
  })
}

test "a flush inside a word leaves its findings in every later report" with scenarios {
  expect_replies("JOIN f f i = ffi\nTEXT 2\nffFLUSH\nTEXT 1\niFLUSH\nTEXT 3\nffiFLUSH\n", [
    "SHAPE 0 1 1 0 f - -",
    "SHAPE 1 1 1 300 f - -",
    "COLLISION f f 1 0 30",
    "UNUSED join f,f,i",
    "SHAPE 2 1 1 600 <missing> - -",
    "MISSING U+0069 1 2",
    "COLLISION f f 1 0 30",
    "UNUSED join f,f,i",
    "SHAPE 3 3 1 1100 ffi f,f,i -",
    "MISSING U+0069 1 2",
    "COLLISION f f 1 0 30",
  ])
}

test "an empty chunk leaves the font open, but an empty line fixes it" with scenarios {
  expect_replies("TEXT 0\nKERN A V -80\nLINE\nKERN V A -80\nFLUSH\n", [
    "SHAPE 0 1 1 0 <newline> - -",
    "ERR too_late the font can't change once there is text",
    "UNUSED kern A,V",
  ])
}

test "shapes collide across a carriage return, but aren't kerned" with scenarios {
  expect_replies("KERN f V 100\nTEXT 3\nf\rVFLUSH\n", [
    "SHAPE 0 1 1 0 f - -",
    "SHAPE 1 1 1 300 <return> - -",
    "SHAPE 2 1 1 300 V - -",
    "COLLISION f V 1 0 80",
    "UNUSED kern f,V",
  ])
}

test "a join's name has codes for separators and accents, but not for letters" with scenarios {
  expect_replies("JOIN , U+0020 = ffi\nJOIN U+0041 U+0301 = A\nTEXT 2\n, FLUSH\n", [
    "SHAPE 0 2 1 0 ffi U+002C,U+0020 -",
    "UNUSED join A,U+0301",
  ])
}

test "groups of one name on the two sides are separate" with scenarios {
  expect_replies("GROUP FIRST @x A\nGROUP SECOND @x V\nKERN @x @x -80\nTEXT 3\nAVAFLUSH\n", [
    "SHAPE 0 1 1 0 A - -",
    "SHAPE 1 1 1 520 V - @x,@x",
    "SHAPE 2 1 1 1120 A - -",
  ])
}

test ".notdef is kerned as a character's own glyph, but not for a missing one" with scenarios {
  expect_replies("CHAR ! .notdef\nKERN A .notdef -50\nTEXT 4\nA?A!FLUSH\n", [
    "SHAPE 0 1 1 0 A - -",
    "SHAPE 1 1 1 600 <missing> - -",
    "SHAPE 2 1 1 1100 A - -",
    "SHAPE 3 1 1 1650 .notdef - A,.notdef",
    "MISSING U+003F 1 1",
  ])
}

test "a flush with a bad count doesn't break a join" with scenarios {
  expect_replies("JOIN f f i = ffi\nTEXT 2\nffFLUSH 4294967296\nTEXT 1\niFLUSH 4294967295\n", [
    "ERR syntax expected FLUSH, or FLUSH count",
    "SHAPE 0 3 1 0 ffi f,f,i -",
  ])
}

test "neither a command's CR nor an unfinished LINE is text" with scenarios {
  expect_replies("LINE A\r\nLINE V", [
    "SHAPE 0 1 1 0 A - -",
    "SHAPE 1 1 1 600 <newline> - -",
    "ERR cut_short the input ended in the middle of a command",
  ])
}

// ## Too many pairs

// Sends a font, a text and then the commands, and closes. Returns the lines after the text's OK,
// which has to follow a shape whose line ends with `last_shape`.
fn lines_after_text(font: Str, text: Str, commands: Str, last_shape: Str) -> List<Text> {
  reply = exchange("{font}TEXT {text.size}\n{text}{commands}")
  rest = reply.cut_text("{last_shape}\nOK\n").1 else panic("the text wasn't accepted")
  rest.lines().map(line => copy line)
}

const too_many = "ERR too_many_collisions more than 262144 different pairs collide"

// In this text every pair of so many glyphs collides, and then an f is held.
fn lines_after_collisions(glyph_count: Int, commands: Str) -> List<Text> {
  letters = List.filled_by(glyph_count, n => Char.of(u32(0x4E00 + n)) else panic("it's CJK"))
  var font = "GLYPH f 3\nGLYPH f_i 5\nCHAR f f\nJOIN f i = f_i\n", text = "?\n"
  for n, letter in letters {
    font.add("GLYPH g{n} 1 0..2\nCHAR {letter} g{n}\n")
    for next in letters { text.add("{letter}{next}\n") }
  }

  lines_after_text(font, "{text}f", commands, last_shape: "<newline> - -")
}

// In that text each pair collides once, so a list begins with those that were met first.
fn first_collisions(count: Size) -> List<Text> {
  List.filled_by(count, n => "COLLISION g0 g{n} 1 {2 + 3 * n} 1")
}

test "too many colliding pairs still get their list, in a flush or a close" with scenarios {
  (commands, count) = each(("FLUSH 1\n", 1), ("", 20))
  with_server(() => {
    lines = lines_after_collisions(513, commands)
    expect lines[..2] == ["SHAPE 789509 1 263171 0 f - -", "MISSING U+003F 1 0"]
    expect lines[2..] == first_collisions(count) + ["UNUSED join f,i", too_many]
  })
}

test "after too many colliding pairs, only a flush that asks for none is OK" with scenarios {
  with_server(() => {
    lines = lines_after_collisions(513, "FLUSH 1\nFLUSH 0\nFLUSH\n")
    expect lines[5..9] == ["MISSING U+003F 1 0", "UNUSED join f,i", "OK", "MISSING U+003F 1 0"]
    expect lines[9..] == first_collisions(20) + ["UNUSED join f,i", too_many]
  })
}

test "the text carries on after a flush with too many colliding pairs" with scenarios {
  with_server(() => {
    lines = lines_after_collisions(513, "FLUSH 1\nLINE ifi\n")
    expect lines[5..11] == [
      "SHAPE 789510 1 263171 3 <missing> - -",
      "SHAPE 789511 2 263171 3 f_i f,i -",
      "SHAPE 789513 1 263171 8 <newline> - -",
      "OK",
      "MISSING U+003F 1 0",
      "MISSING U+0069 1 789510",
    ]
    expect lines[11..] == first_collisions(20) + [too_many]
  })
}

test "cut_short follows a closing report with too many colliding pairs" with scenarios {
  with_server(() => {
    lines = lines_after_collisions(513, "FLU")
    expect lines[1] == "MISSING U+003F 1 0" and lines[2..22] == first_collisions(20)
    expect lines[22..]
      == ["UNUSED join f,i", too_many, "ERR cut_short the input ended in the middle of a command"]
  })
}

test "262,144 colliding pairs aren't too many" with scenarios {
  with_server(() => {
    expect lines_after_collisions(512, "FLUSH 1\n") == [
      "SHAPE 786434 1 262146 0 f - -",
      "MISSING U+003F 1 0",
      "COLLISION g0 g0 1 2 1",
      "UNUSED join f,i",
      "OK",
    ]
  })
}

// This text has each of 256 marks after each of so many bases, which have no anchors.
fn lines_after_unattached(base_count: Int, commands: Str) -> List<Text> {
  bases = List.filled_by(257, n => Char.of(u32(0x4E00 + n)) else panic("it's CJK"))
  marks = List.filled_by(256, n => Char.of(u32(0x5000 + n)) else panic("it's CJK"))
  var font = "{accented}\n", text = "i'V?"
  for n, base in bases { font.add("GLYPH b{n} 1\nCHAR {base} b{n}\n") }
  for n, mark in marks {
    font.add("GLYPH m{n} 0\nCHAR {mark} m{n}\nMARK m{n} top 0 0\n")
  }

  for base in bases[..base_count] {
    for mark in marks { text.add("{base}{mark}") }
  }

  lines_after_text(font, text, commands, last_shape: "m255 - - 0 -")
}

const unused_rules: List<Text> = [
  "UNUSED anchor A,top",
  "UNUSED anchor A,low",
  "UNUSED kern A,V",
  "UNUSED anchor acute,top",
]

test "too many unattached pairs still get their list" with scenarios {
  with_server(() => {
    lines = lines_after_unattached(257, "FLUSH 1\nFLUSH 0\n")
    expect lines[..3] == ["MISSING U+003F 1 3", "UNATTACHED b0 m0 1 5", "COLLISION acute V 1 1 50"]
    expect lines[3..7] == unused_rules
    expect lines[7] == "ERR too_many_unattached more than 65536 different pairs are unattached"
    expect lines[8] == "MISSING U+003F 1 3" and lines[9..] == unused_rules + ["OK"]
  })
}

test "65,536 unattached pairs aren't too many" with scenarios {
  with_server(() => {
    lines = lines_after_unattached(256, "FLUSH 1\n")
    expect lines[..3] == ["MISSING U+003F 1 3", "UNATTACHED b0 m0 1 5", "COLLISION acute V 1 1 50"]
    expect lines[3..] == unused_rules + ["OK"]
  })
}

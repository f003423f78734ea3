# Font Proofing Stream

A TCP server that runs sample text through a draft font's rules. You send widths, edge profiles, joins and kerning, and then text. Positioned shapes stream back with the rules that made them, and each flush lists missing characters, the most frequent collisions and unused rules.

## Run it

```sh
stet build
tmp/main --listen 127.0.0.1:7070
```

Then, in another terminal (this uses bash):

```sh
exec 3<>/dev/tcp/127.0.0.1/7070
cat >&3 <<'END'
GLYPH T 600 250..350 0..600
GLYPH o 500 20..480 -
GLYPH f 300 50..200 50..380
GLYPH f_f 560 50..460 50..640
CHAR T T
CHAR o o
CHAR f f
JOIN f f = f_f
GROUP SECOND @round o
KERN T @round -80
KERN T o -120
TEXT 3
TofTEXT 3
fT!FLUSH
END
head -n 22 <&3 | grep -v '^OK'
```

```
SHAPE 0 1 1 0 T - -
SHAPE 1 1 1 480 o - T,o
SHAPE 2 2 1 980 f_f f,f -
SHAPE 4 1 1 1540 T - -
SHAPE 5 1 1 2140 <missing> - -
MISSING U+0021 1 5
COLLISION f_f T 1 2 80
UNUSED kern T,@round
```

The pair's rule overrode its group's, and `ff` was joined across two chunks. There is no sign-in or encryption, so listen on a network that you trust.

The server takes one client at a time for each GiB of memory, and tells any others that it's `full`. It goes by the machine's or the container's memory, unless you set a limit such as `STET_MEMORY=4G`. Give it at least 1 GiB.

## Commands

Each connection has its own font, which is fixed once there is text. A command is a line, and its reply ends with `OK` or `ERR word detail`. Blank lines and lines that begin with `#` get no reply.

| Command | Meaning |
|-|-|
| `GLYPH name width band...` | A glyph and its edge profile, in horizontal bands from the bottom up. A band is `from..to`, where its ink is, or `-` for none. Every profile has the same number of bands, and a glyph such as a space may have no profile. |
| `CHAR c glyph` | The glyph for a character. Write a character as itself, or like `U+0020`. |
| `JOIN c c... = glyph` | A joined form for these characters. Text is read from the left, and the longest rule wins. |
| `GROUP FIRST\|SECOND @name glyph...` | Adds glyphs to a group for that side of a pair. A glyph has at most one group on each side. |
| `KERN first second amount` | Adjusts the space in a pair. Each side is a glyph or a `@group`. One rule applies: glyph and glyph, or else glyph and group, group and glyph, or group and group. |
| `TEXT size` | That many bytes of UTF-8 follow the line. A chunk may have any size, and may end anywhere, even inside a character. |
| `LINE text` | That text and a line feed. A command may end in CR LF, so use `TEXT` to keep a carriage return at the end of a line. |
| `FLUSH [count]` | Gives any letters that were waiting for a joined form their shapes, and reports on all the text so far, with up to `count` (or 20) collisions. Closing your side of the connection flushes too, if you've added to the font or the text since the last flush. |

| Reply | Meaning |
|-|-|
| `SHAPE start size line x glyph join kern` | The `size` characters from `start` (counted from 0) are this glyph, at `x` font units on that line (counted from 1). `join` is the rule that formed it, and `kern` the one that spaced it from the shape before, or `-`. The glyph may be `<missing>`, `<newline>` or `<return>`. |
| `MISSING code count first` | A character with no glyph, how often it came, and where it first did. |
| `COLLISION left right count first depth` | Two glyphs whose ink overlaps, how often, where they first did, and the furthest that the right one would have to move to clear the bands that overlap. A shape is only compared with the 16 inked shapes before it on its line, and nothing collides across a missing character. |
| `UNUSED join\|kern rule` | A rule that has never applied. |

Once more than 262,144 different pairs have collided, a flush sends no `COLLISION` lines, and ends with `ERR too_many_collisions` in place of `OK`. In every other way it's a flush as usual, with all its `MISSING` and `UNUSED` lines, and you can carry on. `FLUSH 0` asks for no collisions, so it still ends with `OK`.

After the errors `syntax`, `undefined`, `duplicate`, `bands`, `too_late`, `mid_character` and `limit`, nothing has changed and you can carry on. The others close the connection: `unknown_command`, `too_long`, `bad_size`, `encoding`, `cut_short`, `full`, `idle` and `stopping`. Letters that were waiting for a joined form get their shapes first.

You can pause for up to 10 minutes at a time, between commands, inside one or in your reading. After 10 minutes in which you've neither sent nor read anything, you're dropped. Your system only tells the server of your reading in steps, which can be a few hundred KB, so reading less than that doesn't end a pause.

A text can be any length, but read the replies as you go if you send more than 16 MiB. Otherwise each side waits for the other, and after 10 minutes the connection is reset, with no error. NOTES.md has the other limits and the finer rules.

## What's proved

The proofs are about a session (src/session.stet). They begin with definitions that have been parsed and the bytes of the text, and end with the lines that the session writes.

- **Your font is what you defined.** It starts empty. Before there is text, a valid definition is accepted if its quota has room. It's then kept, and adds no glyph, character, join, group member or kerning that it doesn't name. A refused one changes nothing.
- **A pair's rule wins.** Two glyphs with a rule of their own are spaced by it, whatever their groups say. Any other pair gets the most specific rule that covers it.
- **Chunks don't matter.** The same font, bytes and flushes give the same shapes, however the bytes are cut. The joined forms are those of all the text between two flushes, taking the longest from the left. Valid UTF-8 is never refused as text.
- **Every character is in exactly one shape.** After a flush, or a fault in the UTF-8, the shapes cover all the characters before it, in order. Each is the joined form for the characters at its place, or else that character's own glyph, a line ending, or `<missing>` if it has none. Each is written as one line, once and in order.
- **Positions are exact.** Each is the sum of the widths and kerning before it on its line, with the widths that you gave, and `.notdef`'s for a missing character.
- **A report is true of all the shapes so far.**
  - Each missing character is listed once, with its count and first place.
  - A shape is compared with the 16 inked shapes before it, back to the last line feed or missing character. Two collide just when they cover the same unit in some band.
  - Each listed pair has its true count, first place and worst depth. In a flush that gives no error, a pair is only left out if the list is full of pairs that collided at least as often.
  - Both lists have the most frequent first, and ties in the order that they were met.
  - The unused rules are just those that no shape names, in the order that they were defined.
  - A flush after valid text always writes a report. It gives an error just when collisions were asked for and more than 262,144 different pairs collided. It then lists no collisions, and the other two lists are still whole.

The compiler also checks that a connection uses no port but the network, tasks, the clock and the log, so it shares no font or text with another.

## What's checked at run time

It isn't proved that the server never panics. Overflow, which would take a line of trillions of letters, lookups by a glyph's or a rule's id, and that two profiles have the same number of bands are checked as it runs. A failure would end just that connection.

## What's only tested

- Parsing commands, the names that rules are given, how a character's code is spelled, and which error a refusal gets.
- That a shape is sent as soon as it's certain, and which pairs are left out when a tie crosses the end of the list.
- All that a connection does (src/talk.stet and src/wire.stet): handing the bytes to the session, sending its lines, waiting out a pause, flushing at the end of the input, and giving held letters their shapes before it closes.

Sessions are compared with an independent slow model, on random fonts with refused definitions, and on texts that are cut at random bytes, flushed several times, or stop being UTF-8. Three simulated clients at once are compared with it too, one that pauses at random places is compared with one that doesn't, and others check timeouts and shutdown. test/server.py runs the built server with a 3 MB book, every quota filled, eight clients at a time, and a full server on which every client has the largest font and report. slow/pauses.py pauses in real time, which takes 12 minutes, so it's run by hand.

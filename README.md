# Font Proofing Stream

A TCP server that runs sample text through a draft font's rules. You send widths, edge profiles, joins, kerning, marks, anchors and characters to ignore, and then text. Positioned shapes stream back with the rules that made them, and each flush lists missing characters, the most frequent unattached marks and collisions, and unused rules.

## Run it

```sh
stet build
tmp/main --listen 127.0.0.1:7070
```

Then, in another terminal (this uses bash):

```sh
exec 3<>/dev/tcp/127.0.0.1/7070
cat >&3 <<'END'
GLYPH T 600 250..350 0..600
GLYPH o 500 20..480 -
GLYPH f 300 50..200 50..380
GLYPH f_f 560 50..460 50..640
CHAR T T
CHAR o o
CHAR f f
JOIN f f = f_f
GROUP SECOND @round o
KERN T @round -80
KERN T o -120
TEXT 3
TofTEXT 3
fT!FLUSH
END
head -n 22 <&3 | grep -v '^OK'
```

```
SHAPE 0 1 1 0 T - -
SHAPE 1 1 1 480 o - T,o
SHAPE 2 2 1 980 f_f f,f -
SHAPE 4 1 1 1540 T - -
SHAPE 5 1 1 2140 <missing> - -
MISSING U+0021 1 5
COLLISION f_f T 1 2 80
UNUSED kern T,@round
```

The pair's rule overrode its group's, and `ff` was joined across two chunks. There is no sign-in or encryption, so listen on a network that you trust.

The server takes one client at a time for each GiB of memory, and tells any others that it's `full`. It goes by the machine's or the container's memory, unless you set a limit such as `STET_MEMORY=4G`. Give it at least 1 GiB.

## Commands

Each connection has its own font, which is fixed once there is text. A command is a line, and its reply ends with `OK` or `ERR word detail`. Blank lines and lines that begin with `#` get no reply.

| Command | Meaning |
|-|-|
| `GLYPH name width band...` | A glyph and its edge profile, in horizontal bands from the bottom up. A band is `from..to`, where its ink is, or `-` for none. Every profile has the same number of bands, and a glyph such as a space may have no profile. The name can't be `-` alone. |
| `CHAR c glyph` | The glyph for a character. Write a character as itself, or like `U+0020`. |
| `JOIN c c... = glyph` | A joined form for these characters. Text is read from the left, and the longest rule wins. |
| `GROUP FIRST\|SECOND @name glyph...` | Adds glyphs to a group for that side of a pair. A glyph has at most one group on each side. |
| `KERN first second amount` | Adjusts the space in a pair. Each side is a glyph or a `@group`. One rule applies: glyph and glyph, or else glyph and group, group and glyph, or group and group. |
| `ANCHOR glyph name x y` | A named point that marks attach to. `x` is in font units from the glyph's origin, and `y` is in whole bands. Marks may have anchors too. |
| `MARK glyph name x y` | Makes a glyph a mark, such as an accent, whose own point `x`, `y` goes on an anchor of that name. |
| `IGNORE c` | Ignores an invisible character, such as a soft hyphen or a byte order mark, whatever a `CHAR` or a `JOIN` says of it. Write it as in `CHAR`. |
| `TEXT size` | That many bytes of UTF-8 follow the line. A chunk may have any size, and may end anywhere, even inside a character. |
| `LINE text` | That text and a line feed. A command may end in CR LF, so use `TEXT` to keep a carriage return at the end of a line. |
| `FLUSH [count]` | Gives any characters that were waiting for more text their shapes, and reports on all the text so far, with up to `count` (or 20) unattached pairs and as many collisions. Closing your side of the connection flushes too, if you've added to the font or the text since the last flush. |

| Reply | Meaning |
|-|-|
| `SHAPE start size line x glyph join kern` | The `size` characters from `start` (counted from 0) are this glyph, at `x` font units on that line (counted from 1). `join` is the rule that formed it, and `kern` the one that spaced it from the last shape that isn't a mark or `<ignored>`, or `-`. The glyph may be `<missing>`, `<newline>`, `<return>` or `<ignored>`. A mark has two more fields: its rise in bands, and its anchor as `glyph,name`, or `-`. |
| `MISSING code count first` | A character with no glyph, how often it came, and where it first did. |
| `UNATTACHED base mark count first` | A mark that found no anchor on this base, how often, and where the mark first was. `base` is named as in `SHAPE`, or is `-` for none. |
| `COLLISION left right count first depth` | Two glyphs whose ink overlaps, how often, where they first did, and the furthest that the right one would have to move to clear the bands that overlap. A shape is only compared with the 16 inked shapes before it on its line, and nothing collides across a missing character. A mark's ink moves by its rise, even beyond the profile's bands, and never collides with the shape that it's attached to. |
| `UNUSED join\|kern\|anchor rule` | A rule that has never applied. |

A mark's base is the last shape before it on its line that isn't a mark or `<ignored>`. It attaches to the latest shape that has an anchor of its name, among its base and all the marks since, or among the line's earlier marks if it has no base. If there's none, it's unattached, and goes at its base's `x` plus width, or at 0, with no rise. A mark takes no room and is never kerned, and the shapes around a run of marks are kerned as a pair.

An ignored character takes no room and is never missing, and the text around it is set and checked as if it weren't there. It goes into the shape of the next character that isn't ignored, whose `start` and `size` count it. A report's places are shapes' starts, so one may point at an ignored character. If a flush or the end of the connection comes before that next character, the ignored ones that were waiting get one `<ignored>` shape, which affects no other.

You can flush as often as you like, even after each line of a book. A flush's time goes with the text since the last one and the lines that it writes.

Only the first 262,144 different pairs to collide are counted. Once there are more, a flush lists the most frequent of those, each with its true count, first place and depth over all the text. A pair that was first met later is never listed, however often it comes, so the list may lack even the most frequent collision of all. The flush therefore ends with `ERR too_many_collisions` in place of `OK`. In every other way it's a flush as usual, and you can carry on. `FLUSH 0` asks for no collisions, so it still ends with `OK`. The same goes for the `UNATTACHED` lines, with the first 65,536 different pairs and `ERR too_many_unattached`. If both limits are passed, both lists come, and the error is `too_many_collisions`.

After the errors `syntax`, `undefined`, `duplicate`, `bands`, `too_late`, `mid_character` and `limit`, nothing has changed and you can carry on. The others close the connection: `unknown_command`, `too_long`, `bad_size`, `encoding`, `cut_short`, `full`, `idle` and `stopping`. Characters that were waiting for more text get their shapes first.

So that a web page can't make your browser send commands, a first line that looks like an HTTP request closes the connection, with no reply at all. That's a word that could be an HTTP method (as any command or `#` could), a space, any one word, a space, and then `HTTP/` with only digits and dots after it, such as `# Proofing HTTP/2` or `LINE Understanding HTTP/1.1`. Either word may be empty. A connection that begins like a TLS handshake or a STUN message is closed too. Only the first line is checked, so begin with a blank line to avoid this.

You can pause for up to 10 minutes at a time, between commands, inside one or in your reading. After 10 minutes in which the server has seen you neither send nor read anything, you're dropped, and your font is lost. It only sees your reading when your system takes more of the replies from it. So reading what your system already holds may not end a pause, even if that's megabytes. Sending a blank line between commands does, and gets no reply.

A text can be any length, but read the replies as you go if you send more than 16 MiB. Otherwise each side waits for the other, and after 10 minutes the connection is reset, with no error. NOTES.md has the other limits and the finer rules.

## What's proved

The proofs are about a session, which is one connection's font and text (src/session.stet). They begin with definitions that have been parsed and the bytes of the text, and end with the lines for shapes and reports. Reading your commands and sending those lines are only tested.

- **Your font is what you defined.** It starts empty. Before there is text, a valid definition is accepted if its quota has room. It's then kept, and adds no glyph, character, join, group member, kerning, mark, anchor or ignored character that it doesn't name. A refused one changes nothing.
- **A pair's rule wins.** Two glyphs that aren't marks, and have a rule of their own, are spaced by it, whatever their groups say. Any other such pair gets the most specific rule that covers it.
- **Chunks don't matter.** The same font, bytes and flushes give the same shapes, however the bytes are cut. The joined forms are those of all the text between two flushes, taking the longest from the left. Valid UTF-8 is never refused as text.
- **Every character is in exactly one shape.** After a flush, or a fault in the UTF-8, the shapes cover all the characters before it, in order. Each shape is the joined form for its characters, or else one character's own glyph, a line ending, or `<missing>`. An ignored character goes into the shape of the next one that isn't ignored, or into an `<ignored>` shape if a flush or the end of the text comes first. Each shape is written as one line, once and in order.
- **Positions are exact.** A shape that isn't a mark is at the sum of the widths and kerning before it on its line, with the widths that you gave, `.notdef`'s for a missing character, and nothing for a mark or an ignored character.
- **Marks never move your letters.** Every other shape has the line, position and kerning that it would have if the marks' shapes were left out. Joins are found first, though, so an accent between `f` and `i` still keeps them from joining, which can move what follows.
- **A mark's point is exactly on its anchor,** however many are stacked. It attaches to the latest shape with an anchor of its name, back as far as its base, and is only unattached if there's none.
- **Ignored characters never change how the rest is set.** Apart from any `<ignored>` shapes, you get the glyphs, lines, positions, rises and rules that the text would have without them, if it were flushed at the same points.
- **Nor do they change what a report counts.** With or without them, the text uses the same rules, and meets the same missing characters, unattached marks and collisions, in the same order and with the same depths. Only the places differ.
- **A report is true of all the shapes so far.**
  - Each missing character is listed once, with its count and first place.
  - A shape is compared with the 16 inked shapes before it, back to the last line feed or missing character. It collides with one of those just when their ink overlaps in some band, once each has moved by its rise, and it isn't attached to that one. An overlap with a shape further back isn't reported.
  - Each listed pair, unattached or colliding, has its true count and first place, and a collision has its worst depth, even past the limits.
  - Only pairs that are counted are listed, and one of those is only left out if its list is full of pairs that came more often, or as often and were met earlier. In a flush that gives no error, that goes for every pair.
  - Missing characters, unattached pairs and collisions are each listed most frequent first, with ties in the order that they were met.
  - The unused rules are just those that no shape names, in the order that they were defined.
  - A flush after valid text always writes a report. It gives an error just when its count isn't 0, and more than 262,144 different pairs collided or more than 65,536 were unattached.

The compiler also checks that a connection reaches nothing outside itself but the network, the task scheduler, the clock and the log, so it shares no font or text with another.

## What's checked at run time

It isn't proved that a connection never panics or runs out of memory. As it runs, the server checks that no number overflows, which would take a line of trillions of shapes, that each glyph, anchor and rule that it looks up exists, that a mark's base isn't `<ignored>`, and that two profiles have the same number of bands. A failed check would end just that connection.

## What's only tested

- Parsing commands, the names of rules in `SHAPE` and `UNUSED` lines, the codes in `MISSING` lines, and which error a refusal or a flush gets.
- That a shape is sent as soon as it's certain.
- How long a flush takes.
- All that a connection does (src/talk.stet and src/wire.stet): handing the bytes to the session, sending its lines, waiting out a pause, flushing at the end of the input, and giving held characters their shapes before it closes.

Sessions are compared with an independent slow model, on random fonts with refused definitions, and on texts that are cut at random bytes, flushed several times, or stop being UTF-8. A text's replies are compared with those that it gets without its ignored characters. Three simulated clients at once are compared with the model too, one that pauses at random places is compared with one that doesn't, and others check timeouts and shutdown. test/server.py runs the built server with a 3 MB book, every quota filled, a stack of a million marks, 170 million ignored characters in a row, a glyph with all 131,072 anchors, eight clients at a time, and a full server on which every client has the largest font and report. test/reports.py compares reports with a model while both limits on pairs are being passed, and times books with a flush after each line, on connections that hold hundreds of thousands of rules and pairs. slow/pauses.py pauses in real time, which takes 12 minutes, so it's run by hand.

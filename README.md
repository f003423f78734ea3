# Font Proofing Stream

This is a TCP server for testing a draft typeface on whole books before you release it. It sets your text by the font's rules, and tells you which characters the font lacks, which letters collide, which accents have nothing to attach to, and which rules never applied.

## Proof a book

Build the server and start it. It has no sign-in or encryption, so only listen on a network that you trust.

```sh
stet build
tmp/main --listen 127.0.0.1:7070
```

You need two files. The font is a list of commands, like [example/font.txt](example/font.txt). The book is plain UTF-8 text, like [example/book.txt](example/book.txt), which has the two lines `Toffee` and `To flee!`.

The small client [example/proof.py](example/proof.py) sends the font, then the book in one `TEXT` command, and then a `FLUSH`, which asks for the report. Run it in another terminal, and pick the report and any errors out of the replies:

```sh
python3 example/proof.py 127.0.0.1 7070 example/font.txt example/book.txt > tmp/replies.txt
grep -v -e '^OK' -e '^SHAPE' tmp/replies.txt
```

```
MISSING U+0021 1 14
COLLISION f l 1 10 30
UNUSED kern T,@round
```

The report has three findings. Its places count the book's characters from 0.

- The font has no glyph for `!`, which came once, at place 14.
- An `f` ran into an `l` once, at place 10. The `l` would have to move 30 units to clear it.
- The rule that kerns `T` with round letters never applied, because `T` and `o` have a rule of their own.

The replies also say where each shape went, and by which rules:

```sh
grep '^SHAPE' tmp/replies.txt | head -n 3
```

```
SHAPE 0 1 1 0 T - -
SHAPE 1 1 1 480 o - T,o
SHAPE 2 2 1 980 f_f f,f -
```

Here the rule `T,o` moved the `o` back to 480 units, and the rule `f,f` joined two letters into the glyph `f_f`.

The next sections describe the protocol, and the last three say [what's proved](#whats-proved), what's checked at run time and [what's only tested](#whats-only-tested). NOTES.md has the finer rules.

## Defining a font

A command is one line, and its reply ends with `OK` or an error. Blank lines and lines that begin with `#` get no reply. Each connection has its own font, which is fixed once there is text, so another draft needs another connection.

| Command | What it defines |
|-|-|
| `GLYPH name width band...` | A glyph and its edge profile |
| `CHAR c glyph` | The glyph for a character |
| `JOIN c c... = glyph` | A joined form for several characters |
| `GROUP FIRST\|SECOND @name glyph...` | Members of a kerning group |
| `KERN first second amount` | A change to the space in a pair |
| `ANCHOR glyph name x y` | A point that marks attach to |
| `MARK glyph name x y` | A glyph that's a mark, such as an accent |
| `IGNORE c` | An invisible character to ignore |

Write a character as itself, or as a code like `U+0020`.

### Edge profiles

A profile cuts a glyph into horizontal bands, from the bottom up. Write a band as `from..to` to say where its ink is, or as `-` if it has none. Every profile in a font has the same number of bands, but a glyph such as a space may have no profile.

### Joins and kerning

Text is read from the left, and the longest join that matches wins.

Each side of a kerning rule is a glyph or a `@group`. A group is for either the first or the second side of a pair, and a glyph is in at most one group on each side. Only one rule applies to a pair. A rule for the two glyphs comes first, then one for a glyph and a group, then one for a group and a glyph, and last one for two groups.

### Marks

A mark's own point goes on an anchor of the same name. A point's `x` is in font units from the glyph's origin, and its `y` is in whole bands. Marks may have anchors too, so they can stack.

A mark's base is the last shape before it on its line that isn't a mark or `<ignored>`. It attaches to the latest shape that has an anchor of its name, among its base and all the marks since, or among the line's earlier marks if it has no base. If there's none, it's unattached, and goes at its base's `x` plus width, or at 0, with no rise. A mark takes no room and is never kerned, and the shapes around a run of marks are kerned as a pair.

### Ignored characters

Use `IGNORE` for a character such as a soft hyphen or a byte order mark. It wins over any `CHAR` or `JOIN` that names the character, whichever came first.

An ignored character takes no room and is never missing, and the text around it is set and checked as if it weren't there. It goes into the shape of the next character that isn't ignored, whose `start` and `size` count it. A report's places are shapes' starts, so one may point at an ignored character. If a flush or the end of the connection comes before that next character, the ignored ones that were waiting get one `<ignored>` shape, which affects no other.

## Sending text

There are two commands for text.

- `TEXT size` is followed by that many bytes of UTF-8. This chunk may have any size, and may end anywhere, even inside a character.
- `LINE text` sends that text and a line feed. A command may end in CR LF, and that CR isn't text, so use `TEXT` to keep a carriage return at the end of a line.

Shapes stream back as soon as they're certain, each as `SHAPE start size line x glyph join kern`.

- The shape stands for `size` characters from `start`, which counts from 0.
- It's `x` font units along its `line`, which counts from 1.
- `glyph` is one of your glyphs, or else `<missing>`, `<newline>`, `<return>` or `<ignored>`.
- `join` is the rule that formed it, and `kern` is the rule that spaced it from the last shape that isn't a mark or `<ignored>`. Either is `-` if there was none.
- A mark has two more fields. They are its rise in bands, and its anchor as `glyph,name`, or `-` if it's unattached.

## Getting a report

`FLUSH` gives shapes to any characters that were waiting for more text, and then reports on all the text so far. It lists up to 20 unattached pairs and 20 collisions, and `FLUSH count` asks for another number of each. Closing your side of the connection flushes too, if you've added to the font or the text since the last flush.

A report has four kinds of line. The first three are listed most frequent first, with ties in the order that they were met.

- `MISSING code count first` names a character with no glyph, how often it came, and where it first did.
- `UNATTACHED base mark count first` names a mark that found no anchor on this base, how often, and where the mark first was. The base is named as in `SHAPE`, or is `-` if there was none.
- `COLLISION left right count first depth` names two glyphs whose ink overlaps, how often, and where they first did. The depth is the furthest that the right one would have to move to clear the bands that overlap.
- `UNUSED kind rule` names a `join`, `kern` or `anchor` rule that has never applied. These are in the order that you defined them.

To find collisions, a shape is only compared with the 16 inked shapes before it on its line, marks included. Nothing collides across a missing character. A mark's ink moves by its rise, even beyond the profile's bands, and never collides with the shape that it's attached to.

### When to flush

A flush is cheap, since its time goes with the text since the last one and the lines that it writes. You can flush as often as after each line of a book.

**But don't flush inside a word.** No joined form spans a flush, so a flush there can leave false findings in every later report. Say that your font joins `ffi`, and you flush between `ff` and `i`. The three letters are then set separately. If the two `f`s collide, or the `i` has no glyph of its own, every later report on that connection says so, although the word has neither fault. A flush just after a line ending is always safe.

## Errors

An error is a line of the form `ERR word detail`. The word is for programs, and the detail is for people.

- After `syntax`, `undefined`, `duplicate`, `bands`, `too_late`, `mid_character` or `limit`, the command was refused. Nothing has changed, and you can carry on.
- After `too_many_collisions` or `too_many_unattached`, the flush was carried out, but a list may be incomplete, as the next section explains. You can carry on.
- After `unknown_command`, `too_long`, `bad_size`, `encoding`, `cut_short`, `full`, `idle` or `stopping`, the connection closes. Characters that were waiting for more text get their shapes first.

So that a web page can't make your browser send commands, a first line that looks like an HTTP request closes the connection, with no reply at all. That's a word that could be an HTTP method (as any command or `#` could), a space, any one word, a space, and then `HTTP/` with only digits and dots after it, such as `# Proofing HTTP/2` or `LINE Understanding HTTP/1.1`. Either word may be empty. A connection that begins like a TLS handshake or a STUN message is closed too. Only the first line is checked, so begin with a blank line to avoid this.

## Limits

**Clients.** The server takes one client at a time for each GiB of memory, and tells any others that it's `full`. It goes by the machine's or the container's memory, unless you set a limit such as `STET_MEMORY=4G`. Give it at least 1 GiB.

**Text.** A text can be any length, but read the replies as you go if you send more than 16 MiB. Otherwise each side waits for the other, and after 10 minutes the connection is reset, with no error.

**Colliding pairs.** Only the first 262,144 different pairs to collide are counted. Once there are more, a flush lists the most frequent of those, each with its true count, first place and depth over all the text. A pair that was first met later is never listed, however often it comes, so the list may lack even the most frequent collision of all. The flush therefore ends with `ERR too_many_collisions` in place of `OK`. In every other way it's a flush as usual. `FLUSH 0` asks for no collisions, so it still ends with `OK`.

**Unattached pairs.** The same goes for the `UNATTACHED` lines, with the first 65,536 different pairs and `ERR too_many_unattached`. If both limits are passed, both lists come, and the error is `too_many_collisions`.

NOTES.md has the limits on names, numbers and the size of a font.

## Pauses

You can pause for up to 10 minutes at a time, between commands, inside one or in your reading. After 10 minutes in which the server has seen you neither send nor read anything, you're dropped, and your font is lost. It only sees your reading when your system takes more of the replies from it. So reading what your system already holds may not end a pause, even if that's megabytes. Sending a blank line between commands does, and gets no reply.

## What's proved

The proofs are about a session, which is one connection's font and text (src/session.stet). They begin with definitions that have been parsed and the bytes of the text, and end with the lines for shapes and reports. Reading your commands and sending those lines are only tested.

- **Your font is what you defined.** It starts empty. Before there is text, a valid definition is accepted if its quota has room. It's then kept, and adds no glyph, character, join, group member, kerning, mark, anchor or ignored character that it doesn't name. A refused one changes nothing.
- **A pair's rule wins.** Two glyphs that aren't marks, and have a rule of their own, are spaced by it, whatever their groups say. Any other such pair gets the most specific rule that covers it.
- **Chunks don't matter.** The same font, bytes and flushes give the same shapes, however the bytes are cut. The joined forms are those of all the text between two flushes, taking the longest from the left. Valid UTF-8 is never refused as text.
- **Every character is in exactly one shape.** After a flush, or a fault in the UTF-8, the shapes cover all the characters before it, in order. Each shape is the joined form for its characters, or else one character's own glyph, a line ending, or `<missing>`. An ignored character goes into the shape of the next one that isn't ignored, or into an `<ignored>` shape if a flush or the end of the text comes first. Each shape is written as one line, once and in order.
- **Positions are exact.** A shape that isn't a mark is at the sum of the widths and kerning before it on its line, with the widths that you gave, `.notdef`'s for a missing character, and nothing for a mark or an ignored character.
- **Marks never move your letters.** Every other shape has the line, position and kerning that it would have if the marks' shapes were left out. Joins are found first, though, so an accent between `f` and `i` still keeps them from joining, which can move what follows.
- **A mark's point is exactly on its anchor,** however many are stacked. It attaches to the latest shape with an anchor of its name, back as far as its base, and is only unattached if there's none.
- **Ignored characters never change how the rest is set.** Apart from any `<ignored>` shapes, you get the glyphs, lines, positions, rises and rules that the text would have without them, if it were flushed at the same points.
- **Nor do they change what a report counts.** With or without them, the text uses the same rules, and meets the same missing characters, unattached marks and collisions, in the same order and with the same depths. Only the places differ.
- **A report is true of all the shapes so far.**
  - Each missing character is listed once, with its count and first place.
  - A shape is compared with the 16 inked shapes before it, back to the last line feed or missing character. It collides with one of those just when their ink overlaps in some band, once each has moved by its rise, and it isn't attached to that one. An overlap with a shape further back isn't reported.
  - Each listed pair, unattached or colliding, has its true count and first place, and a collision has its worst depth, even past the limits.
  - Only pairs that are counted are listed, and one of those is only left out if its list is full of pairs that came more often, or as often and were met earlier. In a flush that gives no error, that goes for every pair.
  - Missing characters, unattached pairs and collisions are each listed most frequent first, with ties in the order that they were met.
  - The unused rules are just those that no shape names, in the order that they were defined.
  - A flush after valid text always writes a report. It gives an error just when its count isn't 0, and more than 262,144 different pairs collided or more than 65,536 were unattached.

The compiler also checks that a connection reaches nothing outside itself but the network, the task scheduler, the clock and the log, so it shares no font or text with another.

## What's checked at run time

It isn't proved that a connection never panics or runs out of memory. As it runs, the server checks that no number overflows, which would take a line of trillions of shapes, that each glyph, anchor and rule that it looks up exists, and that two profiles have the same number of bands. A failed check would end just that connection.

## What's only tested

These parts have tests, but no proof:

- How commands are parsed, how rules are named in `SHAPE` and `UNUSED` lines, how codes are written in `MISSING` lines, and which error a refusal or a flush gets.
- That a shape is sent as soon as it's certain.
- How long a flush takes.
- All that a connection does (src/talk.stet and src/wire.stet). It hands the bytes to the session, sends its lines, waits out a pause, flushes at the end of the input, and gives held characters their shapes before it closes.

Sessions are compared with an independent slow model, on random fonts with refused definitions, and on texts that are cut at random bytes, flushed several times, or stop being UTF-8. A text's replies are compared with those that it gets without its ignored characters. Three simulated clients at once are compared with the model too, one that pauses at random places is compared with one that doesn't, and others check timeouts and shutdown.

Three scripts run the built server.

- test/server.py tries the example above, a 3 MB book, every quota filled, a stack of a million marks, 170 million ignored characters in a row, a glyph with all 131,072 anchors, eight clients at a time, and a full server on which every client has the largest font and report.
- test/reports.py compares reports with a model while both limits on pairs are being passed. It also times books with a flush after each line, on connections that hold hundreds of thousands of rules and pairs.
- slow/pauses.py pauses in real time, which takes 12 minutes, so it's run by hand.

`stet prove --thorough` checks the proofs, and `stet test --thorough --scripts` runs every test but that last script.

# Notes

## Rules that must always hold
1. My spacing rule for a specific pair always overrides the rules for its groups, even if it's 0.
2. How I cut my text into chunks never changes what comes back, so joined forms are found across chunks.
3. Every character that I send belongs to exactly one shape, in order, even if my font lacks it.
4. The position of each shape that isn't a mark is the exact sum of the widths and the kerning before it on its line, in whole font units. Marks never move my letters: every other shape has the position and kerning that it would have if the marks' shapes were left out.
5. An attached mark's point lies exactly on its anchor, however many marks are stacked.
6. A report tells the truth. However many pairs there are, it has every missing character and just the rules that never applied. Its collisions and its unattached marks have their true figures over all my text, and each list has the most frequent of the pairs that are counted, as many as I asked for. If either may lack a more frequent one, the report never ends in `OK`.
7. Ignored characters change nothing but places and sizes. The rest of my text has the glyphs, lines, positions, rises, rules and report that it would have without them.
8. Nobody else's font or text affects my proof.
9. A pause of less than 10 minutes never changes what I get back.
10. A flush's time goes with the text since the last flush and the lines that it writes, rather than with my whole font or all the earlier text.

## Other rules

### The font
- Glyphs and groups have to be defined before they're named, and nothing can be defined twice. A group can gain members, and its rules then cover them too.
- Groups of one name on the two sides are separate.
- A line feed or a carriage return can't have a glyph, be in a join or be ignored.
- A `CHAR` or a `JOIN` that names an ignored character is still accepted.
- An empty `TEXT` leaves the font open, but an empty `LINE` fixes it.

### Setting text
- Only a line feed begins a new line, and lines never wrap. A line carries on across a flush, with its kerning, marks and collisions.
- A carriage return has no width. Nothing is kerned across it, but shapes can collide across it.
- A joined form is kerned as its own glyph, and isn't joined again. Its letters need no glyphs, and aren't missing where they're part of it.
- A missing character is as wide as the glyph `.notdef`, or 0 if there is none. Nothing is kerned with it or across it, so `.notdef` is only kerned where a `CHAR` or a `JOIN` gives that glyph.
- An `<ignored>` shape is where the next letter would go before any kerning.
- A shape is a mark if its glyph is, even if a join formed it.
- A missing character or a carriage return can be a mark's base. Neither is a mark or has anchors, whatever is defined for `.notdef`.
- A join's name has its letters and other visible ASCII as themselves, however they were defined. A comma and anything else, such as a space or an accent, is written as its code.

### Reports
- A flush in the middle of a character is refused.
- All missing characters are the one base `<missing>` when unattached marks are counted.
- Ink that only touches doesn't collide.
- A mark is only spared from colliding with the one shape that it's attached to, which still counts as one that it's compared with. So a stacked or unattached mark can collide with its base.
- A rule that matched but was always overridden is unused. So is a kerning rule that only matched marks, a join that names an ignored character, and an anchor until a mark attaches to it. `IGNORE` itself is never listed as unused.

### Connections
- If the text isn't UTF-8, or the input ends inside a character, the proof ends with an error. Every whole character before that gets its shape first, but there's no report.
- If the input ends inside a command, the text that has arrived is flushed, and `cut_short` follows that flush's last line. An unfinished line is ignored, even if it's a `LINE`.
- Once an error that closes the connection has reached the client's system, the server doesn't wait for more input, so a later send may fail.
- A shutdown gives a command that's under way about 3 seconds. A client that's still behind in its reading is then reset, with no error.
- Closing the sending side ends a pause, as sending does.
- After a pause of 10 minutes, a client gets `idle` if the server was waiting for its input, and is reset if the server was waiting for it to read.
- A client that has paused keeps its place on a full server, even if it hasn't sent anything yet. So does one that has finished, until its system has taken the last reply.

### Limits
- A name has 1 to 63 ASCII letters, digits or `._-`, and a glyph's can't be `-` alone.
- A width is from 0 to 1,000,000, and kerning, ink and a point's x are within ±1,000,000. A point's y is within ±1,000, and a flush's count is at most 4,294,967,295.
- A profile has at most 32 bands, a join 2 to 16 characters, and a command's line 65,536 bytes.
- A connection has at most 65,536 glyphs, 131,072 characters, 32,768 joins, 262,144 kerning rules, 131,072 anchors and 1,024 ignored characters.

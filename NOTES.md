# Notes

## Rules that must always hold
1. My spacing rule for a specific pair always overrides the rules for its groups, even if it's 0.
2. How I cut my text into chunks never changes what comes back, so joined forms are found across chunks.
3. Every character that I send belongs to exactly one shape, in order, even if my font lacks it.
4. The position of each shape that isn't a mark is the exact sum of the widths and the kerning before it on its line, in whole font units. Marks and ignored characters add nothing to the sum.
5. A report tells the truth. However many pairs collide, it has every missing character and just the rules that never applied. Its collisions have their true figures over all my text, and are the most frequent of the pairs that are counted, as many as I asked for. If it may lack a more frequent one, it never ends in `OK`.
6. Nobody else's font or text affects my proof.
7. A pause of less than 10 minutes never changes what I get back.
8. Marks never move my letters: every other shape has the position and kerning that it would have if the marks' shapes were left out.
9. An attached mark's point lies exactly on its anchor, however many marks are stacked.
10. A report's unattached marks have their true figures over all my text, and are the most frequent of the pairs that are counted, as many as I asked for. If it may lack a more frequent one, it never ends in `OK`.
11. Ignored characters never change how the rest of my text is set. It has the glyphs, lines, positions, rises and rules that it would have without them.
12. Ignored characters never change a report, other than the places in it.
13. A flush's time goes with the text since the last flush and the lines that it writes, rather than with my whole font or all the earlier text.

## Other rules
- A flush doesn't end the text. No joined form spans it, but the line, its kerning and its collisions carry on. A report covers all of the connection's text.
- The font is fixed at the first text. Another draft needs another connection.
- A rule for a glyph with a group beats one for a group with a glyph.
- The CR of a `LINE` that ends in CR LF isn't text, so it gets no shape and no place.
- Closing after only definitions gives a report.
- The server takes one client for each GiB of memory.
- A joined form is kerned as its own glyph, and isn't joined again. Its letters need no glyphs, and aren't missing where they're part of it.
- A missing character is as wide as the glyph `.notdef`, or 0 if there is none. Nothing is kerned or collides across it.
- Only a line feed begins a new line, and lines never wrap. A carriage return has no width, and nothing is kerned across it. Neither can have a glyph, be in a join or be ignored.
- `IGNORE` wins over a `CHAR` or a `JOIN` that names the character, whichever came first. Those are still accepted, and such a join is unused. `IGNORE` itself is never listed as unused.
- A flush's shapes cover all the text before it, so ignored characters never wait through one. A run that's last at a flush, or at the end of the connection, gets one `<ignored>` shape, even if more text follows.
- An `<ignored>` shape is where the next letter would go before any kerning. It isn't a mark's base, and kerning, marks and collisions carry on across it.
- Joins are found before marks are set. A shape is a mark if its glyph is, even if a join formed it.
- A missing character or a carriage return can be a mark's base. Neither is a mark or has anchors, whatever is defined for `.notdef`.
- All missing characters are the one base `<missing>` when unattached marks are counted.
- A shape is compared with the 16 before it on its line that have ink, marks included. Ink that only touches doesn't collide.
- A mark is only spared from colliding with the one shape that it's attached to, which still counts among its 16. So a stacked or unattached mark can collide with its base.
- Missing characters, unattached marks and collisions are listed most frequent first, with ties in the order that they were met. Unused rules are in the order that they were defined.
- A rule that matched but was always overridden is unused. So is a kerning rule that only matched marks, and an anchor until a mark attaches to it.
- Glyphs and groups have to be defined before they're named, and nothing can be defined twice. A group can gain members, and its rules then cover them too.
- A flush in the middle of a character is refused.
- Before any error that closes the connection, the characters that were waiting for more text get their shapes.
- Once such an error has reached the client's system, the server doesn't wait for more input, so a later send may fail.
- If the text isn't UTF-8, or the input ends inside a character, the proof ends with an error. Every whole character before that gets its shape first, but there's no report.
- If the input ends inside a command, the text that has arrived is flushed, and `cut_short` follows that flush's last line. An unfinished line is ignored, even if it's a `LINE`.
- A shutdown gives a command that's under way about 3 seconds. A client that's still behind in its reading is then reset, with no error.
- A name has 1 to 63 ASCII letters, digits or `._-`, and a glyph's can't be `-` alone. A width is from 0 to 1,000,000, and kerning, ink and a point's x are within ±1,000,000. A point's y is within ±1,000. A profile has at most 32 bands, a join 2 to 16 characters, and a command's line 65,536 bytes.
- A connection has at most 65,536 glyphs, 131,072 characters, 32,768 joins, 262,144 kerning rules, 131,072 anchors and 1,024 ignored characters.
- A pause ends when the client sends anything, closes its sending side, or reads enough that its system takes more of the replies.
- After a pause of 10 minutes, a client gets `idle` if the server was waiting for its input, and is reset if the server was waiting for it to read. Nothing is saved.
- A client that has paused keeps its place on a full server, even if it hasn't sent anything yet. So does one that has finished, until its system has taken the last reply.

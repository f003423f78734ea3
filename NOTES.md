# Notes

## Open questions
SPEC.md is a brief, so these were decided here.
- **Does a flush end the text?** No. It has to give every character its shape, so no joined form spans a flush. But the line, its kerning and its collisions carry on.
- **Does a report cover the text since the last flush?** No, it covers all of the connection's text, so that a rule is only called unused if no book used it.
- **Can the font change during a proof?** No. It's fixed at the first text, so that a report is about one font. Another draft needs another connection.
- **Which rule wins between a glyph with a group, and a group with a glyph?** The one that names the left glyph, as in UFO font sources.

## Rules that must always hold
1. My spacing rule for a specific pair always overrides the rules for its groups, even if it's 0.
2. How I cut my text into chunks never changes what comes back, so joined forms are found across chunks.
3. Every character that I send belongs to exactly one shape, in order, even if my font lacks it.
4. Each position is the exact sum of the widths and the kerning before it on its line, in whole font units.
5. A report tells the truth: it has every missing character, the most frequent collisions, and just the rules that never applied.
6. Nobody else's font or text affects my proof.

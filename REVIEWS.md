# Reviews

## 2027-01-08, at 95fd500

I found no wrong answer, lost character or panic. There is one bug, which only costs time.

### Bug: flushing after every line makes a book with many colliding pairs 100 times slower

**Input.** A designer proofs a Chinese book a line at a time, with a `FLUSH` after each. Half of the draft's 3,000 glyphs overhang by 10 units, so 189,340 different pairs collide, which is within the limit. Send this script's 4 MB of output on one connection, and read the replies as they come.

```python
import random
random.seed(1)
chars = [chr(0x4E00 + n) for n in range(3000)]
weights = [1 / (n + 1) for n in range(3000)]
for n, c in enumerate(chars):
    print(f"GLYPH g{n} 1000 0..{1010 if n % 2 else 1000}\nCHAR {c} g{n}")
for _ in range(30_000):
    print("LINE " + "".join(random.choices(chars, weights, k=40)) + "\nFLUSH")
```

**Right answer.** The replies in a few seconds. Without the flushes the book takes 0.9 s, and each flush follows just 41 new characters and writes at most 20 collisions.

**What it did.** It took 91 s. With `FLUSH 0`, whose whole reply here is `OK`, it took 98 s, although a font with no overhang gets the very same bytes back in 0.6 s. With a tenth of the glyphs overhanging, and plain `FLUSH`, it took 11.5 s.

### For the owner to decide

README.md or NOTES.md gives each of these, so they aren't bugs, but they could hurt a designer. The examples use these definitions:

```
GLYPH A 600 0..600 200..400
GLYPH V 600 200..400 0..600
GLYPH f 300 50..200 50..380
GLYPH ffi 760
CHAR A A
CHAR V V
CHAR f f
JOIN f f i = ffi
IGNORE ~
```

1. **A flush inside a word puts false findings in every later report.** `ff`, `FLUSH` and `i` end with `MISSING U+0069 1 2`, `COLLISION f f 1 0 30` and `UNUSED join f,f,i`. Without that flush there are none. A client that flushes every so many bytes will meet this.
2. **An ordinary book can pass the limit on colliding pairs.** With all 3,000 glyphs overhanging, 800,000 characters drawn as above make 283,340 pairs. The report then has `ERR too_many_collisions` and no collisions, for the draft that needs them most.
3. **One bad byte costs the report.** `fV?` and then a Latin-1 `é` and a space give three shapes and `ERR encoding`, with no `COLLISION` or `MISSING` line. A client that pauses 3 s before it sends the rest gets a broken pipe, and only sees the error if it still reads.
4. **Silent connections lock designers out.** On a 3 GiB server, three clients fill it, even if one has sent nothing. A blank line every 9 minutes keeps a place, and there's no sign-in.
5. **Sixteen inked marks hide a collision between two letters, with no warning.** `f`, 15 marks stacked above it and `V` give `COLLISION f V 1 0 80`. With 16 marks no collision is listed. Real text is unlikely to have so many.
6. **Ignored characters before a flush don't go into the next letter's shape,** as the ticket on `IGNORE` asked. `A~`, `FLUSH` and `V` give `SHAPE 1 1 1 600 <ignored> - -`, which a client written from that ticket won't expect. This is NOTES.md's open question.

### What I tried

All of it was on the built server, over real sockets.

- 20,000 random sessions, four at a time, against a model that I wrote in Python. They mixed joins, groups, kerning, stacked marks, ignored and missing characters and both line endings, cut at random bytes and flushed with counts that cut through ties. Every reply agreed.
- Odd input: `=`, `,`, `#`, a space, NUL and a byte order mark in definitions, CR LF, `TEXT 0`, the largest `TEXT` size, a `FLUSH` count past 32 bits, lines around 65,536 bytes, eight bad UTF-8 endings, and input that ends inside a command or a character.
- Sizes: 15 million letters that each collide with 16 others in 32 bands (27 s), a million letters after a run of marks with 128,000 anchors, and the largest font with reports of over 100 MB on a 1 GiB server (about 530 MB at most).
- Callers: twelve heavy clients, beside which others were answered within 0.1 s, 500 reconnections in a row to a server with one place, clients that vanish with replies unread, and a shutdown inside a chunk, inside a line and with a slow reader.
- Pauses, in real time: 9 minutes inside an ignored character inside a joined form, and being dropped as idle with characters still waiting.

# Reviews

## 2027-01-08, at 95fd500

I found no wrong answer, lost character or panic. There is one bug, which only costs time.

### Bug: flushing after every line makes a book with many colliding pairs 100 times slower

**Input.** A designer proofs a Chinese book a line at a time, with a `FLUSH` after each. Half of the draft's 3,000 glyphs overhang by 10 units, so 189,340 different pairs collide, which is within the limit. Send this script's 4 MB of output on one connection, and read the replies as they come.

```python
import random
random.seed(1)
chars = [chr(0x4E00 + n) for n in range(3000)]
weights = [1 / (n + 1) for n in range(3000)]
for n, c in enumerate(chars):
    print(f"GLYPH g{n} 1000 0..{1010 if n % 2 else 1000}\nCHAR {c} g{n}")
for _ in range(30_000):
    print("LINE " + "".join(random.choices(chars, weights, k=40)) + "\nFLUSH")
```

**Right answer.** The replies in a few seconds. Without the flushes the book takes 0.9 s, and each flush follows just 41 new characters and writes at most 20 collisions.

**What it did.** It took 91 s. With `FLUSH 0`, whose whole reply here is `OK`, it took 98 s, although a font with no overhang gets the very same bytes back in 0.6 s. With a tenth of the glyphs overhanging, and plain `FLUSH`, it took 11.5 s.

### For the owner to decide

README.md or NOTES.md gives each of these, so they aren't bugs, but they could hurt a designer. The examples use these definitions:

```
GLYPH A 600 0..600 200..400
GLYPH V 600 200..400 0..600
GLYPH f 300 50..200 50..380
GLYPH ffi 760
CHAR A A
CHAR V V
CHAR f f
JOIN f f i = ffi
IGNORE ~
```

1. **A flush inside a word puts false findings in every later report.** `ff`, `FLUSH` and `i` end with `MISSING U+0069 1 2`, `COLLISION f f 1 0 30` and `UNUSED join f,f,i`. Without that flush there are none. A client that flushes every so many bytes will meet this.
2. **An ordinary book can pass the limit on colliding pairs.** With all 3,000 glyphs overhanging, 800,000 characters drawn as above make 283,340 pairs. The report then has `ERR too_many_collisions` and no collisions, for the draft that needs them most.
3. **One bad byte costs the report.** `fV?` and then a Latin-1 `é` and a space give three shapes and `ERR encoding`, with no `COLLISION` or `MISSING` line. A client that pauses 3 s before it sends the rest gets a broken pipe, and only sees the error if it still reads.
4. **Silent connections lock designers out.** On a 3 GiB server, three clients fill it, even if one has sent nothing. A blank line every 9 minutes keeps a place, and there's no sign-in.
5. **Sixteen inked marks hide a collision between two letters, with no warning.** `f`, 15 marks stacked above it and `V` give `COLLISION f V 1 0 80`. With 16 marks no collision is listed. Real text is unlikely to have so many.
6. **Ignored characters before a flush don't go into the next letter's shape,** as the ticket on `IGNORE` asked. `A~`, `FLUSH` and `V` give `SHAPE 1 1 1 600 <ignored> - -`, which a client written from that ticket won't expect. This is NOTES.md's open question.

### What I tried

All of it was on the built server, over real sockets.

- 20,000 random sessions, four at a time, against a model that I wrote in Python. They mixed joins, groups, kerning, stacked marks, ignored and missing characters and both line endings, cut at random bytes and flushed with counts that cut through ties. Every reply agreed.
- Odd input: `=`, `,`, `#`, a space, NUL and a byte order mark in definitions, CR LF, `TEXT 0`, the largest `TEXT` size, a `FLUSH` count past 32 bits, lines around 65,536 bytes, eight bad UTF-8 endings, and input that ends inside a command or a character.
- Sizes: 15 million letters that each collide with 16 others in 32 bands (27 s), a million letters after a run of marks with 128,000 anchors, and the largest font with reports of over 100 MB on a 1 GiB server (about 530 MB at most).
- Callers: twelve heavy clients, beside which others were answered within 0.1 s, 500 reconnections in a row to a server with one place, clients that vanish with replies unread, and a shutdown inside a chunk, inside a line and with a slow reader.
- Pauses, in real time: 9 minutes inside an ignored character inside a joined form, and being dropped as idle with characters still waiting.

## 2027-01-08, at 4bf1664

This is a second look at the same code, in places that the review above left out. I found no wrong answer, lost character or panic. There is one bug, which only costs time. It's like the one above, but no pair collides in it, so check a fix against both.

### Bug: a flush that lists nothing is slow if the font has many rules, or many marks are unattached

**Input.** A designer kerns every pair of 500 glyphs, and proofs each pair once, so no rule is unused. Then comes a book, with a flush after each line. Run this script with the argument `kerning`, send its 10 MB of output on one connection, and read the replies as they come. With `marks`, the font has no kerning but 125 marks that lack their anchors, and the book has 46,905 different unattached pairs. Both are within the limits.

```python
import random, sys
random.seed(1)
chars = [chr(0x4E00 + n) for n in range(500)]
for n, c in enumerate(chars):
    print(f"GLYPH g{n} 1000\nCHAR {c} g{n}")
if sys.argv[1] == "kerning":
    for a in range(500):
        for b in range(500):
            print(f"KERN g{a} g{b} -5")
    for a in chars:
        print("LINE " + "".join(a + b for b in chars))
else:
    for n in range(125):
        print(f"MARK g{n} top 0 0")
for _ in range(30_000):
    print("LINE " + "".join(random.choices(chars, k=40)) + "\nFLUSH 0")
```

**Right answer.** The replies in a few seconds. Each flush follows just 41 new characters, and its whole reply is `OK`. With one flush at the end, `kerning` takes 2.4 s and `marks` 0.4 s. With all the flushes but no `KERN` lines, `kerning` takes 0.7 s.

**What it did.** `kerning` took 75 s, or 82 s with plain `FLUSH`, and `marks` took 21 s. Twenty clients that sent `marks` at once, on four cores, took up to 4.5 minutes.

### For the owner to decide

These add to the six above.

1. **A client that's steadily reading can be dropped as idle, and lose its font.** Mine read the replies to a 3 MB text quickly, which made its system's buffer grow. It then sent 70,000 more letters, whose 2.3 MB of replies all fitted in that buffer, and read 150 KB a minute. After 10 minutes and about 1.5 MB it was dropped with `ERR idle`, so its `FLUSH` got no report. The server can't see such reading, and NOTES.md's rule on pauses allows this. But README.md puts the reading that can go unseen at "a few hundred KB", and doesn't say that a blank line would keep the connection.
2. **A first line that looks like an HTTP request closes the connection, with no reply at all.** A font file that begins with the comment `# Proofing HTTP/2` gets no bytes back, not even an error, while `# Proofing the HTTP/2` works. So it goes for `LINE Understanding HTTP/1.1`, if that's the first line. This is the server library's defense against web pages, so it isn't a bug, but neither README.md nor NOTES.md gives it.

### What I tried

All of it was on the built server, over real sockets. Apart from the above, it behaved as documented.

- Every Unicode character but the line endings, in a `CHAR`, a `JOIN`, the text and an error's detail. None split a reply's line or a shape's fields.
- About 40 odd definitions and commands, with signs, other digits, malformed bands and codes, and values at their limits. `GROUP FIRST @g a a` is accepted although it names a member twice, which does no harm.
- Filling the 16 MiB of unread input with a 100 MB text, 2 million one-byte chunks, 8 million short lines and 16 million blank ones.
- Memory: the largest font and report eight times in a row on a 1 GiB server (about 520 MB at most, and not growing), four at the same moment on a 4 GiB one, and a client that trickles its text after such a report.
- Places: 40 clients connecting at once at seven sizes of memory, reconnecting to a server with one place after four of the errors that close a connection, and newcomers beside 20 busy clients, who were answered within 0.01 s.
- Starting on port 0, a host name, IPv6 and a port that's in use.
- 44 shutdowns, during a closing report, a flush, a chunk, queued lines and a final error, with clients up to 6 s behind. Each got all its replies or a reset, and never a short reply with a normal close.
- Pauses, in real time: 9 minutes 57 seconds before the first byte, inside a verb, between CR and LF and with replies unread, and either side of 10 minutes with 40 MB to send and nothing read. A client that never read lost its place after 10 minutes.

# Reviews

## 2027-01-07, at 083d524
I found no wrong text, wrong bytes or wrong error from a codec. Both bugs are in what comes before one is made.

### What I tried
- A program that adds the package by `stet add`, against a separate Python model of README.md's format. All of some 109,000 answers agreed, over 2,400 sets of options. They had from 2 to 1,112,055 symbols, limits up to 5,000, checks, lines, separators, mixed case, chunks down to a byte, damage and bad UTF-8.
- Streams pushed a byte at a time at the largest limit, 100 MB through the demo, and predictions for 2^56 bytes.
- How often eight kinds of damage pass a check, in four alphabets.
- The demo with odd alphabets and numbers, unreadable input and a full disk. README.md's example and slow/importer.sh both pass.

### Bugs
1. **A limit or a number of check symbols that's 0 or less ends the caller's program.**
   - Input: a caller reads an Int `n` from its arguments, and calls `Codec("0123456789", Options { check_symbols: n })` with a `catch`. `n` is 0 or -1. `max_block_bytes: n` does the same. So does `check_symbols: other.check_symbols()`, if `other` has no check.
   - Right answer: a codec, or an error that the `catch` gets, as it does for 1. Rule 9 in NOTES.md promises that for "whatever limit or number of check symbols I give", and README.md says that "any other k fails at once with `CheckOutOfRange`". The ticket for checks asked this only of a positive k, but neither page says so.
   - What it did: the caller built with no warning, and then panicked at its `Options` with "The value doesn't meet its type's `where` clause" and exit code 101. The demo isn't affected.
2. **The demo writes symbols that it wasn't given, if its alphabet isn't UTF-8.** This one is minor.
   - Input: `printf '\xaf' | demo $'0123456789ABCDE\xc9'`, whose last symbol is "É" as a Latin-1 terminal sends it.
   - Right answer: an error, since that byte isn't a Unicode character. By rule 7, a text holds nothing but the user's symbols.
   - What it did: it printed "A" and the private-use character U+10FEC9 (bytes f4 8f bb 89), and exited with 0.

### Gaps for the owner to decide
Each of these follows the format or the rules as they're written, but could hurt a user.
- **A check doesn't notice the wrong block limit.** `printf 'hello!' | demo --check 14 0123456789 | demo --decode --check 14 --block 4 0123456789` gives the bytes 2c d6 bc 48 7a 21, and exits with 0. README.md says to decode with the same options, but not that even the longest check can't tell.
- **A symbol that's mistyped as a separator can pass a check,** since it counts as lost and not as replaced. Take "0123456789ABCDEFGHJKMNPQRSTVWXYZ" with 2 check symbols and "-" ignored. [0, 131, 13] is "021GT02", and "021GT-2", which is one key away, decodes to [0, 131].
- **In binary with 2 check symbols, some damage passes every time,** and not once in 3. "A" is "0100000110". Swapping two bits that have one between them gives "0001000110", which decodes to [17], and adding eight zeros gives [65, 128]. In decimal, hex and base 32, nothing that I tried passed more often than once in p.
- **A large limit makes streams much slower,** which README.md doesn't say. Encoding 100 MB in decimal digits took 0.5 s at the default limit, 6 s at 1,000 and 81 s at 10,000, which saves 0.8% of the symbols. Decoding took 0.4 s, 1.7 s and 18 s.
- **Two texts in a row can decode as one.** In base 64, "YQ" twice, on two lines, gives 61 06 10 and not "aa", with no error.
- **The gaps that the owner's tickets have already accepted** are as README.md describes them. I saw keys of mixed lengths sort wrongly, a wrong digit pass where there's no check, "❤️👍" give other bytes once U+FE0F was stripped, and a decoder give wrong bytes before its check failed.

## 2027-01-07, at cc7ae0c
This second review looked where the one above didn't. I found no bug in the package, and one minor one in the demo. The code hasn't changed since that review, so its two bugs are still open.

### What I tried
- An importer built as a Python library, against a new model of README.md's format, for every alphabet size from 2 to 1,299 and some around 4,096 and 65,536. All 5,214 cases agreed. As JavaScript and as WebAssembly, it gave the same texts, bytes, errors and predictions, and read codes in mixed case.
- 64 tasks that share one codec, a caller that stores streams and matches each type of error, `stet prove deps` in an importer, and `stet release`.
- Texts meant to be slow: millions of separators before, among and after the symbols, whole and a byte at a time, with the largest blocks and checks. The slowest took 1.2 s for 33 MB. The check whose prime takes the longest to find (64,904 symbols, k = 3) took 74 ms, as README.md says.
- 5 GB through the demo and back. Offsets past 2^32 were right, and memory didn't grow. Also slow readers, non-blocking pipes, closed streams, and alphabets that look like options.

### Bugs
1. **The demo reads on after its output has failed.** This one is minor.
   - Input: `head -c 20G /dev/zero | demo 0123456789 > /dev/full`, or `demo 0123456789 < /dev/urandom > /dev/full`. Decoding does the same.
   - Right answer: it stops at the first failed write, since the rest of the work is thrown away. `base64` stops in 3 ms, with "No space left on device".
   - What it did: it encoded all 20 GB, and only after 90 s said "The program couldn't write its standard output" and exited with 101. With endless input, it had said nothing when I stopped it after 30 s.

### Gaps for the owner to decide
- **With some short checks, swapped lines pass every time,** and not about once in p times as README.md says. In hex with `--check 2 --wrap 50`, encode "Pay Alice 100 dollars." and "Pay Bob 999 dollars.", each padded with spaces to 25 bytes, and swap the first two lines. Bob then comes first, with no error. The swap passed for all of 300 random inputs, and for none with lines of 48. "ACGT" with k = 2 and lines of 6 or 60 does the same. It follows from the ticket's format, wherever r to the power of the line's width leaves 1 when divided by p.
- **Z85 and RFC 4648 hold only for some limits,** which README.md doesn't say. The default is one of them. In Z85's alphabet, "HelloWorld" decodes to 86 4f d2 6f b5 59 f7 5b with a limit of 4 or 136, but to 8a c1 4e 2d 8a 50 f8 c6 with 137, with no error. In base 32 with a limit of 4, "foobar" is "GM33PGEYLS" and not "MZXW6YTBOI".
- **Base 45's alphabet doesn't give RFC 9285,** even with a limit of 2, and README.md warns only about base 58. That standard's "BB8" means "AB", but decodes here to 58 fa, with no error.
- **Order is kept only where texts are compared by bytes or code points.** README.md's option and warnings don't say so, though its proved rules do. With `sortable` and base 62, [35] is "0Z" and [36] is "0a", which JavaScript's `localeCompare` puts the other way round. Even its plain `sort` puts [255] before [0] in "Ａ😀" (U+FF21, U+1F600), since it compares UTF-16.
- **The demo can fill a disk by reading its own output.** With "hello, world" in f, `demo 0123456789 < f >> f` reached my limit of 100 MB in half a second. `base64` does that too, though not on so small a file.
- **A codec can't be a `const`.** The compiler refuses one with "A constant can't hold a Frozen". So a program with one fixed alphabet has to pass its codec around, or make it again for each call.

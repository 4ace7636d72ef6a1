# Reviews

## 2027-01-07, at 083d524
I found no wrong text, wrong bytes or wrong error from a codec. Both bugs are in what comes before one is made.

### What I tried
- A program that adds the package by `stet add`, against a separate Python model of README.md's format. All of some 109,000 answers agreed, over 2,400 sets of options. They had from 2 to 1,112,055 symbols, limits up to 5,000, checks, lines, separators, mixed case, chunks down to a byte, damage and bad UTF-8.
- Streams pushed a byte at a time at the largest limit, 100 MB through the demo, and predictions for 2^56 bytes.
- How often eight kinds of damage pass a check, in four alphabets.
- The demo with odd alphabets and numbers, unreadable input and a full disk. README.md's example and slow/importer.sh both pass.

### Bugs
1. **A limit or a number of check symbols that's 0 or less ends the caller's program.**
   - Input: a caller reads an Int `n` from its arguments, and calls `Codec("0123456789", Options { check_symbols: n })` with a `catch`. `n` is 0 or -1. `max_block_bytes: n` does the same. So does `check_symbols: other.check_symbols()`, if `other` has no check.
   - Right answer: a codec, or an error that the `catch` gets, as it does for 1. Rule 9 in NOTES.md promises that for "whatever limit or number of check symbols I give", and README.md says that "any other k fails at once with `CheckOutOfRange`". The ticket for checks asked this only of a positive k, but neither page says so.
   - What it did: the caller built with no warning, and then panicked at its `Options` with "The value doesn't meet its type's `where` clause" and exit code 101. The demo isn't affected.
2. **The demo writes symbols that it wasn't given, if its alphabet isn't UTF-8.** This one is minor.
   - Input: `printf '\xaf' | demo $'0123456789ABCDE\xc9'`, whose last symbol is "É" as a Latin-1 terminal sends it.
   - Right answer: an error, since that byte isn't a Unicode character. By rule 7, a text holds nothing but the user's symbols.
   - What it did: it printed "A" and the private-use character U+10FEC9 (bytes f4 8f bb 89), and exited with 0.

### Gaps for the owner to decide
Each of these follows the format or the rules as they're written, but could hurt a user.
- **A check doesn't notice the wrong block limit.** `printf 'hello!' | demo --check 14 0123456789 | demo --decode --check 14 --block 4 0123456789` gives the bytes 2c d6 bc 48 7a 21, and exits with 0. README.md says to decode with the same options, but not that even the longest check can't tell.
- **A symbol that's mistyped as a separator can pass a check,** since it counts as lost and not as replaced. Take "0123456789ABCDEFGHJKMNPQRSTVWXYZ" with 2 check symbols and "-" ignored. [0, 131, 13] is "021GT02", and "021GT-2", which is one key away, decodes to [0, 131].
- **In binary with 2 check symbols, some damage passes every time,** and not once in 3. "A" is "0100000110". Swapping two bits that have one between them gives "0001000110", which decodes to [17], and adding eight zeros gives [65, 128]. In decimal, hex and base 32, nothing that I tried passed more often than once in p.
- **A large limit makes streams much slower,** which README.md doesn't say. Encoding 100 MB in decimal digits took 0.5 s at the default limit, 6 s at 1,000 and 81 s at 10,000, which saves 0.8% of the symbols. Decoding took 0.4 s, 1.7 s and 18 s.
- **Two texts in a row can decode as one.** In base 64, "YQ" twice, on two lines, gives 61 06 10 and not "aa", with no error.
- **The gaps that the owner's tickets have already accepted** are as README.md describes them. I saw keys of mixed lengths sort wrongly, a wrong digit pass where there's no check, "❤️👍" give other bytes once U+FE0F was stripped, and a decoder give wrong bytes before its check failed.

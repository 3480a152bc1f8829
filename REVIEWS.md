# Reviews

## 2027-01-07, at 3a6eab7

**No bug found.** I called the C release, with and without hashes, from callers that aren't committed.

- About 30 million calls agreed with a separate model of README.md's steps, selection, focus and
  window. They covered every pair of lists of up to five rows from four kinds, two of them twins, and
  drawn edits of up to 300 rows, with many ties, poor hashes and the largest heights.
- Under the address and undefined-behavior sanitizers, I tried passing each new view back in, calling
  from inside a callback, four threads with a million rows and 1 MiB of stack each, running out of
  memory at many points, and callbacks that contradict themselves.
- I timed sorts, rotations, sliding logs, filters and patterned hashes at a million rows, all of them
  selected, and one shuffle of five million. Apart from 3 and 4 below, times fit README.md.

### For the owner to decide
README.md or NOTES.md names each of these gaps, and each could hurt a user. The worst is first. Each
letter is a row, and a digit after it is its contents. Times are rough.

1. **An update can still hide the cursor,** so the next key acts on a row that's out of sight. The last
   ticket asks for a scroll in each case below, but the program puts NOTES.md's rule 10 first, as its
   open question says. The old list is `abcdefgh`.

   | Change | New list | Top, height, focus | New focus | New top | The ticket's top |
   |-|-|-|-:|-:|-:|
   | Two rows arrive above the cursor | `abcxydefgh` | 0, 4, 3 | 5 | 0 | 2 |
   | The cursor's row is bumped to the front | `eabcdfgh` | 3, 3, 4 | 0 | 4 | 0 |
   | The cursor's row and the one above are replaced | `xycdefgh` | 1, 3, 1 | 0 | 2 | 0 |
   | Four rows arrive above the cursor | `awxyzbcdefgh` | 0, 3, 1 | 5 | 0 | 3 |

   In the third, the focus passes to a row that the user has never seen, and the window starts below
   it. In the fourth, top 4 would show the focus and keep rule 10 too. Of my calls that needed a
   scroll, about a fifth didn't get it. Should the focus win?

2. **A deleted row's twin is selected if anything else changes too.** Old `a1 a2 b` with selection [0]
   and new `a2 b x` give selection [0], which is now `a2`. So if a row arrives as the user deletes
   `a1`, a second Delete destroys the copy that they kept. An earlier ticket allowed this. Is it still
   acceptable in a list that changes by itself?

3. **One new row makes a quick filter slow.** Keep every other row of 100,000, and add one at the end.
   `compare` takes 12 s. If every tenth old row is the same separator, `compare_hashed` takes 11 s. At
   300,000 rows, each takes about 100 s, and so does the change back. A filter alone takes 0.1 s for a
   million rows. Should a filter stay quick while rows arrive?

4. **Hundreds of copies are slow too, if many identities have them.** README.md only warns of thousands.
   With 500 copies of every identity, `compare_hashed` takes 5 s to shuffle 100,000 rows, and 55 s for a
   million, where unique rows take 2 s. Should that be quicker, or the warning wider?

# Reviews

## 2027-01-07, at 3a6eab7

**No bug found.** I called the C release, with and without hashes, from callers that aren't committed.

- About 30 million calls agreed with a separate model of README.md's steps, selection, focus and
  window. They covered every pair of lists of up to five rows from four kinds, two of them twins, and
  drawn edits of up to 300 rows, with many ties, poor hashes and the largest heights.
- Under the address and undefined-behavior sanitizers, I tried passing each new view back in, calling
  from inside a callback, four threads with a million rows and 1 MiB of stack each, running out of
  memory at many points, and callbacks that contradict themselves.
- I timed sorts, rotations, sliding logs, filters and patterned hashes at a million rows, all of them
  selected, and one shuffle of five million. Apart from 3 and 4 below, times fit README.md.

### For the owner to decide
README.md or NOTES.md names each of these gaps, and each could hurt a user. The worst is first. Each
letter is a row, and a digit after it is its contents. Times are rough.

1. **An update can still hide the cursor,** so the next key acts on a row that's out of sight. The last
   ticket asks for a scroll in each case below, but the program puts NOTES.md's rule 10 first, as its
   open question says. The old list is `abcdefgh`.

   | Change | New list | Top, height, focus | New focus | New top | The ticket's top |
   |-|-|-|-:|-:|-:|
   | Two rows arrive above the cursor | `abcxydefgh` | 0, 4, 3 | 5 | 0 | 2 |
   | The cursor's row is bumped to the front | `eabcdfgh` | 3, 3, 4 | 0 | 4 | 0 |
   | The cursor's row and the one above are replaced | `xycdefgh` | 1, 3, 1 | 0 | 2 | 0 |
   | Four rows arrive above the cursor | `awxyzbcdefgh` | 0, 3, 1 | 5 | 0 | 3 |

   In the third, the focus passes to a row that the user has never seen, and the window starts below
   it. In the fourth, top 4 would show the focus and keep rule 10 too. Of my calls that needed a
   scroll, about a fifth didn't get it. Should the focus win?

2. **A deleted row's twin is selected if anything else changes too.** Old `a1 a2 b` with selection [0]
   and new `a2 b x` give selection [0], which is now `a2`. So if a row arrives as the user deletes
   `a1`, a second Delete destroys the copy that they kept. An earlier ticket allowed this. Is it still
   acceptable in a list that changes by itself?

3. **One new row makes a quick filter slow.** Keep every other row of 100,000, and add one at the end.
   `compare` takes 12 s. If every tenth old row is the same separator, `compare_hashed` takes 11 s. At
   300,000 rows, each takes about 100 s, and so does the change back. A filter alone takes 0.1 s for a
   million rows. Should a filter stay quick while rows arrive?

4. **Hundreds of copies are slow too, if many identities have them.** README.md only warns of thousands.
   With 500 copies of every identity, `compare_hashed` takes 5 s to shuffle 100,000 rows, and 55 s for a
   million, where unique rows take 2 s. Should that be quicker, or the warning wider?

## 2027-01-07, again, at 8c59d67

**No bug found.** I called the C release where the review above didn't, from callers that aren't committed.

- That review's model stopped at 300 rows. I checked about 13,000 changes to lists of 300 to a million
  rows, and 900,000 to shorter ones, against a new model, with eight kinds of hash and, below 4,000 rows,
  with none. It replayed the steps, and checked the fewest moves, that neighbors move together, the
  selection, the focus and the window. It also counted the questions, which a window never changed.
- I timed up to 10,000 edits among a million rows that are mostly placeholders, separators or one log
  line, a million rows against twenty, and sorts within groups. The slowest took 3 s.
- I called it from C99 and C++, from a static program and a plugin, on a fiber, and on threads with as
  little as 96 KiB of stack. I left a callback by `longjmp` and by throwing, gave sizes at and past the
  limit, and looked for leaks over 80,000 calls.

### For the owner to decide
The four gaps above are still open. These are more, worst first. None breaks a rule in SPEC.md, README.md
or NOTES.md, but each could hurt a user.

5. **Reordering twins selects the other one,** even if nothing is deleted or edited. The user drags `a1`
   down a row, and Delete then destroys `a2`. Sorting does it too, and so does dragging a section whose
   header shares an identity. Each result below is the same with and without hashes.

   | Old list | New list | Selection | New selection | Where those rows went |
   |-|-|-|-|-|
   | `a1 a2 b` | `a2 a1 b` | [0] | [0] | [1] |
   | `s1 a b s2 c d` | `s2 c d s1 a b` | [0, 1, 2] | [0, 4, 5] | [3, 4, 5] |

   NOTES.md says that such copies are refreshed and not moved. Keeping the selection would sometimes take
   more moves than the fewest. Which matters more?

6. **If the focused row is removed during a sort, the cursor lands far from its neighbors.** Reverse 1,000
   unique rows and remove row 500, with top 490, height 20 and focus 500. Its neighbors are now rows 498
   and 499. But only one row "stayed in order", and a tie decides which, so the old place is an end of the
   list, and the two functions choose opposite ends.

   | Function | New focus | New top | New top, following the focus |
   |-|-:|-:|-:|
   | `compare` | 0 | 490 | 0 |
   | `compare_hashed` | 998 | 490 | 979 |

   So the cursor is hidden, or if the user follows it, as README.md advises, they lose their place. Should
   the focus pass to a neighbor that moved?

7. **A log that repeats a line can throw the reader to its end.** A log of 1,000 lines drops its first,
   `a1`, as `a2` arrives at the end. With top 0, selection [0] and no height, that's a move, so the top is
   999 and the new line is selected. This needs an identity that repeats, such as a line's message. Should
   README.md warn that a log needs an id for each line?

8. **A heap only lasts for one `rowdiff_free_heap`, and README.md doesn't say so.** Loop over its
   `rowdiff_TRY` example with `heap` declared outside the loop, as a program that redraws might. The first
   call works, and the later ones give `rowdiff_HEAP_LOST`, so the list stops updating. The header says
   that this status means that an earlier call stopped, but none did, and `rowdiff_stopped()` is NULL.
   Zeroing the heap before each call works. Should README.md say that?

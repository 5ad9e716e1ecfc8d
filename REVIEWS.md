# Reviews

## 2027-01-07, at 7ceb504
I found no wrong count, mark or example. I found one bug, in time and memory.

### What I tried
- 4,000 small random networks against a brute-force count of my own, with pins, allowances, bonds to
  an oxygen's own image, huge shifts, `flux` lines, defect ranges, and names such as `bond` and `*`.
  About half had arrangements. The totals, bond counts, biases, marks, flux tables and examples all
  agreed. Numbers held under another allowance, and `--show` refused those just outside the range.
- Malformed and extreme options, hidden characters, CR line ends, a file that's cut short, doubled or
  reached through a link, the report piped back in, and a full disk.
- Cells, slabs, rods and clusters of ice Ih and Ic, and tubes, of many lengths and with shuffled lines.
- Slow examples against quick ones for the 80-molecule cell, which agreed. Asking for 100 to 10,000
  examples, with ranges and flux, stayed within the memory limit. I stopped three such runs after one
  or two minutes, once their slow examples had begun.

### Bug: a 96-molecule slab takes nearly two minutes and 9 GB, where a longer one takes 16 s
**Input.** The 6 × 1 × 2 cell, without the bonds that wrap along its third axis:

    (awk '$1=="bond" && $6+0==0' examples/ice-ih-96.txt; echo 'flux 0 0 0') | tmp/main - -d 2 -e 0

**The right answer** is the same report, at no more cost than a longer slab of the same cross
section, since README.md says that the cross section sets the cost and "length is cheap".

**What it did.** It gave the total 25407729387985803032, with memory warnings, at a cost that an 8 GB
laptop couldn't meet. Two shuffles of the lines cost about the same.

| With `flux 0 0 0` and `-d 2 -e 0` | Time | Memory |
|-|-|-|
| This slab, of 96 molecules | 108 s | 9.2 GB |
| The same slab 8 cells long, of 128 molecules | 16 s | 2.0 GB |
| The same slab 10 cells long, of 160 molecules | 31 s | 3.9 GB |
| This slab, after a separate one 7 cells long that has no shifts | 39 s | 2.5 GB |

Dividing the separate slab out of the last run gives just the first run's totals, so the program can
count this very slab for much less. The rod that also lacks the second axis's wrapping bonds does the
same: 17 s and 1.6 GB at 6 cells long, but 1.4 s and 0.3 GB at 8.

### For the owner to decide
Each of these does what README.md or NOTES.md says, but could still hurt.
1. **A range's numbers don't start at 1** (the open question in NOTES.md). examples/ring.txt with
   `-d 1..1` has a total of 7, numbered 4 to 10, and `--show 3` is refused. The message is clear.
2. **A range above the number of oxygens still does the whole count.** The total for
   examples/ice-ih-64.txt with `-d 65..65` has to be 0, yet I stopped it at 10 GB, after 53 s. The
   ticket lets a range cost what a plain `N` does. Should this one answer at once?
3. **A space before a symmetry label's `#` can pin the wrong bond.** With `bond O1 O2` and
   `bond O1 O2 1 0 0`, the line `pin O1 O2 #1 1 0 0` pins the one that doesn't wrap, with no warning.
4. **The memory warning can miss a network of hundreds of molecules,** where README.md speaks only
   of thousands. A pentagonal tube of 400 with `-d 400 -e 0` took 2.0 GB with no warning, and ice Ih
   as 2 × 2 × 6 cells (192 molecules) took 1.2 GB with none.
5. **Names that look the same can be different oxygens.** That goes for `é` as one character and as
   `e` with an accent, and for `b` with and without the blank U+2800 after it. Only the summary shows
   it, as with any misspelling.

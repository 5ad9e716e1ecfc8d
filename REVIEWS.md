# Reviews

## 2027-01-07, at 7ceb504
I found no wrong count, mark or example. I found one bug, in time and memory.

### What I tried
- 4,000 small random networks against a brute-force count of my own, with pins, allowances, bonds to
  an oxygen's own image, huge shifts, `flux` lines, defect ranges, and names such as `bond` and `*`.
  About half had arrangements. The totals, bond counts, biases, marks, flux tables and examples all
  agreed. Numbers held under another allowance, and `--show` refused those just outside the range.
- Malformed and extreme options, hidden characters, CR line ends, a file that's cut short, doubled or
  reached through a link, the report piped back in, and a full disk.
- Cells, slabs, rods and clusters of ice Ih and Ic, and tubes, of many lengths and with shuffled lines.
- Slow examples against quick ones for the 80-molecule cell, which agreed. Asking for 100 to 10,000
  examples, with ranges and flux, stayed within the memory limit. I stopped three such runs after one
  or two minutes, once their slow examples had begun.

### Bug: a 96-molecule slab takes nearly two minutes and 9 GB, where a longer one takes 16 s
**Input.** The 6 × 1 × 2 cell, without the bonds that wrap along its third axis:

    (awk '$1=="bond" && $6+0==0' examples/ice-ih-96.txt; echo 'flux 0 0 0') | tmp/main - -d 2 -e 0

**The right answer** is the same report, at no more cost than a longer slab of the same cross
section, since README.md says that the cross section sets the cost and "length is cheap".

**What it did.** It gave the total 25407729387985803032, with memory warnings, at a cost that an 8 GB
laptop couldn't meet. Two shuffles of the lines cost about the same.

| With `flux 0 0 0` and `-d 2 -e 0` | Time | Memory |
|-|-|-|
| This slab, of 96 molecules | 108 s | 9.2 GB |
| The same slab 8 cells long, of 128 molecules | 16 s | 2.0 GB |
| The same slab 10 cells long, of 160 molecules | 31 s | 3.9 GB |
| This slab, after a separate one 7 cells long that has no shifts | 39 s | 2.5 GB |

Dividing the separate slab out of the last run gives just the first run's totals, so the program can
count this very slab for much less. The rod that also lacks the second axis's wrapping bonds does the
same: 17 s and 1.6 GB at 6 cells long, but 1.4 s and 0.3 GB at 8.

### For the owner to decide
Each of these does what README.md or NOTES.md says, but could still hurt.
1. **A range's numbers don't start at 1** (the open question in NOTES.md). examples/ring.txt with
   `-d 1..1` has a total of 7, numbered 4 to 10, and `--show 3` is refused. The message is clear.
2. **A range above the number of oxygens still does the whole count.** The total for
   examples/ice-ih-64.txt with `-d 65..65` has to be 0, yet I stopped it at 10 GB, after 53 s. The
   ticket lets a range cost what a plain `N` does. Should this one answer at once?
3. **A space before a symmetry label's `#` can pin the wrong bond.** With `bond O1 O2` and
   `bond O1 O2 1 0 0`, the line `pin O1 O2 #1 1 0 0` pins the one that doesn't wrap, with no warning.
4. **The memory warning can miss a network of hundreds of molecules,** where README.md speaks only
   of thousands. A pentagonal tube of 400 with `-d 400 -e 0` took 2.0 GB with no warning, and ice Ih
   as 2 × 2 × 6 cells (192 molecules) took 1.2 GB with none.
5. **Names that look the same can be different oxygens.** That goes for `é` as one character and as
   `e` with an accent, and for `b` with and without the blank U+2800 after it. Only the summary shows
   it, as with any misspelling.

## 2027-01-07, a second review, at 7d0e196
I looked where the first review didn't. I found no wrong count, mark, number or example, and one more
bug in time and memory.

### What I tried
- Numbers across versions: builds of 9d30710, 081fd0c, b4315ff and 8b0c2b5 gave today's very reports
  for 300 shuffled and pinned networks of up to 400 molecules. So did the last with a `flux` line.
- The order under a `flux` line, which is only partly proved. For 100 pinned cells of 16 molecules,
  the list of all arrangements with the line was just the list without it, filtered.
- 60 reports for 80 to 240 molecules, nearly all with totals past 64 bits. I worked out again their
  sums, biases and marks, the examples' spread, and each example's pins, defects and flux.
- Other networks: clathrate sI, primitive cells, sheets, bilayers, larger cages, two lattices inside
  each other as in ice VII, many separate cages, trees, and cells with half their bonds missing.
- Moving oxygens across the cell's faces, which changed neither the `flux 0 0 0` total nor its cost.
- The cost of each single pin in the 48-, 80- and 96-molecule cells, and of many pins in larger ones.
- Repeated options, and `-e 1000000000` into a stalled pipe, which stayed at 6 MB.

### Bug: a cell with many pinned molecules passes 17 GB, where half a second would do
**Input.** A periodic cell of ice Ic with 432 molecules, and no options. 130 of the molecules are held
in place, each by a `pin` for its own two hydrogens:

    awk -v all=0 'BEGIN { for (i = 0; i < 216; i++) for (k = 0; k < 4; k++) {
      step = k < 3 ? 6^k : 0; w = step && int(i / step) % 6 == 5; j = i + step - 6 * step * w
      x = w * (k == 0); y = w * (k == 1); z = w * (k == 2); print "bond a" i, "b" j, x, y, z
      if (2 * i % 5 < 3 && k < 2) print "pin a" i, "b" j, x, y, z
      if (2 * i % 5 < 3 && k >= 2 && all) print "pin b" j, "a" i, 0 - x, 0 - y, 0 - z } }' | tmp/main -

**The right answer** is a total of 2754, within seconds. A plain backtracking search in Python lists
them all in 0.1 s. With `all=1`, the input also pins the two bonds that each held molecule accepts.
That rules out nothing, since no defects are allowed, and the program then takes 0.4 s to give the
search's total and bond counts. README.md offers pinning many bonds as the way to make a thick cell
fit, and doesn't say that pins which follow from others have to be written out too.

**What it did.** It printed five memory warnings and no report. I stopped it at 17 GB, after 98 s,
when its last warning was for 614 of the 864 bonds. Smaller cells of ice Ih show the same, with
molecules chosen at random and held as they are in a random arrangement:

| Cell | Two pins for each held molecule | All four |
|-|-|-|
| This one | stopped at 17 GB, after 98 s | 0.4 s, 40 MB |
| Ice Ih, 3 × 3 × 3 cells, with 43 of 216 held | 37 s, 7.1 GB | 2 s, 0.4 GB |
| Ice Ih, 5 × 3 × 3 cells, with 90 of 360 held | stopped at 17 GB, after 200 s | 13 s, 3.0 GB |

With the further pins that those imply in turn, the last two take about 1 s each. In a cell of 96
molecules with 6 to 9 held, the gap was at most about sevenfold in 11 tries. I stopped a twelfth at 5 GB.

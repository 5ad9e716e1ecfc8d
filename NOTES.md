# Notes

## Open questions about the spec
1. **What is one defect?** The spec doesn't say. Here it's one oxygen that keeps a number of
   hydrogens outside its allowance, however far outside. So a fully bonded oxygen that keeps 0 or 4
   is one defect, like one that keeps 1 (OH⁻) or 3 (H₃O⁺). A bond with no hydrogen or two (a Bjerrum
   defect) is never counted, since the spec puts exactly one on each bond. It matters: of the 3,120
   arrangements of examples/ice-ic-8.txt with two defects, 336 have an oxygen that keeps 0 or 4.
2. **What may a surface oxygen keep if the network doesn't say?** Here, whatever a whole water
   molecule could, with its other hydrogens dangling: 1 or 2 with three bonds, 0 to 2 with two, and
   0 or 1 with one. Where a dangling hydrogen points doesn't make another arrangement.
3. **Can an oxygen have more than four bonds?** Here "fully bonded" means four, and a fifth is
   refused as a mistake in the network.
4. **May a name have a `#` in it?** Crystal structures often write a symmetry copy as `O2#1`. Here
   `#` always starts a comment, so `bond O1 O2#1 1 0 0` is read as `bond O1 O2`, with no warning.
   The alternative is to refuse a `#` that touches a word, which would refuse `bond a b# note` too.
5. **May the arrangements of long cells be renumbered?** Here rule 7 holds, and so an example of
   10 × 1 × 2 cells of ice Ih takes 18 s, where all the counts take 2 s. Numbering them in the
   sweep's order would make that instant, and src/pinning.stet could go.
6. **Do networks of thousands of molecules matter?** The spec says small cells and cages. Here the
   memory warning can miss a very long one (a tube of 4,000 molecules took 3.3 GB without a word),
   and the search finds no good order for a large tree (one of 1,457 molecules had taken 3 GB after
   20 s, and was less than a third done).

## Rules that must always hold
1. The totals are exact. Every arrangement that keeps my pins and my defect allowance is counted
   once, under its own number of defects, and nothing else is counted.
2. Every arrangement puts exactly one hydrogen on each bond, including bonds that wrap around the
   cell.
3. A bond's two directional counts always sum to the total.
4. A bond is reported as forced only when its opposite direction has a count of zero.
5. An example never breaks one of my pins, and has just the defects that it says it has.
6. Each number from 1 to the total names a different arrangement.
7. For the same file, a number that I've written down goes on naming the same arrangement, whatever
   the defect allowance, and in later versions too.

## Other rules
- The lines of a network can come in any order. Only the first mistake is reported, and pins and
  allowances are looked at once the rest is right.
- These are refused: a network with no bonds, a bond that's listed twice (even from its other end),
  a bond that's pinned both ways, a second allowance for one oxygen, and an allowance for a fully
  bonded oxygen or for more hydrogens than it has bonds.
- A line that may not be what it looks like is refused, and the message names the character. That's
  one with a control character, an invisible one or an unusual space outside its comment, or with a
  line break other than LF or CR LF in the middle of it, even in a comment.
- The defect allowance is 0 unless it's given. The totals have a row for each number of defects up
  to the allowance, or to the number of oxygens if that's less.
- A bond's counts cover every arrangement within the defect allowance, each with the same weight.
- If there are no arrangements, the report says so after the totals and lists no bonds, so none is
  called forced. That's an answer, and the exit code is 0.
- `--show` with a number above the total is refused, and no report is printed. With `--examples` as
  well, the spread examples come first.
- Arrangements with the same number of defects are numbered in an order that depends only on the
  network's bonds and pins, as they're listed. The sweep may take another, which changes no answer.
- There's no limit on a network's size. Once a sweep's states need 1 GB, and each time that doubles,
  a line on standard error says so. That's a lower bound, as it leaves out counts past 64 bits.

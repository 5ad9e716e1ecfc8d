# Notes

## Open questions about the spec
None.

## Rules that must always hold
1. The totals are exact. Every arrangement that keeps my pins, my defect allowance and any `flux`
   line is counted once, under its own number of defects, and no other is counted or shown. An
   example has just the defects and the flux that it says it has.
2. Every arrangement puts exactly one hydrogen on each bond, including bonds that wrap around the
   cell. So a bond with no hydrogen or two (a Bjerrum defect) is never counted.
3. A bond's two directional counts always sum to the total.
4. A bond is reported as forced only when its opposite direction has a count of zero.
5. Each counted arrangement has a number of its own. The numbers have no gaps, and start at 1, or
   for `M..N`, after those of the arrangements with fewer than M defects. For the same file, a
   number that I've written down goes on naming the same arrangement, whatever the defect allowance,
   and in later versions too. That holds even where renumbering would make an example faster.
6. No part of a word on a `bond`, `pin`, `allow` or `flux` line is ever dropped as a comment.
7. Asking for examples never takes a run beyond about 3 GB, or four times what its counts need if
   that's more.
8. Each row of the flux table is exactly the count that a `flux` line for that row gives at that
   number of defects, and the rows sum to the totals.
9. No two bonds are ever written alike in a report.

## Other rules
- An oxygen is one defect however far it's outside its allowance, so a fully bonded one that keeps 0
  or 4 counts like one that keeps 1 or 3.
- Where a dangling hydrogen points doesn't make another arrangement.
- The lines of a network can come in any order. Only the first mistake is reported, and pins and
  allowances are looked at once the rest is right.
- These are refused: a network with no bonds, a bond that's listed twice (even from its other end),
  an oxygen's fifth bond, a bond that's pinned both ways, a second allowance for one oxygen, and an
  allowance for a fully bonded oxygen or for more hydrogens than it has bonds.
- If a bond shares several written forms with earlier ones, the message gives the first of `--`,
  `->` and `<-`. One that's also listed twice, or is an oxygen's fifth, gets that message instead.
- A line that may not be what it looks like is refused, and the message names the character. That's
  one with a control character, an invisible one or an unusual space outside its comment, or with a
  line break other than LF or CR LF in the middle of it, even in a comment. But a byte-order mark at
  the start of the file is skipped, and so is a form feed or a CR at either end of a line, so a `#`
  after a leading one still begins the line.
- A number in a shift, a `flux` line or `--defects` may have a `+` or leading zeros. A range needs
  both its ends, which may be the same, and can't run backward. In the file, a number that doesn't
  fit in 64 bits is refused. In `--defects`, one that's negative or above 2^56 is, and each refusal
  names the option.
- The summary gives each value of a `flux` line in the form that it was written in, without a `+` or
  leading zeros.
- If flux is asked for, a network is refused when the sizes of its shifts along one axis add up to
  2^63 or more.
- If there are no arrangements, the report says so after the totals and lists no bonds, so none is
  called forced. That's an answer, and the exit code is 0.
- `--show` with a number that no counted arrangement has is refused, and no report is printed. The
  message gives the total, or the first and last numbers if they don't start at 1. For a range that
  starts above the number of oxygens, it always says that the range counts none. With `--examples`
  as well, the spread examples come first.
- Arrangements with the same number of defects are numbered in an order that depends only on the
  network's bonds and pins, as they're listed.
- A long cell's counts are written out at once, into a pipe too, and don't wait for the sweep that
  would make its examples quick.
- There's no limit on a network's size. A memory warning can come before the memory is taken, once
  it's known to be needed, and even from a sweep that's tried for the examples and then given up. A
  run warns of each size once, whichever of its parts comes to it first.

# ice

Counts the ways that hydrogens can sit on a network of water molecules under the ice rules.

## The network's file
Each line is one statement, and `#` starts a comment. An oxygen's name is any word.

| Line | Meaning |
|-|-|
| `bond A B` | A and B share a bond. List each bond once, from either end. |
| `bond A B 1 0 -1` | A bond that wraps: A is bonded to the image of B that's this many cells away along the three axes. B may be A itself. |
| `pin A B` | The hydrogen on that bond is nearer A. For a bond that wraps, add B's shift as seen from A, so `pin B A -1 0 1` pins the one above the other way. |
| `allow A 0 1` | A is a surface oxygen (it has fewer than four bonds), and may keep any of these numbers of its bonds' hydrogens close. Without this line, it may keep what a water molecule could if the rest dangle: 1 or 2 with three bonds, 0 to 2 with two, 0 or 1 with one. |

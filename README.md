# ice

Counts the ways that hydrogens can sit on a network of water molecules under the ice rules.

## The network's file
Each line is one statement, and `#` starts a comment. An oxygen's name is any word.

| Line | Meaning |
|-|-|
| `bond A B` | A and B share a bond. List each bond once, from either end. |
| `bond A B 1 0 -1` | A bond that wraps: A is bonded to the image of B that's this many cells away along the three axes. B may be A itself. |

# ice

`ice` counts the ways that hydrogens can sit on a network of water molecules, such as a small cell
of ice or a water cage. Each bond between two oxygens holds one hydrogen, nearer one end. The *ice
rules* say that an oxygen with four bonds keeps exactly two of them close, and one on the surface
has an allowance of its own. An oxygen that keeps the wrong number is a *defect*.

You list the bonds in a file, pin any whose direction you know, and say how many defects to allow.
The program reports the exact totals by number of defects, how far each bond leans to one end, and
some numbered example arrangements.

## A first run
A network is a text file with a line for each bond. This is examples/ring.txt:

    # A ring of four molecules, with a fifth hanging from it.
    bond a b
    bond b c
    bond c d
    bond d a
    bond a e

    pin a e    # a donates to e
    allow b 1  # b donates exactly one of its two bonds
    allow c 1

From the top of the project, build the program, and count the arrangements with up to one defect:

    stet release -o out/ice
    out/ice examples/ring.txt --defects 1 --examples 2

The second command prints this report:

    Oxygens: 5 (5 on the surface)
      may keep 1 or 2: a
      may keep 1: b c
      may keep 0 or 1 or 2: d
      may keep 0 or 1: e
    Bonds: 5 (0 wrapping, 1 pinned)

    defects  arrangements
          0             3
          1             7
      total            10

    bond  near first  near second     bias
    a--b           4            6  -0.2000
    b--c           5            5   0.0000
    c--d           6            4  +0.2000
    d--a           6            4  +0.2000
    a--e          10            0  +1.0000  pinned a->e

    Arrangement 1: 0 defects
        a->b b->c c->d d->a a->e

    Arrangement 10: 1 defect (b keeps 0)
        a->b b<-c c<-d d->a a->e

So 3 arrangements have no defects, and 7 have one. In 4 of those 10, the hydrogen between a and b is
nearer a, which an example writes as `a->b`.

It's proved that the counts are exact, and that each example keeps your pins and your allowance, for
the network as it was read. Reading the file, printing the report, and a run's time and memory are
mostly just tested. [The last section](#whats-proved-and-whats-tested) has the full lists.

## The options
The command is `out/ice NETWORK`, where NETWORK is the network's file, or `-` for standard input.

| Option | Meaning |
|-|-|
| `-d`, `--defects N` | Allow up to N defects. The default is 0. |
| `-d`, `--defects M..N` | Count only the arrangements with [M to N defects](#a-range-of-defects), including both ends. A plain `N` means `0..N`. |
| `--by-flux` | Add a table of the totals by [flux](#flux-and-unpolarized-examples). |
| `-e`, `--examples N` | Show N arrangements, spread evenly from the first to the last, or all of them if there are fewer. The default is 3, or 0 with `--show`. |
| `-s`, `--show NUMBER` | Show the arrangement with this number. It can be repeated. |

It exits with 0 after a report, and with 2 for a mistake in the options or the network.

These commands count a cage, show one arrangement of a cell, and count the cage with a bond pinned:

    out/ice examples/dodecahedron.txt
    out/ice examples/ice-ic-8.txt --defects 2 --show 91
    (cat examples/dodecahedron.txt; echo 'pin a1 a2') | out/ice -

## The network's file
Each line is one statement. An oxygen's name is any word that has no `#`. A misspelled name makes a
new oxygen, so check the surface that the report lists.

A report writes a bond in three forms, as in `a--b`, `a->b` and `a<-b`. A file is refused if two
bonds would share any of them, as `bond a b 1 0 0` and `bond a b[1,0,0]` would.

A `#` starts a comment if it begins the line or follows a space or a tab, and inside a comment it
means nothing special. One that directly follows a word is refused, as in the symmetry label `O2#1`
or in `bond a b# note`. **Beware that `O2 #1` is still a name and a comment,** so
`bond O1 O2 #1 1 0 0` is read as `bond O1 O2`.

| Line | Meaning |
|-|-|
| `bond A B` | A and B share a bond. List each bond once, from either end. |
| `bond A B 1 0 -1` | A bond that wraps: A is bonded to the image of B that's this many cells away along the three axes. B may be A itself. |
| `pin A B` | The hydrogen on that bond is nearer A. For a bond that wraps, add B's shift as seen from A, so `pin B A -1 0 1` pins the one above the other way. |
| `allow A 0 1` | A is a surface oxygen (it has fewer than four bonds), and may keep any of these numbers of its bonds' hydrogens close. Without this line, it may keep what a water molecule could if the rest dangle: 1 or 2 with three bonds, 0 to 2 with two, 0 or 1 with one. |
| `flux 0 -2..2 *` | Count only the arrangements whose [flux](#flux-and-unpolarized-examples) fits. Each of the three is a whole number, a range that includes both its ends, or `*` for any value. There can be one such line. |

## The report
The report starts with a summary of the network as it was understood. Then come the totals, each
bond's two counts, and the examples.

- An arrow points away from the oxygen that keeps the hydrogen. A bond that wraps has its shift
  after it, as in `a->b[1,0,-1]`.
- The bias is (near first − near second) / total, rounded toward zero, so it's ±1.0000 only if one
  count is zero. Such a bond is marked `forced`, or `pinned` if you pinned it yourself.
- Arrangements are numbered from 1, with the fewest defects first. The same file always gives the
  same numbers, whatever the defect allowance. Arrangements that a symmetry relates are all counted.

## A range of defects
To see what a defect does to the bonds, leave out the arrangements that have none. After its
summary, `out/ice examples/ring.txt --defects 1..1 --examples 2` prints:

    defects  arrangements
          1             7
      total             7

    bond  near first  near second     bias
    a--b           3            4  -0.1428
    b--c           4            3  +0.1428
    c--d           5            2  +0.4285
    d--a           4            3  +0.1428
    a--e           7            0  +1.0000  pinned a->e

    Arrangement 4: 1 defect (a keeps 3)
        a->b b->c c->d d<-a a->e

    Arrangement 10: 1 defect (b keeps 0)
        a->b b<-c c<-d d->a a->e

- The totals have a row for each number of defects in the range, but none above the number of
  oxygens. The bond counts, biases, marks, flux table and examples cover just those arrangements.
- **An arrangement keeps its number,** so a range's numbers start after those of the arrangements
  with fewer defects, and can be above the total. Here they run from 4 to 10, and `--show` refuses
  any other.
- `M..N` takes about the time and memory of a plain `N`. Where examples are slow, one with defects
  takes longer than one without. A range that starts above the number of oxygens gets its empty
  report at once.

## Flux, and unpolarized examples
The program can also count and choose arrangements by their net flux, which is three whole numbers.
To find it, add a bond's shift, as listed, if its hydrogen is nearer the first oxygen, and subtract
it otherwise. So `a->b[1,0,-1]` gives 1 0 -1, and `a<-b[1,0,-1]` gives -1 0 1. Every wrapping bond
counts, including pinned ones and those to an oxygen's own image.

To get examples with no net polarization, add the line `flux 0 0 0`:

    (cat examples/ice-ih-64.txt; echo 'flux 0 0 0') | out/ice -

That takes 5 s and 500 MB, where the same cell without the line takes 1 s and 160 MB. The line
[costs far more in a long cell](#what-flux-costs).

**Flux measures polarization only in a fully bonded cell without defects.** Otherwise it depends on
where the cell's faces are drawn. It says nothing about a cage's dipole: with no wrapping bonds,
every arrangement's flux is 0 0 0.

- Like a pin, the line is never broken, whatever the defect allowance. The totals, bond counts,
  biases and examples cover just the arrangements that fit it, and it can leave a bond `forced`.
- Those keep the order that they have without the line, and are numbered again from 1. So write the
  line down with a number.
- With the line or `--by-flux`, each example's heading ends with its own flux.

`--by-flux` adds a table after the totals, with or without the line, and changes no count or number.
It has a row for each combination of defects and flux that some counted arrangement has. For
examples/ice-ic-8.txt with `flux 0 0 *`, that's:

    defects  flux x  flux y  flux z  arrangements
          0       0       0      -4             1
          0       0       0      -2             8
          0       0       0       0            12
          0       0       0       2             8
          0       0       0       4             1

## How large a network can be
The program *sweeps* across the network, and decides one bond at a time, in an order that it finds
for itself. The cost grows exponentially with the network's cross section, and wrapping along the
length doubles that cross section. So thickness is costly, and length is cheap as long as there's
[no `flux` line](#what-flux-costs).

| Network | Time | Memory |
|-|-|-|
| Ice Ih, 48 molecules | 0.1 s | 15 MB |
| The same, with up to 4 defects | 2 s | 210 MB |
| Ice Ih, 64 molecules (examples/ice-ih-64.txt) | 1 s | 160 MB |
| The same, with up to 2 defects | 20 s | 2.5 GB |
| Ice Ih, 80 molecules in 5 × 1 × 2 cells (examples/ice-ih-80.txt) | 0.5 s, and 0.3 s for each example | 150 MB |
| Ice Ih, 96 molecules in 6 × 1 × 2 cells (examples/ice-ih-96.txt) | 1 s, and 0.5 s for each example | 190 MB |
| Ice Ih, 160 molecules in 10 × 1 × 2 cells | 2 s, and 2 s for each example | 510 MB |
| Ice Ic, 64 molecules | 40 s | 5.3 GB |
| A pentagonal tube of 2,000 molecules | 0.3 s | 40 MB |

The shape matters more than the size. Ice Ih with 96 molecules takes 2 s as 2 × 2 × 3 cells, but as
3 × 2 × 2 it would need on the order of 100 GB, unless many of its bonds are pinned.

With no defects allowed, you needn't write out the pins that follow, one oxygen at a time, from your
own pins and allowances. So ice Ic with 432 molecules, 130 of them held by pinning their own two
hydrogens, takes under a second. The bonds that follow are marked `forced`. **With defects allowed,
such a cell may stay costly,** since a defect could break any of those bonds.

### What flux costs
**With a `flux` line, length isn't cheap.** Ice Ih as 2 × 1 × 30 cells takes 0.3 s and 21 MB without
one, but about a minute and 7.8 GB with `flux 0 0 0`.

| Ice Ih | Time | Memory |
|-|-|-|
| 48 molecules with `flux 0 0 0` | 0.2 s | 20 MB |
| The same, with up to 2 defects | 5 s | 420 MB |
| 64 molecules with `flux 0 0 0` | 5 s | 500 MB |
| The same, with up to 2 defects | 3 minutes | 9 GB |
| 64 molecules with `flux -2..2 -2..2 -2..2` | 17 s | 1.2 GB |
| 64 molecules with `--by-flux` | 7 s | 1.1 GB |
| 80 molecules with `flux 0 0 0` | 2 s, and 2 s for each example | 800 MB |
| 96 molecules with `flux 0 0 0` | 5 s, and 4 s for each example | 1.4 GB |
| The same as a slab, with up to 2 defects | 12 s, and 6 s for each example | 1.3 GB, or 2.8 GB with examples |

In a `flux` line, a range costs more than one value, and `*` costs least. The table of `--by-flux`
costs as much with a line as without, on top of the line's own cost. The memory warning and the
limit on the examples' memory, both below, apply to these runs too. So with `flux 0 0 0`, the
80-molecule cell's examples stay slow however many you ask for.

### Memory warnings, and slow examples
A line on standard error warns you by the time that a run holds about 1 GB, and again by the time
that this doubles, however large its counts are. Networks of thousands of molecules, and large
trees, may be slow, and the warning can miss them.

In some long cells, such as those of ice Ih in the tables, each example takes about as long as all
the counts. The counts are printed first, and `--examples 0` stops there. Each such example is
printed as soon as it's found, through a pipe too, so you can stop when you have enough.

However many examples you ask for, a run takes at most about 3 GB, or four times what its counts
alone need if that's more. If you ask for many, it tries a wider sweep that makes all of them quick,
and gives that up if it won't fit. So 100 examples of the 80-molecule cell take 15 s and 2 GB in
all. For 1,000 of the 96-molecule cell, the try delays the first by about 20 s, and each then takes
0.5 s.

## What's proved, and what's tested
The proofs start from the network as it was read from the file, and end at the numbers and
arrangements that are handed to the printing. They compare those with a count that tries every way
to put one hydrogen on each bond. To see what they mean, read src/arrangement.stet and src/flux.stet
for the rules, src/placings.stet and src/numbering.stet for the counts and the numbering, and
src/census.stet for the claims.

An arrangement is *counted* if it keeps your pins, your defect allowance (`N` or `M..N`) and any
`flux` line.

**These are proved** for every network, of any size:
- The totals are exact. They have each counted arrangement once, under its own number of defects,
  and nothing else.
- Each of a bond's two counts is exactly the number of counted arrangements that have its hydrogen
  at that end, and the two sum to the total.
- A bond's mark, `forced` or `pinned`, is there exactly when one count is zero and the other isn't.
  Its arrow points away from the end that has all the arrangements.
- The counted arrangements have one number each, with no gaps, and no other number finds anything.
  The numbers start at 1, or for `M..N`, after those of the arrangements with fewer than M defects.
- An example is always a counted arrangement. It has one hydrogen on each bond, and the number of
  defects and the flux that are worked out for it are right.
- Arrangements with fewer defects come first. A number names the same arrangement whatever the
  defect allowance, and however many examples you ask for.
- The flux table is sorted, and has one row for each combination that some counted arrangement has,
  and no other. A row's count is exactly what a `flux` line for that row gives at that number of
  defects, and the rows for each number of defects sum to its total.
- In a network that has been read, an oxygen with four bonds must keep exactly two hydrogens, and
  no two bonds share a written form.
- Cutting a comment off a line never drops part of a word.

**It's partly proved** that the arrangements that fit a `flux` line keep the order that they have
without it. The proof assumes that the numbering goes through the bonds in the same order with the
line as without, and that's only tested.

The proofs are about the runs that finish. They don't say that a network fits in time or memory, or
that the program never stops with an error of its own.

**It's checked on every call** that the order which the program chooses for the bonds has each of
them exactly once. And before an example is shown, it's checked against the network again, though
the proof says that it will pass.

**These are only tested:**
- The rest of the file is read as this page says. That covers which bonds, pins, surface allowances
  and fluxes its lines mean, and what's refused, including shifts that are too large to add. Odd
  names are otherwise accepted.
- The options, including a range, are read as this page says, and the report has each count and mark
  in its row, with the right biases and the right text for each example. The tests compare the
  report with a brute-force count on small random networks, which have pins, defect ranges, wrapping
  bonds and `flux` lines. They also run the examples on this page.
- `--examples` spreads its arrangements evenly, and shows none twice.
- A later version keeps the arrangements' numbers. They follow src/numbering_order.stet, and
  test/numbering.sh holds some of them fixed for eight networks.
- With no `flux` line, length is cheap for blocks of ice Ih that are 8 to 12 cells long and wrap
  along both other axes. A slab or a rod of 4 to 7 cells costs about no more than one of 8.
- The pins that follow from yours are all found, so a held cell is quick. A range above the number
  of oxygens is answered at once.
- The memory warnings come in time, examples keep a run within its memory, and the counts and slow
  examples come at once. A run adds up its own memory as it goes, and scripts measure the real
  program.

The counts are tested too, in case the proofs' rules were misstated. They're compared with:
- known counts for square ice, the cubic ice cell and two cages, and for three cells with
  `flux 0 0 0`
- a plain count of random networks with up to 240 oxygens, whose counts go past 64 bits
- an independent program, test/recount.py, on the 64- and 80-molecule cells of ice Ih, and with pins
  and defects on the first of those, a slab of it and a tube, and with defect ranges on the last two

To run it all, use `stet prove --thorough` and `stet test --thorough --scripts`, which needs Python
3 and Linux. Two more scripts measure the memory of larger runs, and take some minutes each. Run
them as `PROGRAM=out/ice slow/examples_fit_in_memory.py` and
`PROGRAM=out/ice slow/warnings_come_in_time.py`.

# Dividing the Family Albums
Several cousins have inherited albums, portraits and photographs. Each spreads a hundred points
across them, and sets that belong together are tied into one lot. This terminal program proposes who
gets each original, shows who would envy whom, lets you try swaps, and writes the packing lists and
a list of copies to make.

Its promise is that **any envy disappears if one lot is removed from the envied share.** If a change
of yours breaks that, it says so.

## Running it
    stet build
    cp example/family.json tmp/family.json
    tmp/main tmp/family.json            # press p for a proposal, and q to quit
    tmp/main tmp/family.json --print    # prints the lists

Name a file that doesn't exist yet to start your own table. It's saved after every change.

```
 Keepsakes                             Ada    Ben   Cleo    Dev   Goes to
 ┌ Wedding album, 1952                 [30]    10c    30c    20c  Ada
 └ Wedding portrait                    [15]     5c    20c    10c  Ada
   Grandpa's navy album                  5c   [45]     ·     20c  Ben
   …
 Each share's worth                    Ada    Ben   Cleo    Dev
   to Ada                              [45]     5     25     25   no envy
   to Ben                               15    [60]     0     25   no envy
   to Cleo                              50*    10    [30]    10   envious
   to Dev                               30     25     15    [30]  no envy
```

`[30]` gets the original and `10c` a copy. `50*` is envy that one lot accounts for, and `50!` would
be envy that breaks the promise.

| Key | What it does |
|-|-|
| Arrows | Move about the table |
| `A`, `R`, `X` | Add, rename or remove cousins |
| `a`, `r`, `x` | Add, rename or remove keepsakes |
| `0`-`9`, `+`, `-`, Delete | Change the points in a cell |
| `t`, `T` | Tie two lots, by pressing `t` on each, or take a keepsake out of its set |
| `p` | Propose a division |
| `s`, `g` | Swap two lots, by pressing `s` on each, or give this lot to this cousin |
| `e` | Say who envies whom, and why |
| `c` | Ask for a copy, or turn one down |
| `l` | Show the lists. There, `w` writes or replaces packing-lists.txt in the current folder |
| `u`, `?`, `q` | Undo, show the keys, quit |

## What's proved
- Once there's a division, every lot goes to exactly one cousin, and nobody ever has more than a
  hundred points spent. A saved file is checked for both as it's read.
- Proposing, swapping and giving move only whole lots, so they never separate a tied set.
- Every proposal keeps the promise, and never hands a lot to a cousin who gave it no points while
  another wants it. A proposal is refused only if there are no cousins, or someone has points left.
- The worth of each share to each cousin, and whether it breaks the promise, are worked out correctly
  for the table as it now is. Drawing them and wording the warning are only tested.
- Each lot is picked for its holder's packing list once, and for nobody else's, and nobody is picked
  for a copy of their own original. Turning that into pages is only tested.

## What's only tested
The screen and its keys, undo, saving (with a full disk, a power cut and two runs at once), and that
the search for a proposal ends. It takes about half a second for 30 cousins and 2,000 keepsakes. It
usually finds a division with no envy at all if there is one, but it can miss it. Indexes and
arithmetic are checked at run time.

## The code
| In src/ | What it has |
|-|-|
| envy.stet | The promise, and who envies whom |
| proposal.stet | The search for a division, and why it keeps the promise |
| family.stet | The table and every change to it |
| packing.stet, wording.stet | The printed lists, and the sentences about envy |
| app.stet, view.stet, grid.stet | The interface's state, its keys and its drawing |
| table_file.stet, main.stet | Saving, and the command line |

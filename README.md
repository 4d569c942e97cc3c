# Lunch Tin Code Book

A register for a Mumbai lunch delivery service. You record the stations, carriers, rounds, homes,
offices and customers. The page works out each tin's chain of handovers, issues the code for its
lid, totals each carrier's load, and lists the lids to repaint when something changes.

    stet run --watch    # serves it at http://127.0.0.1:8080 (needs Node 22.15 or later)
    stet release        # writes the site to site/dist

It's written in Stet, whose pages are experimental and have been tried mostly in Chromium. There's
no server: the book is kept in the browser. Each screen has an address, so a host has to serve
index.html for any path that isn't a file.

## Using it

A first visit opens an example, with a flagged tin, an overloaded carrier and two lids to repaint.

| Screen | What it's for |
|-|-|
| Today | What needs seeing to, and a tin to follow across the map |
| Tins | Add, move or pause a customer, or find a stray tin by its code |
| Rounds | Homes, offices and trains, and dividing a round |
| Stations | The piles at each sorting point, to read or print |
| Carriers | Each one's load out and back, and who's away |
| Paint | The marks to change on each lid, to print and tick off |
| Scheme | The alphabet for each kind of mark, and copies of the book |

Before you save a form, it shows the codes that would change, the tins that would be flagged and
the carriers who'd have too much. Undo goes back up to 100 changes, until the page is reloaded or
another tab changes the book.

A code such as `AN-A-3/CG-2-BH-1` has seven marks, and a sorter reads just one.

| Sorting point | Going out | Coming back |
|-|-|-|
| Each platform | `CG`, the office's station | `AN`, the home's station |
| The last station's yard | `2`, the office's round | `A`, the home's round |
| Along the round | `BH`, the office | `3`, the home |
| The office's lobby | `1`, the tin | |

## The rules, and how they're kept

These are **proved** for every book, in site/src/rules. A book that's read from storage or a file
is first tested against the claims that the proofs rest on, and refused if it breaks one.

- **Two tins that part ways at a sorting point differ in the mark read there,** on both trips
  (sorting.stet). No two customers have the same seven marks. This is about the codes that are
  issued, so it's true of the tins themselves once the Paint list is done. That a tin's list of
  sorting points is the one in the table above is only tested.
- **Every active tin has an unbroken route out and back, or is flagged** (day.stet). Unbroken means
  from door to door, by rounds and trains that join up, each with a carrier who isn't away. A tin
  is only flagged if no such route exists. Naming the gap is only tested.
- **A paused customer keeps their code and adds no load.** Pausing or resuming changes no code, and
  a paused tin is counted in nobody's load. Nor has a carrier who's away any load. That a load
  counts the right travelling tins is only tested.
- **A move changes nobody else's code,** and on the mover's own lid it leaves the marks of the end
  that didn't move, unless a tin number is picked by hand.
- **Dividing a round changes only round marks, on at most half of that round's lids.** That the
  chosen doors end up with the new carrier is only tested.
- **The Paint list has just the lids whose paint differs from their code,** and just the marks that
  differ. Saving a train or choosing an alphabet changes no code, unless you ask to redraw the marks.

The claims take a few short functions as their definitions, and those are only tested: `Book.lid`
and `Lid.mark` for what a code is, `Book.on_duty` for who's at work, and `Tin.route`.

Everything else is **only tested** too: that a route has the fewest stops, the order of an alphabet's
marks, that a new mark doesn't look like its rivals' (O and 0, I and 1), the piles, the previews,
Undo, saving, and all that the screens draw. The largest book that's tested has 1,000 tins.

## Where the brief is silent

- A flagged tin stays at home, so it adds no load, even if only its way back is broken.
- A paused customer's code follows their round like any other. If that's divided or re-marked while
  they're away, their lid goes on the Paint list.
- When a round is divided, the share with more lids keeps the old mark, even if it's the new round.
- A train calls in its listed order going out, and in reverse coming back. Tins take the way with
  the fewest stops. Tins for one station always leave a platform together, since nothing on their
  lids could part them, so a second train over the same stops doesn't share the load.
- A load is every tin that a carrier handles on one trip. Going over their limit gets a warning, and
  isn't refused. Someone who's marked away stays away until that's switched off.
- A customer has no code while their home or office is on no round.
- A mark that's picked by hand has up to three characters. When an alphabet runs out, it comes
  round again with a number, as in A2. The Marathi alphabet needs a Devanagari font on the device.

## The code

site/src/rules has the rules, with no vars or views. Start at book.stet, and then day.stet and
sorting.stet. state.stet holds the open book, and screens/, forms/ and parts/ draw it. Tests are
beside what they test, and most use the small service in rules/sample.tests. To check it all, run
`stet prove --thorough` and then `stet test --thorough --scripts`.

The page uses Stet's look, icons, data tables, sortable list, undo, file button, dialogs, toasts,
tabs, tooltips, shortcuts and combobox. It leaves out these:

- extra/zoomable, since the whole map fits its frame, and a click on it picks or places a station.
- extra/tree_view, since the rounds are only two levels deep, and cards show them all at once.
- extra/diff_view, since it compares lines and prose, and a lid is compared mark by mark.
- The combobox's MultiSelect, since a train's calls have an order, and a division is easier to
  judge with all the round's doors in sight.

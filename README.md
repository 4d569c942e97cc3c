# Lunch Tin Code Book

A register for a Mumbai lunch delivery service. You record the stations, carriers, rounds, homes,
offices and customers. The page works out each tin's chain of handovers, issues the code for its
lid, totals each carrier's load, and lists the lids to repaint when something changes.

    stet run --watch    # serves it at http://127.0.0.1:8080 (needs Node 22.15 or later)
    stet release        # writes the site to site/dist

It's written in Stet, whose pages are experimental and have been tried mostly in Chromium. There's
no server: the book is kept in the browser. Each screen has an address, so a host has to serve
index.html for any path that isn't a file.

## Open questions for the owner

The brief doesn't settle these, and each can do harm as it's built. Decide them before a release.

1. **Should a tin with old paint be flagged?** It travels, with a warning, and its old code can be
   issued to someone else at once. So until the Paint list is done, two tins that part ways can have
   the same lid. Flagging it would stop that, and would keep its lunch at home.
2. **May a paused customer's code change?** A pause never changes it, but a division or a new mark
   on their round does, and their lid goes on the Paint list. A division could instead leave the old
   mark with the paused customers' share, at the cost of more paint. That fails if both have some.
3. **Is a home one household?** Tins coming back are left at its door with no more sorting, though
   the example has several families at each. If a home is a building, lids need a mark for the flat.
4. **Should routes allow for who can carry them?** They go by the fewest stops alone. A tin may
   change trains though another goes all the way, a second train takes none of a full one's load,
   and nothing stops one carrier from being given rounds at two stations at the same hour.
5. **Should a customer who moves back get their old number back?** They keep the newer one, so a
   move that's reversed by hand, and not by Undo, can leave one mark to repaint.
6. **Is this browser's storage safe enough?** A browser that's killed can lose its last minute, and
   two tabs that save within milliseconds can lose one change. If the saved book can't be read, the
   example takes its place, and the warning goes at the first change. The old text is kept under
   `code-book.unread`, which the page has no way to download.
7. **Should a copy that's been edited by hand be checked more strictly?** It can have marks that a
   form would refuse, such as blank or very long ones, or a `next_id` so large that adding a record
   panics. Refusing it would rule those out, and would lock its owner out until the file is mended.

## Using it

A first visit opens an example, with a flagged tin, an overloaded carrier and two lids to repaint.

| Screen | What it's for |
|-|-|
| Today | What needs seeing to, and a tin to follow across the map |
| Tins | Add, move or pause a customer, or find a stray tin by its code |
| Rounds | Homes, offices and trains, and dividing a round |
| Stations | The piles at each sorting point, to read or print |
| Carriers | Each one's load out and back, and who's away |
| Paint | The marks to change on each lid, to print and tick off |
| Scheme | The alphabet for each kind of mark, and copies of the book |

Before you save a form, it shows the codes that would change, the tins that would be flagged and
the carriers who'd have too much. Undo goes back up to 100 changes, until the page is reloaded or
another tab changes the book. A form whose record is changed in another tab has to be opened again.

A code such as `AN-A-3/CG-2-BH-1` has seven marks, and a sorter reads just one.

| Sorting point | Going out | Coming back |
|-|-|-|
| Each platform | `CG`, the office's station | `AN`, the home's station |
| The last station's yard | `2`, the office's round | `A`, the home's round |
| Along the round | `BH`, the office | `3`, the home |
| The office's lobby | `1`, the tin | |

## The rules, and how they're kept

These are **proved** for every book, in site/src/rules.

- **Two tins that part ways at a sorting point differ in the mark read there,** on both trips
  (sorting.stet). A tin's sorting points join up from its first platform to its owner or their
  home, with none skipped. A pile has just the tins that go its way, and no mark is over two piles.
  No two customers have the same seven marks. This is about the codes that are issued, so it's true
  of the tins themselves once the Paint list is done.
- **Those marks don't look alike either,** or else the book reports a pair that does
  (book/look_alikes.stet). Today shows one such pair at a time.
- **Every active tin has an unbroken route out and back, or is flagged** (day.stet). Unbroken means
  from door to door, by rounds and trains that join up, each with a carrier who isn't away. A tin
  is only flagged if no such route exists, and the gap that's named is really there.
- **The chain of handovers is everyone who has the tin, in order** (route.stet), including someone
  who gets it a second time.
- **A carrier's load is the number of travelling tins that they hold on that trip** (loads.stet).
  A paused or flagged tin is in nobody's load, and a carrier who's away has none. Every carrier is
  listed, and is over their limit just when one of their two loads is.
- **The Paint list has just the lids whose paint differs from their code,** and just the marks that
  differ (repaint.stet). Each place on a lid has the mark of the record that it stands for.
- **A preview has just the codes that would change,** and the tins that would be newly flagged
  (effect.stet).

The page makes every change through `changed`, and these are **proved** of that (change.stet and
promises.stet). Replacing the whole book is only claimed to give the book that was asked for.

- **A fair change is accepted, does what was asked, leaves other records alone and adds no others.**
  It's fair if the records that it names are in the book and fit together, it removes nothing that's
  in use, and a mark that's picked by hand looks like none that it's sorted against. That a redraw
  really draws any marks afresh is only tested.
- **A paused customer keeps their code.** Pausing or resuming changes no code.
- **Daily work needs no paint.** No code changes for a stand-in, an absence, a new name, a change to
  the trains, or a new alphabet, unless you pick a mark by hand or ask to redraw the marks.
  Redrawing changes only the marks of that kind.
- **A move changes nobody else's code.** On the mover's own lid, the end that didn't move keeps its
  marks. A tin, door or round that moves keeps its own mark, unless one there looks like it or
  another is picked by hand.
- **Dividing a round changes only round marks, on at most half of that round's lids.** It's accepted
  whenever each round is left a door. The chosen doors get the chosen name and both chosen
  carriers, and the others keep theirs.
- **The paint on record changes only when that lid is ticked off,** and a customer is only paused,
  resumed or removed by a change that's for just that.
- **No change brings look-alike marks together,** in a book that had none. One that was saved with
  such a pair still opens.
- **A form never erases details that another tab has entered since it opened** (overlap.stet). That
  doesn't cover marks, pauses, paint or absences, which no form remembers, or a division, which
  works on the round as it is by then. That a form is still accepted after another tab's work on
  other records is only tested.

The compiler checks that only `make`, `undo` and `redo`, in state.stet, save the book, and that
`changed` is only reached through the check for another tab's work.

One thing is **checked at run time.** A book that's read from storage or a file is tested against
the claims that the proofs rest on, and refused if it breaks one.

**Where the proofs stop.** They're about calls that return, so none rules out a panic. They take a
few definitions on trust, which are only tested: `slot_read` and `mark_read` for the table above,
and `look_alike` for which marks can be mistaken. That knows O, 0 and ○, I, 1 and |, Greek and
Cyrillic twins of our capitals, and Unicode's wide and decorated forms, but not every pair there is.
And they end at the rules, so it's only tested that a form passes on what was typed, that `make`
saves what `changed` gives, and that a screen draws what the rules work out.

These are **only tested** too: that a route has the fewest stops, that a pause leaves the other
tins' routes alone, which alphabet a new mark comes from and in what order, the suggested division,
the mended tins and overloads in a preview, a code as a line of text, Undo, saving, and the rest of
two tabs working at once. The largest book that's tested has 1,000 tins.

## Where the brief is silent

- A flagged tin stays at home, so it adds no load, even if only its way back is broken.
- When a round is divided, the share with more lids keeps the old mark, even if it's the new round.
- A train calls in its listed order going out, and in reverse coming back. Tins take the way with
  the fewest stops. Tins for one station always leave a platform together, since nothing on their
  lids could part them, so a second train over the same stops doesn't share the load.
- A load is every tin that a carrier handles on one trip. Going over their limit gets a warning, and
  isn't refused. Someone who's marked away stays away until that's switched off.
- A customer has no code while their home or office is on no round.
- A mark that moves in beside one that looks like it is drawn again, even though that costs paint.
- A mark that's picked by hand has up to three characters. When an alphabet runs out, it comes
  round again with a number, as in A2. The Marathi alphabet needs a Devanagari font on the device.

## The code

site/src/rules has the rules, with no vars or views. Start at book.stet, and then change.stet,
day.stet and sorting.stet. A new kind of change has to say in promises.stet what it may do.
state.stet holds the open book, and screens/, forms/ and parts/ draw it. Tests are beside what they
test, and most use the small service in rules/sample.tests. To check it all, run
`stet prove --thorough` and then `stet test --thorough --scripts`.

The page uses Stet's look, icons, data tables, sortable list, undo, file button, dialogs, toasts,
tabs, tooltips, shortcuts and combobox. It leaves out these:

- extra/zoomable, since the whole map fits its frame, and a click on it picks or places a station.
- extra/tree_view, since the rounds are only two levels deep, and cards show them all at once.
- extra/diff_view, since it compares lines and prose, and a lid is compared mark by mark.
- The combobox's MultiSelect, since a train's calls have an order, and a division is easier to
  judge with all the round's doors in sight.

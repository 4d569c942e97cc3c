# Lunch Tin Code Book

This page is the register of a lunch delivery service in Mumbai. Several carriers relay each tin
from a home to an office, and back. You record the stations, trains, carriers and customers. The
page works out each tin's handovers, issues the code for its lid, totals the carriers' loads, and
lists the lids to paint.

- A **door** is a home or an office.
- A **round** is a carrier's walk between one station and some homes, or some offices.
- A **mark** is the few painted characters that stand for a station, a round, a door or a tin. Seven
  marks make a lid's *code*, and a sorter reads just one of them.
- A **flag** means that a tin has no complete way out and back, so it stays at home.

## Running it

    stet run --watch    # serves it at http://127.0.0.1:8080 (needs Node 22.15 or later)
    stet release        # writes the site to site/dist

It's written in Stet, whose pages are experimental and have been tried mostly in Chromium. There's
no server. Each screen has an address, so a host has to serve index.html for any path that isn't a
file.

## Adding your first customer

A first visit opens an example, with a flagged tin, an overloaded carrier and two lids to repaint.

1. Go to **Tins**, and press **Add a customer**. Type `Gita Rao` as her name, `Sai Krupa` as her
   home and `Bombay House` as her office. The preview gives her code, `AN-B-1/VT-1-BH-6`.
2. Press **Save**, search for `Gita`, and click her name. Before the slash, her code has the way
   home: Andheri station, round B and home 1. After it come Fort station (VT), round 1, Bombay House
   and tin number 6.
3. Read who carries her tin: "3 handovers: Sopan Mare → Vitthal Sawant → Shankar Muke → Maruti
   Dhumal".
4. Her page also says "The lid hasn't been painted yet." Press **It's painted now** to tick it off.
   The number beside **Paint** drops from 3 to 2.

**Today** shows what needs seeing to, and **Tins** finds a stray tin by its code. **Rounds** has the
homes, offices and trains, **Stations** the sorters' sheets, and **Carriers** the loads and
absences. **Paint** lists the marks to change, and **Scheme** has the alphabets and copies of the
book.

## How the book works

This file is the only record of the rules. A sentence that ends in *(owner)* is the owner's decision
on a question that the brief left open.

### Codes and marks

Sorters read these marks on Gita's lid.

| Sorting point | Going out | Coming back |
|-|-|-|
| Each platform | `VT`, the office's station | `AN`, the home's station |
| A pile that several carriers share | `1`, the office's round | `B`, the home's round |
| The last station's yard | `1`, the office's round | `B`, the home's round |
| Along the round | `BH`, the office | `1`, the home |
| The office's lobby | `6`, the tin | |

A home is one door, where all its tins are left together *(owner)*. A customer has no code while
their home or office is on no round. A code that doesn't fit on one line breaks between marks.

The book draws each mark from the alphabet for its kind, or you can pick one of up to three
characters by hand. An alphabet that runs out comes round again with a number, as in A2. The Marathi
alphabet needs a Devanagari font on the device.

Marks that are sorted against each other mustn't look alike. The book knows O, 0 and ○, I, 1 and |,
the Greek and Cyrillic twins of our capitals, and Unicode's wide and decorated forms. There are
other such pairs, but they don't count *(owner)*. A book that was saved with a pair still opens, and
Today shows one pair at a time.

A tin, door or round that moves keeps its mark, unless you pick another. But it's drawn again, even
at the cost of paint, if one at the new place looks like it, or it's a number that's held there. A
customer who moves back keeps their newer number, if it's free there *(owner)*. A division, a join
or a new mark can change a paused customer's code, like anyone else's *(owner)*.

### Old paint

A lid has old paint from when its code changes until it's ticked off. Its tin still travels, and
isn't flagged *(owner)*. The lid's last four marks lead to a desk, so they and their look-alikes are
*held* against everyone else until it's ticked off or its customer is removed, paused or not. Only a
desk's marks are held *(owner)*. Old paint that leads to the wrong home gets no warning, beyond its
place on the Paint list. Nothing is held at an office until it's on a round.

A newcomer, a mover and a redraw pass over a held tin number, and one that's picked by hand is
refused. Other changes alter nobody's number, so a new mark for an office, say, can make a code end
in held marks. The preview warns of such a pair if it's new or its code changes, and Today names one
pair at a time.

### Routes and flags

A train calls in its listed order going out, and in reverse coming back. Tins take the way with the
fewest stops, whatever the loads and the timing *(owner)*. Of two such ways, a tin may take the one
with more changes of train *(owner)*. Tins for one station always leave a platform by the same
train, so a second train over the same stops doesn't share the load. A second carrier does.

A flagged tin adds no load, even if only its way back is broken. Today has a card for every train
that holds up tins by having nobody at work, and then for the first six other gaps. A tin counts
against the first such train on the way that it would take if they all ran, and its own page says
the same. The morning is tried first, so a train with nobody on either trip has one card.

### Carriers and loads

For each trip, a round or a train has a list of carriers, with nobody twice. The first who isn't
away is *in charge*, and does the whole of a street round. With nobody at work, it doesn't run. An
absence lasts until it's switched off. The list back follows the list out while "Same carriers
coming back" is ticked. That starts ticked if they match, and changing the list back unticks it.

A carrier's *own work* is any list that he's first on, and the crates that he's given. He's
*covering* when he's in charge for someone who's away, or has that person's crates.

A *load* is every tin that a carrier handles on one trip. Going over his limit isn't refused, but
gets a warning, which gives each load that's over with its trip if the two differ. His card on Today
opens the train where he has most tins on one trip, or the earlier in the book on a tie.

### Crates

On a train, a *crate* is the tins for one office round going out, or one home round coming back. The
train's form gives a crate to anyone on that trip's list, who has it for its whole ride. One that
isn't given, or whose carrier is away, goes to whoever's in charge. The form lists the crates that
would have travelling tins with its calls and lists, and any that are given. So a crate whose tins
are all paused or flagged can't be newly given.

Taking someone off the list, or removing him, takes back his crates, but an absence doesn't. A crate
stays given while it's empty, or its round is renamed or moved. Nothing is shared out by itself.

The tins on a platform that are bound for one station are a *pile*. If it leaves with several
carriers, it's sorted again by round mark. Tins that stay aboard count too, so that happens at each
call of its ride.

"Suggest shares" fills in the form for both trips. It takes back the crates that have travelling
tins, and deals them largest first, with ties in alphabetical order. Each goes to the first on the
list who's at work and would be within his limit, counting his other work. Failing that, it goes to
whoever would be least over, or the earlier on a tie. It never moves a crate that it has dealt, so
it may miss a sharing that fits.

### Dividing and joining rounds

Divisions and joins count every customer as a lid, even one who's paused or has no code, and ignore
the paint on record, so the promise is half of the lids *(owner)*. Two rounds may share a name
*(owner)*.

A division moves some of a round's doors to a new round, with the name and lists that you choose.
The rest keep theirs. The half with more lids keeps the old mark, even if it's the new round. On
every train, both halves' crates stay with the old crate's carrier.

A round can be joined to any other of its kind at its station, even one with no doors, and the form
starts on the first that it offers. The round that you choose is left, with its own name, lists and
crates, and all the doors of both. It takes the round mark that's on more lids, or keeps its own on
a tie.

In a join, doors keep their marks unless one on each round looks like the other. Then the door whose
lids need a new round mark anyway gives way. But a door with no lids always gives way to one that
has some, since that takes no paint. The new mark is its alphabet's first that's free on both
rounds, even if old paint has another.

### Previews and Undo

Before you save a form, it shows the codes that would change, the tins that would be flagged or go
to the wrong desk, and the carriers who'd have too much. It doesn't name an overload that gets no
worse, and Remove has no preview *(owner)*.

Undo goes back up to 100 changes, until the page is closed or reloaded, or another tab changes the
book. It takes back a tick on the Paint list like any other change *(owner)*. Undo, Redo and
replacing the book each swap in a whole book's codes and paint, even if lids have been painted
since.

### Picks, and other tabs

A form has to be opened again if another tab changes its record. For a join, that's if either round
is removed or changed at all, even in its mark or in which doors it has.

A form is also refused, and says why, if another tab has removed, renamed, moved or replaced a
record that's *picked* in it. It can be saved once that record is back as it was, or another is
picked. The rest of this section is approved as it stands, with the gap that it names *(owner)*.

A record is known by its id, its name and its place. That's a station's spot, a round's station, or
a door's round and station. A new mark, list of carriers or limit doesn't stop a save. The gap is
that a record which matches in all three counts as the same, even in another book, and whatever its
round is now called.

A name that's typed in full is a pick. If it's new, and another tab then adds it, the form takes
that door, unless it's not on the round that was picked for it. A field that's left as the book has
it picks nothing, apart from a customer's home and office. Once a list of carriers, calls or crates
is changed, all that's on it is picked. A division picks its round and the ticked doors. A carrier
who's removed drops off an open form, as does a crate whose round has gone, or a door that has left
the round being divided.

### Keeping the book

The browser's storage is enough, within these limits *(owner)*. It holds about 5 MB, and a book of
1,000 tins takes 0.3 MB. A browser that's killed can lose its last minute, two tabs that save within
milliseconds can lose one change, and clearing the site's data erases the book. So download a copy
now and then, under Scheme. A tab that couldn't save may never save again once another tab has, even
if there's room *(owner)*. Download a copy from it before you close or reload it.

Opening a copy, starting an empty book and going back to the example each ask first. The question
says all that ends Undo, and offers the present book to download, since it's kept nowhere else.

"Open a copy" refuses a file whose `next_id` is over 1,000,000,000, or where the mark of a station,
round, door or tin has over 12 characters, a space, `-`, `/` or a character that leaves no paint. It
doesn't check a copy's own alphabets *(owner)*. Nor does it check the paint on record, or a book
that's already saved in the browser.

A book from before carriers had lists opens with lists of one or none. Once it's saved again, a page
from that time can't read it, so reload any such tab.

If the saved book can't be read, the page opens the example, and a tab that's already open keeps the
book that it has. A notice on every screen offers the text to download until it's discarded. A
second unreadable book takes the first one's place. If there's no room to set the text aside,
nothing is saved over it until it's discarded.

## What is proved

These hold for every book, and their proofs are in site/src/rules. A *code* here is the one that the
book has issued, which a lid only matches once it's painted.

### The brief's three rules

1. **Two tins that part ways at a sorting point differ in the mark read there,** on both trips.
   Those marks don't look alike either, or else the book reports a pair (sorting/parting.stet).
2. **Every active tin has an unbroken route out and back, or is flagged.** Unbroken means from door
   to door, by rounds and trains that join up, each with a carrier who isn't away. A tin is only
   flagged if there's no such route, and the gap that's named is really there (day.stet).
3. **A paused customer keeps their code but adds no load.** Pausing or resuming changes no code, and
   a load is just the travelling tins that a carrier holds on that trip (change.stet, loads.stet).

### What the book works out

- A tin's sorting points join up, with none skipped. A row of a sorter's sheet has just the tins
  that go its way, and no mark is in two rows. A pile is sorted again just when it leaves with
  several carriers (sorting/).
- Each place on a lid has the mark of the record that it stands for, and no two customers have the
  same seven marks (book/lids.stet).
- Whenever one customer's paint would take their tin to another's desk, the book reports those two,
  or else a pair of look-alike marks (book/mix_ups.stet).
- Who's in charge and who has a crate are as described above. A crate is never split or dropped, and
  its carrier is on that trip's list and at work (book/, day.stet).
- The chain of handovers has everyone who holds the tin, in order, even if they get it twice
  (route.stet).
- Every carrier's load is listed, and he's over his limit just when one of his two loads is. One
  who's away has none (loads.stet).
- A suggestion only deals crates that have tins, and only to carriers on the list who are at work
  (crates.stet).
- Every flagged tin is counted once, under its own reason, and no train that runs is blamed
  (holdups.stet).
- The Paint list has just the lids, and the marks, whose paint differs from the code (repaint.stet).
- A preview has just the codes that would change, the tins that would be newly flagged, the pairs to
  warn of, and the carriers who'd be further over their limit on either trip (effect.stet).
- The check of a copy finds a flaw just when there is one, and says where it is (book/flaws.stet).

### What a change does

The page makes every change through `changed`, and these hold of that (change.stet, promises.stet).
They don't cover Undo, Redo or replacing the book.

- A fair change is accepted, does what was asked, leaves other records alone and adds no others.
  It's fair if its records are in the book and fit together, it removes nothing that's in use, and
  any mark that's picked by hand isn't held and looks like none that it's sorted against. If a
  customer's form also adds their office, a picked number is only proved to be accepted when no
  other lid has it for that round.
- Daily work needs no paint. No code changes for a stand-in, an absence, a new name, a change to the
  trains or a new alphabet, unless you pick a mark or ask for a redraw. A redraw changes only the
  marks of its kind.
- A customer's move changes nobody else's code, and the end that didn't move keeps its marks.
  Whatever moves keeps its mark as described.
- Nobody is given a held number, and no change brings look-alike marks together in a book that had
  none.
- The paint on record changes only when that lid is ticked off. A customer is only paused, resumed
  or removed by a change that's for just that.
- Crates are only given or taken back by saving their train, or in a division. A train's record may
  go on naming a removed carrier, who holds nothing, or a round that has gone, which has no tins.
- Giving out crates changes no code, no tin's trains, and not whether it's flagged. Marking someone
  away and back leaves the book exactly as it was (steadiness.stet).
- A division is accepted whenever each round is left a door, and hands on names, lists and crates as
  described. It changes only round marks, on at most half of that round's lids.
- Any two rounds of one kind at one station can be joined, and the round that's left is as
  described. A join loses no door, and everyone keeps their home, office and tin number. It changes
  the codes of at most half of the two rounds' lids, all on the round that loses its mark. A door
  with lids only loses its own mark to a look-alike that has lids on the other round.

### Other tabs, and storage

- A form never erases details that another tab has entered since it opened. That doesn't cover
  marks, pauses, paint or absences, or a division, which works on the round as it is by then.
- A form only saves a home, office, round, station or carrier that's as it was picked. A join is
  refused if either round has changed (overlap.stet).
- Unreadable text is only discarded after a yes. The compiler also checks that only `make`, `undo`,
  `redo` and `discard_unreadable` write to storage, and that `changed` is only reached through the
  guard against other tabs (site/src/app.stet).

### Where the proofs stop

The proofs are about calls that return, so none rules out a panic. It isn't proved that a division
or a join takes the least paint, given what's on the lids. A book is checked as it's read, and
refused if it breaks a claim that the proofs rest on. A list with someone twice, or a crate given to
someone off the list, can't be made or read.

## What is only tested

These have tests but no proof. The largest book that's tested has 1,000 tins.

- The proofs take some definitions on trust. `slot_read` and `mark_read` say which mark is read
  where, `look_alike` which marks can be mistaken, `is_paintable` which a copy may have, and
  `likeness` what a pick is known by.
- The proofs end at the rules. Only tests show that a form passes on what was typed and notes each
  pick at that moment, that `make` saves what `changed` gives, and that screens draw what the rules
  work out.
- A route has the fewest stops, a pause leaves other routes alone, and giving out crates leaves a
  flag's gap the same.
- New marks come from the right alphabet in order, and a redraw draws new ones. A code is written
  out correctly, with all of it in sight.
- The suggested crates and division are the right ones. The Join form offers the right rounds, and
  says which mark stays.
- Today blames the right train, names the right look-alikes, and opens the right train for an
  overloaded carrier. Carriers tells own work from cover and reserve.
- A preview names the tins that are mended, and the notice after saving is made from the preview. A
  flag and an overload are worded correctly, and a refusal names the right lid.
- Saving and Undo work, an older book opens as it was, a flawed copy is refused, and unreadable text
  can be downloaded.
- Two tabs work at once as described, and a form is still accepted after work on other records.

## The code

site/src/rules has the rules, with no vars or views. Start at book.stet, and then read change.stet,
day.stet and sorting.stet. state.stet holds the open book and its Undo, unreadable.stet rescues a
book that can't be read, and screens/, forms/ and parts/ draw the page.

A new kind of change has to say in promises.stet what it may do, and in overlap.stet what it picks
and what it writes over. A field that picks a record uses `PickSelect`, or else calls `editor.note`,
and gets a row in forms/picking.tests.

Tests are beside what they test. Most use the small service in rules/sample.tests, and page tests
share helpers.tests. rules/drawn_steps.tests makes random books, and rules/slow_models.tests has
models to compare with. These two commands check it all.

    stet prove --thorough
    stet test --thorough --scripts

The page uses Stet's look, icons, data tables, sortable list, undo, file button, dialogs, toasts,
tabs, menus, tooltips, shortcuts and combobox. It leaves out extra/zoomable, since the map fits its
frame and is clicked on, and extra/tree_view, since cards show both levels of the rounds at once.
extra/diff_view compares lines, and not marks. MultiSelect doesn't suit ordered lists, or a
division, which needs all its doors in sight.

# Lunch Tin Code Book

A register for a Mumbai lunch delivery service. You record the stations, carriers, rounds, homes,
offices and customers. The page works out each tin's chain of handovers, issues the code for its
lid, totals each carrier's load, and lists the lids to repaint when something changes.

    stet run --watch    # serves it at http://127.0.0.1:8080 (needs Node 22.15 or later)
    stet release        # writes the site to site/dist

It's written in Stet, whose pages are experimental and have been tried mostly in Chromium. There's
no server: the book is kept in the browser. Each screen has an address, so a host has to serve
index.html for any path that isn't a file.

## Using it

A first visit opens an example, with a flagged tin, an overloaded carrier and two lids to repaint.

| Screen | What it's for |
|-|-|
| Today | What needs seeing to, and a tin to follow across the map |
| Tins | Add, move or pause a customer, or find a stray tin by its code |
| Rounds | Homes, offices and trains, their crews and crates, and dividing or joining rounds |
| Stations | The piles at each sorting point, to read or print |
| Carriers | Each one's own work, cover and reserve, their loads, and who's away |
| Paint | The marks to change on each lid, to print and tick off |
| Scheme | The alphabet for each kind of mark, and copies of the book |

Before you save a form, it shows the codes that would change, the tins that would be flagged or go
to the wrong desk, and the carriers who'd have too much. Undo goes back up to 100 changes, until the
page is closed or reloaded, or another tab changes the book. A form whose record is changed in
another tab has to be opened again.

A code such as `AN-A-3/CG-2-BH-1` has seven marks, and a sorter reads just one. Where it doesn't fit
on one line, it breaks between marks.

| Sorting point | Going out | Coming back |
|-|-|-|
| Each platform | `CG`, the office's station | `AN`, the home's station |
| A station's pile that several carriers share | `2`, the office's round | `A`, the home's round |
| The last station's yard | `2`, the office's round | `A`, the home's round |
| Along the round | `BH`, the office | `3`, the home |
| The office's lobby | `1`, the tin | |

### Crews and crates

For each trip, a round or a train has a list of carriers, with nobody twice. The first who isn't
away is *in charge*, and does the whole of a street round. With nobody at work, it doesn't run.

On a train, the tins bound for one round are a *crate*: an office round going out, and a home round
coming back. The train's form gives a crate to anyone on that trip's list, who holds it for its whole
ride on that train. One that isn't given, or whose carrier is away, goes to whoever's in charge.

- Taking someone off the list, or removing him, takes back his crates. An absence doesn't.
- A crate stays given while it's empty, or its round is renamed or moved. When a round is divided,
  both halves' crates stay with the old crate's carrier. Nothing is ever shared out afresh by itself.
- Where one station's tins leave a platform with several carriers, they're one pile, which is then
  sorted by round mark.
- When a train has nobody at work, Today has one card for that train and trip. A tin counts against
  the first such train on the way that it would take if they all ran, and its own page says the
  same.

"Suggest shares" fills in the form for both trips. It takes back the crates that have travelling
tins, and deals them largest first, with ties in alphabetical order. Each goes to the first on the
list who's at work and would then be within his limit, counting his other work. If nobody would, it
goes to whoever would be least over, the earlier on a tie. **It may miss a sharing that fits,** since
it never moves a crate that it has dealt.

### Joining two rounds

A round can be joined to any other of its kind at its station, even one with no doors. One round is
left, with all the doors of both, and the name, both lists and the crates of the one that was chosen
in the form. Everyone keeps their home, their office and their tin number.

- It keeps the round mark that's on more lids, paused ones included, or the chosen round's on a tie.
  So the codes change on at most half of the two rounds' lids, and on no others.
- Doors keep their marks, unless one on each round looks like the other. Then the one whose lids take
  a new round mark anyway gets a new mark of its own. But a door with no lids always gives way to one
  that has some, since that takes no paint.
- The form has to be opened again if another tab removes either round, or changes its name, station,
  lists or mark, or which doors are on it.

### Old paint

A tin with old paint still travels. The last four marks on its lid, and any that look like them, are
*held* against everyone else until it's ticked off or its customer is removed, paused or not.

- A newcomer, a mover and a redraw pass over a tin number that would give held marks. Someone who
  moves to another office gives up such a number, and one that's picked by hand is refused.
- Other changes, such as a new mark for an office, alter nobody's number, so a code can come to end
  in held marks. The preview warns of a pair that's new, or whose code it changes. Today names one
  pair at a time until there are none.
- An office that's on no round has no marks to compare, so nothing is held there until it's on one.

### Picks, and other tabs

A form is refused, and says why, if another tab has removed, renamed, moved or replaced a record
that's picked in it. It can be saved once that record is back as it was, or another is picked.

- A record is known by its id, its name and its place: a station's spot, a round's station, or a
  door's round and station. One that matches in all of those is taken to be the same, even in
  another book. So a new mark, crew or limit doesn't stop a save, and nor does a new name for its
  round.
- A name that's typed in full is a pick. If it's new, and another tab then adds it, the form takes
  that door, unless it's not on the round that was picked for it.
- A field that's left as the book has it picks nothing, apart from a customer's home and office.
  Once a list of carriers, calls or crates is changed, all that's on it is picked.
- A division picks its round and the ticked doors. A carrier who's removed drops off an open form's
  lists, as does a crate whose round has gone, or a door that has left the round being divided.

### Keeping the book

The browser's storage holds about 5 MB, and a book of 1,000 tins takes 0.3 MB. A browser that's
killed can lose its last minute, two tabs that save within milliseconds can lose one change, and
clearing the site's data erases the book. So download a copy now and then.

A tab that couldn't save may never save again once another tab has, even if there's room. Download a
copy from it, under Scheme, before you close or reload it.

Opening a copy, starting an empty book and going back to the example each ask first. The question
says all that ends Undo, and offers the present book to download, since it's kept nowhere else.

An older book or copy opens with lists of one carrier or none. Once it's saved again, a page from
before crews can't read it, so reload any tab that has been open since then.

If the saved book can't be read, the page opens the example, and a tab that's already open keeps
the book that it has. A notice on every screen offers the text to download until it's discarded. A
second unreadable book takes the first one's place. If there's no room to set the text aside,
nothing is saved over it until it's discarded.

"Open a copy" refuses a file whose `next_id` is over 1,000,000,000, or where the mark of a station,
round, door or tin has over 12 characters, a space, `-`, `/` or a character that leaves no paint. It
doesn't check the paint on record or the service's own alphabets for those, nor a book that's
already saved in the browser.

## The rules, and how they're kept

These are **proved** for every book, in site/src/rules. A *code* here is the one that the book has
issued. A lid only matches its code once the Paint list is done.

- **Two tins that part ways at a sorting point differ in the mark read there,** on both trips
  (sorting.stet). A tin's sorting points join up from its first platform to its owner or their
  home, with none skipped. A pile has just the tins that go its way, and no mark is over two piles.
  A station's pile is sorted again just when its tins leave with several carriers. No two customers
  have the same seven marks.
- **Those marks don't look alike either,** or else the book reports a pair (book/look_alikes.stet).
  Today shows one pair at a time. That it names the right two is only tested.
- **Whenever one customer's paint would take their tin to another's desk, the book reports it**
  (book/mix_ups.stet). If the paint is old, it lists the two customers. If it's up to date, the book
  reports look-alike marks, as above. Old paint that would take an empty tin to someone else's home
  gets no warning, beyond its place on the Paint list.
- **Every active tin has an unbroken route out and back, or is flagged** (day.stet). Unbroken means
  from door to door, by rounds and trains that join up, each with a carrier who isn't away. A tin
  is only flagged if no such route exists, and the gap that's named is really there.
- **Whoever's in charge is the first on the list who's at work** (book/carriers.stet). A crate is
  with the carrier it was given to if he's at work, and otherwise with whoever's in charge.
- **A crate is never split or dropped** (day.stet). On each train, all its tins are with one carrier,
  who's on that trip's list and at work.
- **Giving out crates changes no code, no tin's trains, and not whether it's flagged**
  (steadiness.stet). That a flag still names the same gap is only tested.
- **Marking someone away and back leaves the book exactly as it was** (steadiness.stet).
- **A suggestion only deals crates that have tins, and only to carriers on the list who are at work**
  (crates.stet). Finding a train's crates, and who gets which, are only tested.
- **Today's count of flagged tins leaves none out, and blames no train that runs** (holdups.stet).
  It counts each tin under the reason that its own journey gives. Which stopped train that is, and
  its wording, are only tested.
- **The chain of handovers is everyone who has the tin, in order** (route.stet), including someone
  who gets it a second time.
- **A carrier's load is the number of travelling tins that they hold on that trip** (loads.stet).
  A paused or flagged tin is in nobody's load, and a carrier who's away has none. Every carrier is
  listed, and is over their limit just when one of their two loads is.
- **The Paint list has just the lids whose paint differs from their code,** and just the marks that
  differ (repaint.stet). Each place on a lid has the mark of the record that it stands for.
- **A preview has just the codes that would change,** the tins that would be newly flagged, the
  pairs to warn of, and the carriers who'd be over their limit on either trip, and further over than
  they were on that trip (effect.stet). The notice after saving is made from the same list.
- **The check of a copy finds a flaw just when there is one,** and names the field or record that
  has it (book/flaws.stet).

The page makes every change through `changed`, and these are **proved** of that (change.stet and
promises.stet). They don't cover Undo, Redo or replacing the book. Each of those swaps in a whole
book, with the codes and the record of paint that it had, even if lids have been painted since.

- **A fair change is accepted, does what was asked, leaves other records alone and adds no others.**
  It's fair if the records that it names are in the book and fit together, it removes nothing that's
  in use, and a mark that's picked by hand looks like none that it's sorted against and isn't held.
  If a customer's form also adds their office, a number that's picked by hand is only proved to be
  accepted when no other lid has it for that round. That a redraw draws new marks is only tested.
- **Nobody is given a number that someone else's lid has for that office,** or one that looks like
  it, as a newcomer, by a move, by a redraw or by hand (book/paint.stet).
- **A paused customer keeps their code.** Pausing or resuming changes no code. A division, a join or
  a new mark can still change it, like anyone else's.
- **Daily work needs no paint.** No code changes for a stand-in, an absence, a new name, a change to
  the trains, or a new alphabet, unless you pick a mark by hand or ask to redraw the marks.
  Redrawing changes only the marks of that kind.
- **A customer's move changes nobody else's code.** On the mover's own lid, the end that didn't move
  keeps its marks. A tin, door or round that moves keeps its own mark, unless one there looks like
  it, it's a number that's held there, or another is picked by hand.
- **Dividing a round changes only round marks, on at most half of that round's lids.** It's accepted
  whenever each round is left a door. The chosen doors get the chosen name and both chosen lists,
  and the others keep theirs. On every train, both halves' crates are given as the old one was.
- **A join loses no door, and everyone keeps their home, their office and their tin number**
  (book/joining.stet). It's accepted for any two rounds of one kind at one station. The chosen round
  is left, with its own name, lists and crates, all the doors of both, and the mark that's on more
  lids, or its own on a tie.
- **A join changes the codes of at most half of the two rounds' lids, and no other code.** None
  changes on the round whose mark stays. A door that has lids keeps its own mark, unless a door on
  that round has lids too and a mark that looks like it.
- **Crates are only given or taken back by saving their train,** or in a division as above. A train's
  record may go on naming a carrier who has been removed, but he holds nothing. It may also name the
  crate of a round that has been removed or joined to another, which has no tins.
- **The paint on record changes only when that lid is ticked off,** and a customer is only paused,
  resumed or removed by a change that's for just that.
- **No change brings look-alike marks together,** in a book that had none. One that was saved with
  such a pair still opens.
- **A form never erases details that another tab has entered since it opened** (overlap.stet). That
  doesn't cover marks, pauses, paint or absences, or a division, which works on the round as it is by
  then. That a form is still accepted after another tab's work on other records is only tested.
- **A form only saves a home, office, round, station or carrier that's as it was picked**
  (overlap.stet). That each field notes its pick at that moment, and what's compared
  (`likeness`), are only tested.
- **A join is refused if another tab has changed either round,** including its mark and which doors
  are on it (overlap.stet).

In the rules for dividing and joining, a round's *lids* are all its customers, even those who are
paused or have no code yet. It isn't proved that either takes the least paint, given what's on them.

The compiler checks that only `make`, `undo`, `redo` and `discard_unreadable`, in state.stet, write
to storage, and that `changed` is only reached through the check for another tab's work. It's proved
that `discard_unreadable` is only called after a yes.

Some things are **checked at run time.** A book that's read from storage or a file is tested against
the claims that the proofs rest on, and refused if it breaks one. A list with someone twice, or a
crate that's given to someone who's off that trip's list, can't be made or read.

**Where the proofs stop.** They're about calls that return, so none rules out a panic. They take a
few definitions on trust, which are only tested: `slot_read` and `mark_read` for the table above,
`is_paintable` for which marks a copy may have, and `look_alike` for which marks can be mistaken.
That knows O, 0 and ○, I, 1 and |, Greek and Cyrillic twins of our capitals, and Unicode's wide and
decorated forms, but not every pair there is.
And they end at the rules, so it's only tested that a form passes on what was typed, that `make`
saves what `changed` gives, that a copy with a flaw is refused, and that a screen, such as Today,
draws what the rules work out.

These are **only tested** too: that a route has the fewest stops, that a pause leaves the other
tins' routes alone, which alphabet a new mark comes from and in what order, the suggested division,
which rounds the Join form offers and what it says of the mark, the mended tins in a preview, how an
overload is worded, whose lid a refusal names, a code as a line of text, that it's all in sight,
what's someone's own work, cover or reserve, which train an overloaded carrier's card opens, that an
older book opens as it was, Undo, saving, that an unreadable book can be downloaded until it's
discarded, and the rest of two tabs working at once. The largest book that's tested has 1,000 tins.

## The owner's decisions

- A tin with old paint travels, and isn't flagged.
- A division or a new mark may change a paused customer's code.
- A home is one door, where all its tins are left together.
- Routes go by the fewest stops, whatever the loads and the timing.
- A customer who moves back keeps their newer number, if it's free there.
- The browser's storage is enough, within the limits under "Keeping the book".
- A division or a join counts every customer as a lid, even one with no code, and ignores the paint
  on record. So the promise is half of the lids.
- Old paint holds only a desk's marks. Undo takes back a tick on the Paint list like any other
  change.
- No more marks count as look-alikes, and a copy's own alphabets aren't checked.
- A preview doesn't name an overload that gets no worse. Remove has no preview, and two rounds may
  share a name.
- Of two ways with equally few stops, a tin may take the one with more changes of train.
- A tab that couldn't save may never save again once another tab has.

## Where the brief is silent

- A flagged tin stays at home, so it adds no load, even if only its way back is broken.
- When a round is divided, the share with more lids keeps the old mark, even if it's the new round.
- A train calls in its listed order going out, and in reverse coming back. Tins take the way with
  the fewest stops. Tins for one station always leave a platform by the same train, so a second
  train over the same stops doesn't share the load. A second carrier on the train does.
- The list back follows the list out while "Same carriers coming back" is ticked. It starts out
  ticked if they're the same, and a change to the list back unticks it.
- A train's form lists the crates that would have travelling tins with its calls and lists, and any
  that are given. So a crate whose tins are all paused or flagged can't be newly given.
- Tins that stay aboard are in a platform's piles, so a shared pile has its second sorting at each
  call of its ride.
- A carrier's own work is any list that he's first on, and the crates that he's given. He's covering
  when he's in charge for someone who's away, or has that person's crates.
- The train where a carrier has most tins goes by his heavier trip on each, and is the earlier in the
  book on a tie.
- Today shows the card of every train that holds up tins, before the first six other gaps. A tin is
  flagged for the morning first, so a train with nobody on either trip has one card.
- A load is every tin that a carrier handles on one trip. Going over their limit gets a warning, and
  isn't refused. Where the two loads differ, it gives each that's over, with its trip. Someone who's
  marked away stays away until that's switched off.
- A customer has no code while their home or office is on no round.
- A mark that moves in beside one that looks like it is drawn again, even though that costs paint.
  Only a join takes the mark from a door with no lids instead.
- In a join, a door that needs a new mark gets its alphabet's first that's free on both rounds, even
  if old paint has another.
- The Join form starts on the first round that it offers.
- A mark that's picked by hand has up to three characters. When an alphabet runs out, it comes
  round again with a number, as in A2. The Marathi alphabet needs a Devanagari font on the device.

## The code

site/src/rules has the rules, with no vars or views. Start at book.stet, and then change.stet,
day.stet and sorting.stet. A new kind of change has to say in promises.stet what it may do, and
in overlap.stet what it picks. A field that picks a record calls `editor.note`.
state.stet holds the open book, and screens/, forms/ and parts/ draw it. Tests are beside what they
test, and most use the small service in rules/sample.tests. To check it all, run
`stet prove --thorough` and then `stet test --thorough --scripts`.

The page uses Stet's look, icons, data tables, sortable list, undo, file button, dialogs, toasts,
tabs, menus, tooltips, shortcuts and combobox. It leaves out these:

- extra/zoomable, since the whole map fits its frame, and a click on it picks or places a station.
- extra/tree_view, since the rounds are only two levels deep, and cards show them all at once.
- extra/diff_view, since it compares lines and prose, and a lid is compared mark by mark.
- The combobox's MultiSelect, since a train's calls and a crew's lists have an order, and a division
  is easier to judge with all the round's doors in sight.

# Reviews

Bugs 1, 3 and 4 below have since been mended. The owner has settled bug 2 and all the questions, and
README.md has the answers.

## 2027-01-09, of 130d6bb

I tried the built page in Chromium. On 141 random books I made 260 joins and 111 divisions, undid
and redid each, and compared the codes, flags, loads and Paint list with a separate model. I also
followed every travelling lid out and back by the Stations sheets alone. By hand I tried odd names
and limits, double clicks, two tabs, damaged copies, cut and full storage, replacing the book and
getting it back, and printing. A step takes under a second with 3,000 tins, and up to 8 seconds with
10,000. All of that was right, apart from what follows. Each case begins from the tests' sample book.

### Bugs

**1. A customer is saved at a home that wasn't picked.** This needs two tabs.

- *Input.* In one tab, add the home Palm Court to Versova. In a second, start to add Gita, pick Palm
  Court from the Home list, and type Kohinoor as her office. In the first, press Undo, and add the
  home Lotus to Versova. In the second, press Save.
- *Right answer.* The save is refused, since Palm Court has gone. The form does say so between the
  Undo and the new home. Nobody chose Lotus for Gita.
- *What it did.* The refusal went away, and the form read just as before, with Palm Court as the
  home. It saved Gita at Lotus, as AN-A-4/DA-1-KO-2, with no warning. If Lotus is added to Nehru
  Nagar instead, the field still says Palm Court, and she's saved at Lotus as KU-A-2/DA-1-KO-2.

**2. A join or a division can change more than half of the codes.** This only costs paint.

- *Input.* Add Gita and Hari, from a new home that's on no round, to Bombay House. They have no
  codes, and their lids are bare. Join Fort to Nariman Point.
- *Right answer.* CG-1 stays, and Dev's and Farid's lids are repainted. CG-1 is on three lids and
  CG-2 on two, and README.md says that "at most half of the two rounds' codes change".
- *What it did.* It said "The mark CG-2 stays. Fort has 4 lids, and Nariman Point has 3", and changed
  three of the five codes: Asha's, Chetan's and Esha's.
- A division does the same. Add those two to Air India instead, and divide Nariman Point as it's
  suggested. Two of its three codes change, where changing Chetan's would do. The ticket asks for a
  join's lids to be "counted as for a division", so the two should be settled together.

### For the owner to decide

README.md names or implies each of these gaps. I saw each, and each could hurt.

- **Should old paint hold a home's marks too?** Move Gokul to Nehru Nagar, and add Gita at a new home
  on Versova. She gets AN-A-3, which Dev's lid still says, so his empty tin would be left at her
  door. The preview doesn't warn of it, and Today only says that two lids are waiting for paint. A
  join can do this too, when it hands on the mark of a home that someone has just left.
- **Should a join go by the paint on record?** Divide Versova as it's suggested, paint nothing, and
  join Versova to Versova 2. It's a tie, so AN-B stays and four lids need paint, though all four
  still say AN-A. The preview says that 2 codes change. Joining them the other way takes no paint.
  Likewise, a door that needs a new mark got 3, where the 7 that was still on its lid was free. The
  ticket asks for "no more to paint than it takes".
- **Should Undo take back the record of paint?** Join Fort to Nariman Point, press All painted, and
  undo twice to get both rounds back. If the lids were really painted, Dev's and Farid's now say
  CG-1-BH, which leads nowhere. The Paint list is empty, and Today says that every lid is right.
- **Should more marks count as look-alikes?** S and 5, Z and 2, B and 8, and 2 and २ are each accepted
  for two offices on one round.
- **Should a copy's own alphabets be checked?** A copy that's edited to have a space as its first tin
  number opens. The next customer gets AN-A-3/DA-1-KO- with a blank number, and from then on the
  book's own copies are refused as damaged.

## 2027-01-09, a second look, of 3560e41

I tried the built page in Chromium, where the review above didn't look. On 80 random books I pressed
"Suggest shares" 240 times, and compared the crates, the loads and Today's counts of flagged tins
with a separate model. By hand I tried previews for carriers who are already over, windows from 320
to 1,366 pixels wide, touch, dragging, keys inside forms, the Back button, odd addresses, Marathi
names, searches for odd marks, edited copies, blocked storage, and full storage with two tabs. With
120 stations, 30 trains and 3,000 tins, no step took over 3 seconds. All of that was right, apart
from what follows. The two bugs above aren't mended yet.

### Bugs

**3. A carrier who's over his limit on one trip can be overloaded on the other with no warning.**

- *Input.* In the example, list Raghu Thorat in place of Vitthal Sawant for the Western slow, going
  out only. The preview warns that he'd have 39 tins and can take 12. Save it. Then list him in place
  of Dnyaneshwar Kanse for the Churchgate local, coming back only.
- *Right answer.* The second preview warns too, since his load back goes from 0 to 33. README.md says
  that a load is for one trip, that going over the limit gets a warning, and that a form shows "the
  carriers who'd have too much".
- *What it did.* The preview said only "No codes change.", and the notice only "Saved." Today's card
  still said just that he has 39 tins. Only Carriers showed the 33.
- In the sample book, give Ganpat the Town train coming back, and then going out. His load goes from
  4/5 to 5/5 with a limit of 4, and the second form doesn't warn.

**4. The map hides the end of a tin's code,** on Today and on the tin's own page.

- *Input.* Open the example in a window of 1,024 by 768, as on a tablet that's held sideways.
- *Right answer.* Asha Joshi's code reads AN-A-1/CG-1-ET-1, as it does at 960 and 1,112 pixels wide.
- *What it did.* It stops partway through ET, and the rest is under the map. The picture of the lid
  beside it is right. I saw the code cut at 980 and 1,080 pixels too, though the widths will depend
  on the font.
- What's left can look like a whole code. In the sample book, give Esha the tin number 12. At 1,080
  pixels her page shows KU-A-1/CG-1-ET-1, which ends in Asha's desk. With wide marks, as in
  MM-WM-WW/CG-MW-WM-100, the whole tin number is hidden at 1,280.

### For the owner to decide

I saw each of these. The first could lose a whole book.

- **Should a replaced book be kept somewhere?** Have a second tab open, and choose "Go back to the
  example". The question says "Undo brings that back, until the page is closed or reloaded". Accept,
  and mark a carrier away in the second tab. Now no Undo in either tab brings the book back, and it's
  nowhere in storage, though nothing was closed or reloaded. A hundred changes in one tab do the same.
  README.md gives both limits, but the question promises more.
- **Should a preview name a carrier who'd still be over?** In the example, press "Divide round" on
  Ganpat's card, and give only Yari Kunj to Raghu. The form was opened to mend his load, and doesn't
  say that he'd still have 14 tins and can take 10. A test asks for this, and README.md doesn't say it.
- **Should Remove have a preview?** In the example, Vitthal Sawant's form says "No codes change."
  above its Remove button. One click removes him and flags 39 tins, which is only said afterward.
- **Should a tin stay on a train that goes all the way?** In the sample book, remove the Western
  train, and add it again for Vitthal, calling at Andheri, Dadar and Church Gate. He hands Asha's tin
  to Kisan at Dadar, though he's going on to Church Gate. Add that call to the old Western instead,
  and he keeps it. The stops are the same, so it goes by which train was entered first.
  README.md doesn't say so.
- **Should two rounds at a station be allowed one name?** In the sample book, give Shanti Niwas and
  Gokul to new rounds by dividing Versova twice, and keep the name that's offered. Both are called
  "Versova 2", and the lists in the Join form and a home's form show the two alike, with no marks.
- **Should a tab that can't save again say so?** With storage full, add a customer in one tab, and
  mark a carrier away in another. Then make room. The first tab goes on taking changes and saves none
  of them, so a reload lost three customers. Each time it says "Your changes couldn't be saved on this
  device", but not that making room won't help. With one tab, the next change saves them all.

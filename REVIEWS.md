# Reviews

## 2027-01-09, of 130d6bb

I tried the built page in Chromium. On 141 random books I made 260 joins and 111 divisions, undid
and redid each, and compared the codes, flags, loads and Paint list with a separate model. I also
followed every travelling lid out and back by the Stations sheets alone. By hand I tried odd names
and limits, double clicks, two tabs, damaged copies, cut and full storage, replacing the book and
getting it back, and printing. A step takes under a second with 3,000 tins, and up to 8 seconds with
10,000. All of that was right, apart from what follows. Each case begins from the tests' sample book.

### Bugs

**1. A customer is saved at a home that wasn't picked.** This needs two tabs.

- *Input.* In one tab, add the home Palm Court to Versova. In a second, start to add Gita, pick Palm
  Court from the Home list, and type Kohinoor as her office. In the first, press Undo, and add the
  home Lotus to Versova. In the second, press Save.
- *Right answer.* The save is refused, since Palm Court has gone. The form does say so between the
  Undo and the new home. Nobody chose Lotus for Gita.
- *What it did.* The refusal went away, and the form read just as before, with Palm Court as the
  home. It saved Gita at Lotus, as AN-A-4/DA-1-KO-2, with no warning. If Lotus is added to Nehru
  Nagar instead, the field still says Palm Court, and she's saved at Lotus as KU-A-2/DA-1-KO-2.

**2. A join or a division can change more than half of the codes.** This only costs paint.

- *Input.* Add Gita and Hari, from a new home that's on no round, to Bombay House. They have no
  codes, and their lids are bare. Join Fort to Nariman Point.
- *Right answer.* CG-1 stays, and Dev's and Farid's lids are repainted. CG-1 is on three lids and
  CG-2 on two, and README.md says that "at most half of the two rounds' codes change".
- *What it did.* It said "The mark CG-2 stays. Fort has 4 lids, and Nariman Point has 3", and changed
  three of the five codes: Asha's, Chetan's and Esha's.
- A division does the same. Add those two to Air India instead, and divide Nariman Point as it's
  suggested. Two of its three codes change, where changing Chetan's would do. The ticket asks for a
  join's lids to be "counted as for a division", so the two should be settled together.

### For the owner to decide

README.md names or implies each of these gaps. I saw each, and each could hurt.

- **Should old paint hold a home's marks too?** Move Gokul to Nehru Nagar, and add Gita at a new home
  on Versova. She gets AN-A-3, which Dev's lid still says, so his empty tin would be left at her
  door. The preview doesn't warn of it, and Today only says that two lids are waiting for paint. A
  join can do this too, when it hands on the mark of a home that someone has just left.
- **Should a join go by the paint on record?** Divide Versova as it's suggested, paint nothing, and
  join Versova to Versova 2. It's a tie, so AN-B stays and four lids need paint, though all four
  still say AN-A. The preview says that 2 codes change. Joining them the other way takes no paint.
  Likewise, a door that needs a new mark got 3, where the 7 that was still on its lid was free. The
  ticket asks for "no more to paint than it takes".
- **Should Undo take back the record of paint?** Join Fort to Nariman Point, press All painted, and
  undo twice to get both rounds back. If the lids were really painted, Dev's and Farid's now say
  CG-1-BH, which leads nowhere. The Paint list is empty, and Today says that every lid is right.
- **Should more marks count as look-alikes?** S and 5, Z and 2, B and 8, and 2 and २ are each accepted
  for two offices on one round.
- **Should a copy's own alphabets be checked?** A copy that's edited to have a space as its first tin
  number opens. The next customer gets AN-A-3/DA-1-KO- with a blank number, and from then on the
  book's own copies are refused as damaged.

# Reviews

## 2027-01-08, at 8743c2f

Each case starts from "A close vote": 4–2, with Greta, Hiro and Imani yet to vote, Jonas recused,
Kavya and Luis absent, and Seat 13 vacant. All were seen in the built page, in Chromium.

### Bugs, worst first

**1. Votes picked under Names while the counts don't add up are wiped when the counts are mended.**

- Input: enter Present 13, which doesn't add up. Open Names, pick No for Greta, Hiro and Imani, and
  press Done. Enter Present 10, and record the motion.
- Right answer: 4–5, and the motion fails. Names took the three noes and showed them, and she then
  changed only Present. README.md says that setting one count leaves the others alone. It would also
  be right to refuse the picks, as the table's chairs do while the counts don't add up.
- What it did: No still showed 2 after the picks, and entering Present 10 made all three "Yet to vote
  (a guess)". The minutes say "4 for, 2 against and 3 abstaining … The motion carried." Nothing says
  that votes were dropped, and on a nameless chair no mark would show. Undoing the record and the
  count gives 4–5, "The motion fails."

**2. A roll can rest on a guess about which member left the board.**

- Input: Kavya resigns, and the board then does away with both empty seats. Enter Vacancies 2,
  Seats 11 and Vacancies 0, and record the motion.
- Right answer: no roll until she confirms who's left. She never said who resigned, and README.md
  says that a roll never says who attended on the strength of a guess.
- What it did: Vacancies 2 guessed that Luis had gone, and marked his chair. The last count removed
  that chair, with its name and its mark. No chair was marked, the question mentioned no guess, and
  the roll says "Absent: Kavya". Luis, who is still a member, isn't in it.
- The ticket says that removing only vacant chairs works as before, and a test has that for a vacant
  chair with a name. But this chair was vacant only by a guess, so the two rules clash here.

**3. A click on a copy button can be lost while a count is still in its field.** (Minor.)

- Input: at 1280 by 800, type 5 in Yes without Enter. Scroll down, and click the middle of "Copy the
  text" or "Copy a link to this vote", holding the mouse button for about a tenth of a second.
- Right answer: the count is entered, and the 5–2 vote is copied, as it is at 900 wide and on a phone.
- What it did: the count was entered, the button moved 17 pixels from under the pointer, and nothing
  was copied. There was no message, so she may paste what she had copied before.

### For the owner to decide

These look deliberate, and could still put something wrong in the minutes.

- **A refused edit doesn't stop the button that entered it.** Type 5x in No and press "The rest vote
  yes": it's 7–2 and carried, with a message about the field. Type 66.67% as the majority and press
  Record: it offers to record under more than 1/2, and only the form behind the question says so.
  Should the press stop there?
- **A count that goes up and back is taken as a slip.** Enter No 3, then No 2, and press "The rest
  vote yes". The roll says "Against: Esi, Farid". If Hiro voted no and then Esi withdrew, that's
  wrong, and no mark is left.
- **Lowering Seats takes a nameless member to be the one who left.** Pick Absent for Seat 13, and
  enter Seats 12. The roll says "Absent: Kavya, Luis", though either may be the one who went.
- **Older saves and links can name the wrong dissenter.** In one where a count took back Farid's no
  and left Esi's, "The rest vote yes" clears his mark, and the roll has him for and Esi against.
- **Lowering Yes takes back a recorded vote** by seat order, if no yes is a guess. It's marked.
- **A reload forgets a fraction that was set aside.** Set at least 2/3, press "a number", reload and
  press "at least". The majority is now at least 1/2.

### What I tried, and found nothing wrong with

- 400 random boards of 1 to 60 seats under random bylaws, against a separate brute-force count: the
  headline, the votes that would settle it, the map, departures and (up to 24 seats) late arrivals.
  A third were recorded, some after a show of hands, and their results and rolls agreed.
- Two tabs, with a change during the question; double clicks; Reopen; Undo after New; the menu keys;
  a phone; odd fractions; markup, commas, blanks and Hebrew in names; a link cut short; a save cut
  short; and full storage. The last three each give a warning.
- The largest meeting, with 60 seats and 50 motions. It reloads whole, and refuses a 51st.

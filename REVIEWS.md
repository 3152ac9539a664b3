# Reviews

## 2027-01-08, at 8743c2f

Each case starts from "A close vote": 4–2, with Greta, Hiro and Imani yet to vote, Jonas recused,
Kavya and Luis absent, and Seat 13 vacant. All were seen in the built page, in Chromium.

### Bugs, worst first

**1. Votes picked under Names while the counts don't add up are wiped when the counts are mended.**

- Input: enter Present 13, which doesn't add up. Open Names, pick No for Greta, Hiro and Imani, and
  press Done. Enter Present 10, and record the motion.
- Right answer: 4–5, and the motion fails. Names took the three noes and showed them, and she then
  changed only Present. README.md says that setting one count leaves the others alone. It would also
  be right to refuse the picks, as the table's chairs do while the counts don't add up.
- What it did: No still showed 2 after the picks, and entering Present 10 made all three "Yet to vote
  (a guess)". The minutes say "4 for, 2 against and 3 abstaining … The motion carried." Nothing says
  that votes were dropped, and on a nameless chair no mark would show. Undoing the record and the
  count gives 4–5, "The motion fails."

**2. A roll can rest on a guess about which member left the board.**

- Input: Kavya resigns, and the board then does away with both empty seats. Enter Vacancies 2,
  Seats 11 and Vacancies 0, and record the motion.
- Right answer: no roll until she confirms who's left. She never said who resigned, and README.md
  says that a roll never says who attended on the strength of a guess.
- What it did: Vacancies 2 guessed that Luis had gone, and marked his chair. The last count removed
  that chair, with its name and its mark. No chair was marked, the question mentioned no guess, and
  the roll says "Absent: Kavya". Luis, who is still a member, isn't in it.
- The ticket says that removing only vacant chairs works as before, and a test has that for a vacant
  chair with a name. But this chair was vacant only by a guess, so the two rules clash here.

**3. A click on a copy button can be lost while a count is still in its field.** (Minor.)

- Input: at 1280 by 800, type 5 in Yes without Enter. Scroll down, and click the middle of "Copy the
  text" or "Copy a link to this vote", holding the mouse button for about a tenth of a second.
- Right answer: the count is entered, and the 5–2 vote is copied, as it is at 900 wide and on a phone.
- What it did: the count was entered, the button moved 17 pixels from under the pointer, and nothing
  was copied. There was no message, so she may paste what she had copied before.

### For the owner to decide

These look deliberate, and could still put something wrong in the minutes.

- **A refused edit doesn't stop the button that entered it.** Type 5x in No and press "The rest vote
  yes": it's 7–2 and carried, with a message about the field. Type 66.67% as the majority and press
  Record: it offers to record under more than 1/2, and only the form behind the question says so.
  Should the press stop there?
- **A count that goes up and back is taken as a slip.** Enter No 3, then No 2, and press "The rest
  vote yes". The roll says "Against: Esi, Farid". If Hiro voted no and then Esi withdrew, that's
  wrong, and no mark is left.
- **Lowering Seats takes a nameless member to be the one who left.** Pick Absent for Seat 13, and
  enter Seats 12. The roll says "Absent: Kavya, Luis", though either may be the one who went.
- **Older saves and links can name the wrong dissenter.** In one where a count took back Farid's no
  and left Esi's, "The rest vote yes" clears his mark, and the roll has him for and Esi against.
- **Lowering Yes takes back a recorded vote** by seat order, if no yes is a guess. It's marked.
- **A reload forgets a fraction that was set aside.** Set at least 2/3, press "a number", reload and
  press "at least". The majority is now at least 1/2.

### What I tried, and found nothing wrong with

- 400 random boards of 1 to 60 seats under random bylaws, against a separate brute-force count: the
  headline, the votes that would settle it, the map, departures and (up to 24 seats) late arrivals.
  A third were recorded, some after a show of hands, and their results and rolls agreed.
- Two tabs, with a change during the question; double clicks; Reopen; Undo after New; the menu keys;
  a phone; odd fractions; markup, commas, blanks and Hebrew in names; a link cut short; a save cut
  short; and full storage. The last three each give a warning.
- The largest meeting, with 60 seats and 50 motions. It reloads whole, and refuses a 51st.

## 2027-01-08, a second review, at 45c0410

The code is the same as above, so bugs 1 to 3 still stand. This review looked where that one didn't,
and found one more. Each case starts from "A close vote" unless it says otherwise, and all were seen
in the built page, in Chromium.

### Bug

**4. Under Names, Ctrl+Z erases the last name typed, and leaves the pick that she meant to undo.**
(Minor.)

- Input: press New, open Names, and type Ada, Bo, Cy, Di, Ed, Flo and Gus. In Ada's menu there, pick
  No by mistake, and press Ctrl+Z. Press Done and "The rest vote yes", and record the motion.
- Right answer: Ada's no is taken back, and it's 7–0 with everyone named. README.md says that changes
  can be undone, and that Names has the same menu as the chair, where Ctrl+Z does take back the pick.
  It would also be right for the key to do nothing.
- What it did: Ada stayed No, and Gus's name was erased. That was saved, with no message, while the
  focus stayed on Ada's menu. The minutes say 6–1, with "For: Bo, Cy, Di, Ed, Flo, Seat 7. Against:
  Ada."

### For the owner to decide

An owner could have wanted these, but each can mislead her about a result.

- **Saying who cast a typed vote counts it twice.** Press New, and enter Yes 3. The form says "To say
  who did what, pick their chair", so pick Yes for Seat 6, who was one of the three. Yes becomes 4,
  and it's "The motion carries. Settled". Nameless chairs show no mark, so the three guesses look
  like real votes. Should the pick take the place of a guess, or should the page ask?
- **Correcting a guess takes back the count that made it.** Hiro leaves, so enter Present 9. The page
  guesses Greta. Pick Yes for her, and Present goes back to 10, with no mark or message. After "The
  rest vote yes", the roll has Hiro under Present and For. A typed third no is lost in the same way.
  Should the guess move to another chair?
- **"It can no longer carry" has no warning about latecomers.** Open "Abstaining to break the quorum",
  and enter Yes 1 and No 5. The page gives that headline and "It fails if the quorum holds", and
  doesn't mention arrivals anywhere. Enter Present 12 and press "The rest vote yes", and it carries
  7–5. README.md promises the warning only for a settled result, but these words sound as final.
- **Ticking "For this motion only" after setting the majority makes it last.** Set at least 2/3, then
  tick the box, and record. The box clears and 2/3 stays, so the next motion fails at 6–4. Neither
  the box nor the question before recording says which majority comes back.
- **Ctrl+Z in a text field can reach an earlier count.** Enter No 5, so the motion fails. Type a
  letter in the title, and press Ctrl+Z twice. The browser's own undo moves to No, and puts back 2.
  The answer is dimmed but still reads "The motion fails", and Record enters the 2 and offers to
  record it as carried, 4–2.

### What I tried, and found nothing wrong with

- 45 random sessions of 60 steps, which recorded 144 motions. The page matched a freshly opened tab
  every 20 steps, no recorded motion changed, Redo reversed Undo, and Undo led back to the start.
- Links from a site in a subfolder, with a query or with index.html in the address.
- Leaving the page, going on in another tab and coming Back, with and without the browser's page
  cache. No stale count or bylaw came back.
- Killing the browser just after recording. The minutes always came back. If it was killed within
  seconds of the first save ever, and then opened at a link, the link was dropped without a word.
- On a touch screen: a tap on a stepper, a bylaw or Clear votes with an edit still in its field,
  repeated taps while the answer changes height, and taps on the name cards of 13 and 17 seats.
- Ctrl+Z on a list of bylaws, a checkbox and the question before recording, and Ctrl with Y, N, A or
  R in a chair's menu. Composing Japanese in the title and in a count.
- Counts and percentages too large for 64 bits, which are refused. Titles with half an emoji, a NUL,
  only invisible spaces or 100,000 letters, through the minutes, a reload and a link.
- Speed with 60 yet to vote and 12 motions recorded: about 30 ms for a key in the title, and 0.4 s
  for a vote.

# Does the Motion Carry?

This is a voting calculator for a board's secretary. It shows how absences, abstentions and conflicts
of interest change the quorum and the yes votes needed. During a vote, it says whether the result is
settled, what the remaining votes could do, and whether one departure would void it. It takes a
meeting through its motions one at a time, and writes the minutes. It runs in the browser, with no
server.

## Start it, and take a vote

With Stet installed, run this at the top of the project, and open the address that it prints.

    stet run --watch

The first time, the page opens on an example. Follow these steps to take a vote of your own.

1. Press **New**. You get a board of seven, who are all present and yet to vote. Under **Your
   bylaws**, a quorum is more than half of the members in office, and a majority is more than half of
   those present. Leave them as they are.
2. Type `Hire an auditor` in **Motion**.
3. Press **Names**, type `Ada`, `Bo`, `Cy`, `Di`, `Ed`, `Flo` and `Gus` for the seven seats, and
   press **Done**.
4. Press Gus's chair at the table, and pick **Absent**. In the same way, pick **No** for Flo and
   **Yes** for Ada. The answer is now:

       It could go either way. Not settled
       It has 1 yes vote, and needs 4.
       3 more yes votes would make it certain. 2 more no votes would rule it out.
       One departure wouldn’t void it. The quorum has 2 to spare.

5. The other four raise their hands, so press **The rest vote yes**. The answer becomes:

       The motion carries. Settled
       It has 5 yes votes, and needs 4.
       Nobody in the room is left to vote.
       One departure wouldn’t void it. The quorum has 2 to spare.

6. Press **Record this motion**, and then **Record it**. The table is ready for the next motion.
7. Press **Copy the minutes**, at the foot of the page. Your clipboard now holds:

       1. Motion: “Hire an auditor”. Present: 6 of the 7 members in office. A quorum required 4, and 6 counted toward it. The vote was 5 for, 1 against and 0 abstaining, with 4 required to carry. The motion carried.
       Present: Ada, Bo, Cy, Di, Ed, Flo. Absent: Gus. For: Ada, Bo, Cy, Di, Ed. Against: Flo.

You can also type counts under **The meeting**, in place of picking chairs. In a chair's menu, the
keys Y, N, A and R stand for yes, no, abstained and recused, and each seat has the same menu under
Names. The table's outer ring shows who is in the quorum's denominator, and its inner ring shows the
majority's. Below it are every way the vote could end, each kind of departure, and the same vote
under other wordings.

## What's proved, and what's only tested

These are proved for every board and every bylaw that the page accepts.

- **Thresholds.** A share that's accepted is exactly the one that was typed. The number needed is the
  smallest that meets it and the bylaw's minimum, out of just the groups that the settings name.
- **The verdict.** A finished vote carries exactly when it has a quorum and enough yes votes. The
  headline matches the outcomes that the remaining members could still bring about, so nothing that
  they do can change a result that's called settled. The votes or abstentions that would decide it
  are the fewest that would do so alone, though the sentences that give them are only tested.
- **Leaving and arriving.** While there's a quorum, the page says that one departure would void the
  vote exactly when that's so. A settled answer has a warning exactly when late arrivals could change
  it, though the warning's words are only tested.
- **Counts.** Counts that add up give a table with exactly those counts, in which every chair that
  isn't marked as a guess is one that was there before. If a count takes a name off the table
  altogether, and its chair wasn't a confirmed vacancy, every member is marked. The counts to check
  after a pick include each one that changed and rested on a guess.
- **A show of hands.** It makes a yes of everyone who is yet to vote, and changes no other chair.
- **Recording.** A motion is recorded with the result that its bylaws give, and its paragraph ends
  with that result. Recording and reopening leave the other recorded motions as they were, and
  reopening straight after recording gives back the same meeting. Each group of a roll has just the
  chairs that belong in it, or none if a mark, the want of a quorum or the lack of any name rules it
  out.
- **Panics.** Nothing in `rules/` or `words/` can panic when it's called as it requires.

The proofs have two gaps throughout. They cover the working out, and not passing on what you enter or
showing the answer. They also take a guess to be a chair that has a mark now, so they don't show that
every doubt keeps its mark through several changes.

Take the rest as only tested. That includes all that's drawn, the figures in a paragraph, the names
in a roll, which chairs a count changes or removes, two chairs that share a name, and that no other
edit touches a recorded motion. It also includes picks, refusals, questions, set-aside fractions,
saving, links and Undo. Generated meetings are compared with a slow clerk, who shares no function
with the rules.

A save or a link is checked as it's read. The page refuses it, and says so, if it has a number of
seats or a threshold that the form would refuse, or if a save has too many motions. A recorded
motion's words and result are taken as they were saved.

## The rules

These must always hold. The first three come from the brief in SPEC.md.

- Thresholds are exact fractions, and "more than half" is not "at least half".
- No motion carries without a quorum.
- A result is called settled only if no combination of the remaining members' votes or abstentions
  could change it.
- A recorded motion's words and result never change, whatever you do later to the board, the names
  or the bylaws.
- A motion is recorded as carried only if it had a quorum and enough yes votes, under the bylaws in
  force for it.
- A roll agrees with its paragraph's figures, and never says who attended, was recused or voted on
  the strength of a guess.
- A pick that the page accepts always shows in the counts.
- A press that refuses an edit records nothing and adds no vote. It asks nothing, adds no step of
  Undo, and says why.
- Removing a named chair that's vacant by a guess always leaves marks.

Where the brief is silent, the page decides as follows. Check these against your bylaws.

### Deciding a vote

- The remaining members are those in the room who may vote and haven't. They count toward the quorum
  and are in both denominators. Once they abstain, the bylaws decide.
- If late arrivals could change a settled result, the answer says so. That includes a recused member,
  who can't vote but may raise the number of yes votes needed.
- A member who leaves before the vote closes takes their vote with them.
- Failing and lacking a quorum are different results, so a vote that could end either way isn't
  settled.
- A motion needs at least one yes vote, even under "at least half" of no votes. Any other tie does
  carry under "at least half" of the votes cast.

### Entering counts and bylaws

- A typed number or fraction takes effect on Enter, or on leaving its field. Until then the answer is
  dimmed, and its tag and the phone's strip say "Not entered yet" in place of a verdict.
- **The rest vote yes** and **Record this motion** first enter an edit that's still in its field, as
  a step of its own. An edit that was refused before the press doesn't stop it.
- A number field refuses anything but a whole number in its range. It then gives the range, and puts
  back the number in force.
- A percentage is taken as written, so 66.7% is more than 2/3. A share that can't be read, or is more
  than all, is refused, and the form says which rule is in force instead.
- Counts that don't add up get no verdict and aren't saved, and none is adjusted to fit the others.
  Until they add up, the page takes no pick, show of hands or recording, and says why. Names can
  still be typed, and they're kept.
- A fixed number and a fraction's minimum are separate settings. Pressing "a number" starts it at the
  number that was needed just before. The fraction and its minimum are set aside, and come back
  together.
- Ticking **For this motion only** remembers all of the majority's settings, with any fraction that's
  set aside. Unticking it brings them back, and so does recording, which also unticks it.

### Guesses

A count can't say who did what, so the page guesses, and marks where it has. A mark never affects a
verdict.

- A chair that a typed or stepped count changes or adds is a guess, until you pick a state in its
  menu, even the same state, or a rule below removes the mark. If it has a name, it gets a "?" on the
  table, and "(a guess)" in its label and under Names.
- Among chairs in the same state, a count changes a guessed one before any other.
- When the board shrinks, a nameless chair goes first, and a name may wait on a vacant chair until
  the vacancies are lowered. Guesses have no say in which names are kept.
- When a named chair goes, other than a vacancy that you confirmed, every member who's left is marked
  as a guess about attendance, since the wrong one may have gone. Otherwise a smaller board marks
  just the chairs that the count changes.
- **Clear votes** removes the marks that came only from votes or abstentions. Those from attendance,
  recusal or a vacancy stay.
- A pick changes only its own chair, and never replaces a guess at another. If you enter Yes 3, and
  then pick Yes for one of those three whose chair the page didn't guess, Yes is 4. Enter Yes 3
  again, and a guessed yes goes while your pick stays.
- When a pick changes a count that rested on a guess, and only then, a message gives that count's
  number before and after, and asks you to check it. It goes after 20 seconds, when the next such
  message comes, or once its counts have all changed again.
- Yes, No or Abstained rests on a guess if a guessed chair, named or not, has that vote. The other
  counts do if any chair is a guess about attendance, recusal or a vacancy.

### A show of hands

- **The rest vote yes** makes a yes of everyone who is yet to vote, without asking, and changes no
  other chair. The answer is the one that typing those counts would give. If nobody is yet to vote,
  it says so.
- These yeses aren't guesses, so the minutes name them under For, and a chair that becomes a yes
  loses a mark that came only from votes.
- It keeps a mark about attendance, recusal or a vacancy, since the button doesn't say who's in the
  room. While anyone is still against or abstaining, it also keeps a mark from a count that took back
  a no or an abstention that you had recorded, since that may have been the wrong member's.

### Recording, and the minutes

- Without a quorum, a motion is recorded as it stands. Otherwise anyone yet to vote is recorded as
  abstaining, and the bylaws decide the result of that, which may be that there's no quorum.
- Recording asks first. The question gives the result, how many would become abstainers, and the
  guessed chairs, named or not, that keep names out of the record. A guess isn't listed if the names
  would be left out anyway, for want of a quorum or of any name.
- The next motion has no title, votes or recusals, and keeps the seats, names, attendance and bylaws.
  The recused in the room are yet to vote, and the recused and absent are absent. Marks go or stay as
  with Clear votes.
- The recorded motions are numbered from 1. Each has its result, its paragraph, and a roll on its own
  line. **Copy the minutes** gives them as plain text, with a blank line between motions.
- A roll's groups are Present, Absent, Recused, For, Against and Abstaining. Names go in seat order,
  and a nameless member is "Seat 4". Empty groups and vacant seats are left out. The recused are also
  under Present or Absent.
- There's no roll if any chair is a guess about attendance, recusal or a vacancy, or if no member has
  a name. A name on a vacant chair isn't a member's. If any chair is a guess about a vote, or there
  was no quorum, the last three groups are left out.
- **Reopen** takes the last motion off the list, and puts it in place of the current one, with the
  votes, names, attendance and bylaws that it had before it was recorded. **Clear the minutes**
  removes the recorded motions and nothing else. Both ask first.

### Saving, links and Undo

- One meeting is saved in the browser, with its marks, its recorded motions and what **For this
  motion only** remembers.
- A link holds only the current vote, with its marks and the bylaws in force. It opens with the box
  unticked and no recorded motions.
- New, an example and a link each ask before they replace anything that you entered. They replace the
  recorded motions too, and say how many would go.
- Undo first takes back any counts that don't add up, and then one change at a time, with its marks.
  A show of hands, recording, reopening, clearing the minutes and ticking the box are each one step.
- Ctrl+Z and Ctrl+Shift+Z (⌘ on a Mac) do what Undo and Redo do, under Names and in a text field too,
  and leave the focus where it is. In a text field, Ctrl+Y is also Redo. But while a count or a bylaw
  is still in its field, Ctrl+Z takes back just that edit, and Redo's keys do nothing.
- If another tab changes the meeting while you're asked whether to record it, accepting does nothing,
  and the page says so. The same goes if it changes the minutes while Reopen, Clear the minutes, New
  or an example is asking. A link's question keeps its count up to date instead.

## Limits

- Stet's pages are experimental, and this one has been tried only in Chromium.
- A board has 1 to 60 seats, each with one vote. There are no proxies or casting votes.
- The minutes hold 50 motions. After that, recording is refused, with the reason.
- "It can no longer carry" speaks only of those in the room, and has no warning about latecomers.
- Tick **For this motion only** before you change the majority, or the change lasts.
- Only the tab that set a fraction aside remembers it. After a reload, or once that tab has opened
  another meeting, the fraction is 1/2 and its minimum is 1.
- The totals are right, but a guess may be the wrong person. When no chair in a state is a guess, a
  count changes one that you recorded, by its order round the table, and marks it. So lowering Yes
  can take back a real vote.
- A count that goes up and back is taken as a slip, so a show of hands after it leaves no mark.
- Lowering Seats may take a nameless member to be the one who left, and then marks nobody.
- The examples have no marks, and nor do the oldest saves and links, even where a count filled their
  chairs. In a save or a link from before **The rest vote yes** was added, a no that a count took
  back looks like any other guess about a vote, so a show of hands clears its mark.
- A click on a copy button can be lost while a count is still in its field, so press Enter first.
- On a phone, the message about a pick can cover Done under Names until it's dismissed.
- Undo from the browser's own menu isn't the page's, and hasn't been tried.

## Working on it

    stet prove --thorough
    stet test --thorough --scripts    # takes about ten minutes, and a few tests need Chromium
    slow/plant_slips.py               # plants known slips, and fails unless each one is caught
    stet release                      # writes the site to site/dist

The code is in `site/src/`. `rules/` has the arithmetic, and `words/` turns it into sentences. The
claims are in those two. `state.stet` has the changes that the page can make, `state/` has the save,
Undo and what isn't in force, and `views/` draws it all. Page tests share the helpers in
`secretary.tests`. The spec functions, `clerk.tests` and the tests' own models repeat the code that
they check on purpose, so keep them apart from it.

The page uses Stet's look, icons, data table, menus, dialogs, toasts, tooltips and shortcuts. It
leaves out tabs, since the counts, the bylaws and the answer need to be seen together. The map of
endings isn't a data table, since it's a triangular chart with no rows to sort. Nor are the minutes,
which are paragraphs in a fixed order.

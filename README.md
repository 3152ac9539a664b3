# Does the Motion Carry?

A voting calculator for a board's secretary. It shows how absences, abstentions and conflicts of
interest change the quorum and the yes votes needed. It says whether the result is settled, what the
remaining votes could do, and whether one departure would void it. It takes a meeting through its
motions one at a time, and writes the minutes.

It runs in the browser, with no server. It's written in Stet, whose pages are experimental, and has
been tried only in Chromium.

## Using it

1. Press **New**, or start from one of the **Examples**.
2. Enter the seats, vacancies, attendance, recusals and votes so far. Or pick a chair to record what
   one member did. In its menu, Y, N, A and R stand for yes, no, abstained and recused. Each seat
   has the same menu under **Names**, for calling the roll. For a show of hands, pick the chairs of
   those who are against or abstain, and press **The rest vote yes**.
3. Set what your bylaws count toward a quorum and a majority.
4. Press **Record this motion**, and go on to the next. At the end, press **Copy the minutes**.

The table's outer ring shows who is in the quorum's denominator, and its inner ring the majority's.
Below it are every way the vote could end, each kind of departure, the same vote under other
wordings, and a paragraph for the minutes. One meeting is saved in the browser, changes can be
undone, and a link carries a copy of the current vote to someone else. New, an example and a link
each ask before they replace anything that you entered.

## Its rules

The brief gives three:

- Thresholds are exact fractions, and "more than half" is not "at least half".
- No motion carries without a quorum.
- A result is called settled only if no combination of the remaining members' votes or abstentions
  could change it.

The minutes add three more that must always hold:

- A recorded motion's words and result never change, whatever you do later to the board, the names
  or the bylaws.
- A motion is recorded as carried only if it had a quorum and enough yes votes, under the bylaws in
  force for it.
- A roll agrees with its paragraph's figures, and never says who attended, was recused or voted on
  the strength of a guess.

So must these, about what you enter:

- A pick that the page accepts always shows in the counts.
- A press that refuses an edit records nothing and adds no vote.
- Removing a named chair that's vacant by a guess always leaves marks.

Where the brief is silent, the page decides as follows. Check these against your bylaws.

- The remaining members are those in the room who may vote and haven't. If late arrivals could
  change a settled result, the answer itself says so. That includes a recused member, who can't vote
  but may raise the number of yes votes needed.
- A member who leaves before the vote closes takes their vote with them.
- Failing and lacking a quorum are different results, so a vote that could end either way isn't
  settled.
- A motion needs at least one yes vote, even under "at least half" of no votes. Any other tie does
  carry under "at least half" of the votes cast.
- Those yet to vote count toward the quorum and are in both denominators. Once they abstain, the
  bylaws decide.
- Counts that don't add up get no verdict, and none is adjusted to fit the others. They aren't
  saved, and Undo takes them back before any other change. Until they add up, no state can be picked,
  at the table or under Names, which says why. Names can still be typed, and they're kept.
- When the board shrinks, a nameless chair goes first, and a name may wait on a vacant chair until
  the vacancies are lowered. Guesses have no say in which names are kept.
- A typed number or fraction takes effect on Enter, or on leaving its field. Until then the answer
  is dimmed, and its tag and the phone's strip say "Not entered yet". So the page never says
  "Settled" while a count or a bylaw on screen differs from the one in force.
- A number field refuses anything but a whole number in its range. It then gives the range, and puts
  back the number in force.
- If **The rest vote yes** or **Record this motion** finds an edit still in its field, and that edit
  is refused, the press stops there. It asks nothing, changes nothing, adds no step of Undo, and says
  why. The field shows what's in force, and the next press works as usual. So does a first press, if
  the edit was already refused on Enter or on leaving its field.
- A percentage is taken as written, so 66.7% is more than 2/3. A share that can't be read, or is
  more than all, is refused, and the form says which rule is in force instead.
- A fixed number and a fraction's minimum are separate settings. Pressing "a number" starts it at
  the number that was needed just before. The fraction and its minimum are set aside, and come back
  together. Only that tab remembers them, so after a reload, or once it has opened another meeting,
  they're 1/2 and 1.
- Ctrl+Z and Ctrl+Shift+Z (⌘ on a Mac) do what Undo and Redo do, under Names and in a text field too,
  and leave the focus where it is. In a text field, Ctrl+Y is also Redo. But while a count or a bylaw
  is still in its field, Ctrl+Z takes back just that edit, and Redo's keys do nothing.
- A board has 1 to 60 seats, each with one vote. There are no proxies or casting votes.

### Guesses

A count can't say who did what, so the page guesses, and says where it has.

- A chair that a typed or stepped count changes or adds is a guess, until you pick a state in its
  menu, even the same state. A show of hands settles some guesses too, as it says below.
- When lowering Seats removes the chair of a member who has a name, every member who's left is
  marked as a guess about attendance, since the wrong one may have gone. The same goes for a chair
  that has a name and is vacant only by a guess. Removing only nameless chairs, or vacancies that you
  confirmed, marks just the chairs that the count changes.
- If a guessed chair has a name, it gets a "?" on the table, and "(a guess)" in its label and under
  Names.
- Among chairs in the same state, a count changes a guessed one before any other.
- Clear votes removes the marks that came only from votes or abstentions. Those from attendance,
  recusal or a vacancy stay.
- When a pick changes a count that rested on a guess, the page says so at once, under Names too. It
  gives each such count's name, and its number before and after, and asks you to check it. Any other
  pick brings no message.
  - Yes, No or Abstained rests on a guess if a guessed chair, named or not, has that vote.
  - The other counts do if any chair is a guess about attendance, recusal or a vacancy.
  - The message goes after 20 seconds, when the next such message comes, or once its counts have all
    changed again.
- Marks are saved, travel in links and follow Undo. They never affect a verdict.

**The limit:** the totals are right, but a guess may be the wrong person. When no chair in that state
is a guess, a count changes one that you recorded, by its order round the table, and marks it. So
lowering Yes can still take back a real vote. The examples have no marks, and nor do older saves and
links, even where a count filled their chairs.

**A pick never replaces a guess at another chair.** The page can't know what you meant, so a pick
changes only its own chair. If you enter Yes 3, and then pick Yes for one of those three whose chair
the page didn't guess, Yes is 4. Enter Yes 3 again, and a guessed yes goes while your pick stays.

### A show of hands

- **The rest vote yes** makes a yes of everyone who is yet to vote, and changes no other chair. The
  title, the bylaws and the recorded motions stay too. The answer is the one that typing those counts
  would give.
- It doesn't ask or record. It's saved, and is one step of Undo.
- An edit that's still in its field is entered first, as a step of its own. If it's refused, no
  votes are added.
- While the counts don't add up, or if nobody is yet to vote, it changes nothing and says why.
- These yeses aren't guesses, so the minutes name them under For. A chair that becomes a yes loses a
  mark that came only from votes.
- But a roll never rests on a guess, so three kinds of mark stay, and keep names out until you
  confirm them:
  - a mark on any other chair, such as a typed No;
  - a mark about attendance, recusal or a vacancy, since the button doesn't say who's in the room;
  - a mark from a count that took back a no or an abstention that you had recorded, if anyone is
    still against or abstaining. The count may have taken the wrong member's. Saves and links from
    before this button don't tell such a mark from any other about a vote.

### Recording a motion

- Without a quorum, a motion is recorded as it stands. Otherwise anyone yet to vote is recorded as
  abstaining, and the bylaws decide the result of that, which may be that there's no quorum.
- It asks first. The question gives the result, how many would become abstainers, and the guessed
  chairs, named or not, that keep names out of the record. A guess isn't listed if the names would
  be left out anyway, for want of a quorum or of any name.
- An edit that's still in its field is entered before the question is asked. If it's refused,
  there's no question.
- It's refused, with the reason, while the counts don't add up, or once 50 motions are recorded.
- The next motion has no title and no votes. Seats, names, attendance and bylaws stay. The recused
  in the room are yet to vote, and the recused and absent are absent. Marks go or stay as with Clear
  votes.
- Ticking **For this motion only** remembers all of the majority's settings. Unticking it brings
  them back, and so does recording, which also unticks it. A fraction that was set aside for a fixed
  number comes back with them, for as long as that tab remembers it.

### The minutes

- The recorded motions are numbered from 1. Each has its result, its paragraph, and a roll on its own
  line. **Copy the minutes** gives them as plain text, with a blank line between motions.
- A roll's groups are Present, Absent, Recused, For, Against and Abstaining. Names go in seat order,
  and a nameless member is "Seat 4". Empty groups and vacant seats are left out. The recused are also
  under Present or Absent.
- If any chair is a guess about attendance, recusal or a vacancy, there's no roll. If any is a guess
  about a vote, or there was no quorum, the last three groups are left out.
- If no member has a name, there's no roll. A name on a vacant chair isn't a member's.
- **Reopen** takes the last motion off the list, and puts it in place of the current one just as it
  stood before it was recorded, with the names, attendance and bylaws that it had then. **Clear the
  minutes** removes the recorded motions and nothing else. Both ask first.
- The recorded motions, the box and what it remembers are saved. Recording, reopening, clearing and
  ticking are each one step of Undo.
- A link holds only the current vote, under the bylaws in force, and opens with the box unticked.
  New, an example or a link replaces the recorded motions too, so if there are any it always asks,
  and says how many would go. Older saves and links open with none.
- If another tab changes the meeting while you're asked whether to record it, accepting does nothing,
  and the page says so. The same goes if it changes the minutes while Reopen, Clear the minutes, New
  or an example is asking. A link's question keeps its count up to date instead.

## Limits

- A click on a copy button can be lost while a count is still in its field, so press Enter first.
- "It can no longer carry" speaks only of those in the room, and has no warning about latecomers.
- Tick **For this motion only** before you change the majority, or the change lasts.
- A count that goes up and back is taken as a slip, so a show of hands after it leaves no mark.
- Lowering Seats may take a nameless member to be the one who left, and then marks nobody.
- On a phone, the message about a pick can cover Done under Names until it's dismissed.
- Undo from the browser's own menu isn't the page's, and hasn't been tried.

## What's proved

These hold for every board and every bylaw that the page accepts. The claims are in
`site/src/rules/` and `site/src/words/`. Two gaps apply throughout:

- The proofs cover the working out. Passing on what you type or pick, and showing the answer, are
  only tested.
- To the proofs, a guess is a chair that has a mark now. They don't show that every doubt still has
  its mark after several changes.

**Thresholds**

- A typed share that's accepted is exactly the fraction or percentage that was typed. Every share
  that a vote could reach is accepted when it's written plainly, as in 2/3, 60% or 66.7%, with terms
  up to 1000. That spaces and spare zeros are accepted too is only tested.
- The number needed is the smallest that meets the exact fraction and the bylaw's minimum. A tie is
  at least half, and never more than half.
- Pressing "a number" starts it at the number that was needed just before. That the fraction and its
  minimum come back is only tested.
- Each count and denominator includes just the groups that the settings name, and the seats that are
  marked for each ring add up to them.

**The verdict**

- A finished vote carries exactly when it has a quorum and enough yes votes. Nothing carries with no
  yes vote, and under "more than half", or any larger share, the yeses outnumber the noes.
- The outcomes that are called possible are exactly those that some split of the remaining members
  leads to. So no split can change a result that's called settled.
- The headline, its tag and its badge match the outcomes that are still possible. It says "There is
  no quorum" exactly when there's none. It says that those yet to vote "can't change that" only when
  the result is settled.
- The yes votes that would make it certain, the no votes that would rule it out and the abstentions
  that would break the quorum are each the fewest that would do so alone. The sentences that give
  those numbers are only tested.
- The list of endings behind the map has every split once, with its outcome.
- A motion's paragraph ends with "The motion carried" or "The motion failed" when everyone has voted
  or abstained and that's the verdict, and with the want of a quorum when there's none. It never ends
  as carried without a quorum and enough yes votes. Its figures are only tested.

**Leaving and arriving**

- A departure moves one member out of the room, and changes nobody else's vote. It never creates a
  quorum.
- The departures have one row for each kind of member in the room, with the verdict that would
  follow. The rows' labels and figures are only tested.
- The sentence about a departure is the first of these that's true: one would void the vote, one
  could with abstentions, one could change a settled result, or the quorum has so many to spare.
- Without a quorum, the number to call in is the fewest that would make one. The page says that it
  "would fall short" exactly when no arrivals could make one.
- A settled answer has a warning exactly when late arrivals, recused or not, could change it. The
  page says that they "couldn't change the result" only if that's so. It finds the fewest who could,
  but the warning's words and the number in them are only tested.

**The counts**

- Counts that add up give a table with exactly those counts, and every table's counts are accepted.
- Setting one count leaves the other numbers in the form alone. That a pick shows in those numbers,
  and that none can be made while they don't add up, is only tested.
- The counts to check after a pick include every one that changed and rested on a guess, with its
  true numbers before and after. A table with no guess has none. That no other count is listed, that
  a pick changes only its own chair, and the message itself, are only tested.
- Clear votes keeps the names, attendance and recusals, and just the marks that came from those.
  Where a mark came from is only tested.
- After a count, every chair that isn't a guess is one that was there before, with the same name and
  state.
- A count changes a guessed chair before a recorded one in the same state. That's proved for the
  choice of one chair, and only tested for a whole count.
- Unless the board shrinks, a typed count leaves every name in its chair. Which names go when it
  does shrink is only tested.
- If a count takes a name off the table altogether, and its chair was a member's or was vacant only by
  a guess, every member who's left is marked as a guess about attendance. Two chairs that share a
  name, and that removing a nameless chair or a confirmed vacancy marks nobody else, are only tested.

**A show of hands**

- It makes a yes of everyone who is yet to vote, keeps their names, and leaves every other chair
  exactly as it was. It removes just the marks that the rules above say. That a count leaves the
  right kind of mark, and that the title, bylaws and minutes stay, is only tested.
- It gives the same counts as adding those yet to vote to Yes.

**Recording**

- A recorded motion's result is the bylaws' verdict once those yet to vote have abstained, or no
  quorum if it had none, and its paragraph ends with that result. It's carried only with a quorum
  and enough yes votes, under the bylaws in force when it was recorded.
- Recording a motion, reopening the last one, and ticking or unticking the box leave the other
  recorded motions as they were. That no other edit touches them is only tested.
- Reopening straight after recording gives back exactly the meeting that there was.
- The next motion has no title, vote or recusal, and has the usual majority. Its names, attendance
  and quorum rule are the same, and it keeps just the marks that Clear votes would.
- Ticking the box remembers the whole majority, and unticking brings it back and changes nothing
  else. That a set-aside fraction comes back too is only tested.
- A motion has no roll if a chair is marked as a guess about attendance, recusal or a vacancy.
- Each group of a roll, such as For, has just the chairs that belong in it, in seat order. It's empty
  when a mark, the want of a quorum or the lack of any name rules it out. Writing out those chairs'
  names, for the same vote as the paragraph, is only tested.

Nothing in `rules/` or `words/` can panic when it's called as it requires, and reseating the table
always ends. That nothing else hangs or panics is only tested.

## What's checked as it runs

A link or a saved meeting is refused unless its board has 1 to 60 seats and its thresholds are ones
that the form would accept. A saved meeting may also have at most 50 recorded motions, whose words
and results are taken as they were saved. The types' `where` clauses check that as it's read, and
the page says when it has refused one.

## What's only tested

All that's drawn: the rings, gauges, chairs, map, tables, ticker and the layout on a phone. So are
the working under each gauge, the table of other wordings, the sentences not named above, which
setting each control changes, the order in which a count takes chairs, showing and confirming a
guess, refusing a number, "Not entered yet", saving, undo and its keys, links and asking before a
meeting is replaced. So are the questions before recording, reopening and clearing, refusing to
record or to take a show of hands, stopping either at a refused edit, and the copied minutes.

`whole_page.tests` opens generated meetings, and compares what the page shows with a slow clerk that
shares no function with the rules. The clerk writes minutes too, which `words/minutes.tests` and
`long_meeting.tests` compare with the page's. `slow/plant_slips.py` plants known slips in a copy of
the project, and fails unless a test or a proof catches each one.

## Working on it

    stet run --watch                  # serves it locally
    stet prove --thorough
    stet test --thorough --scripts    # a few tests need Chromium
    slow/plant_slips.py               # takes some minutes, so the gate doesn't run it
    stet release                      # writes the site to site/dist

In `site/src/`, `rules/` has the arithmetic, `words/` turns it into sentences, `state.stet` holds
the meeting, and `views/` draws it.

It uses Stet's look, icons, data table, menus, dialogs, toasts, tooltips and shortcuts. It leaves out
tabs, since the counts, the bylaws and the answer need to be seen together. The map of endings isn't
a data table, since it's a triangular chart with no rows to sort. Nor are the minutes, which
are paragraphs in a fixed order.

# Does the Motion Carry?

A voting calculator for a board's secretary. It shows how absences, abstentions and conflicts of
interest change the quorum and the yes votes needed. It says whether the result is settled, what the
remaining votes could do, and whether one departure would void it.

It runs in the browser, with no server. It's written in Stet, whose pages are experimental, and has
been tried only in Chromium.

## Using it

1. Press **New**, or start from one of the **Examples**.
2. Enter the seats, vacancies, attendance, recusals and votes so far. Or pick a chair to record what
   one member did. In its menu, Y, N, A and R stand for yes, no, abstained and recused.
3. Set what your bylaws count toward a quorum and a majority.

The table's outer ring shows who is in the quorum's denominator, and its inner ring the majority's.
Below it are every way the vote could end, each kind of departure, the same vote under other
wordings, and a paragraph for the minutes. The meeting is saved in the browser, changes can be
undone, and a link carries a copy of it to someone else.

## Its rules

The brief gives three:

- Thresholds are exact fractions, and "more than half" is not "at least half".
- No motion carries without a quorum.
- A result is called settled only if no combination of the remaining members' votes or abstentions
  could change it.

Where the brief is silent, the page decides as follows. Check these against your bylaws.

- The remaining members are those in the room who may vote and haven't. Whether late arrivals could
  reopen a settled result is said separately.
- A member who leaves before the vote closes takes their vote with them.
- Failing and lacking a quorum are different results, so a vote that could end either way isn't
  settled.
- A motion needs at least one yes vote, even under "at least half" of no votes. Any other tie does
  carry under "at least half" of the votes cast.
- Those yet to vote count toward the quorum and are in both denominators. Once they abstain, the
  bylaws decide.
- Counts that don't add up get no verdict, and none is adjusted to fit the others.
- A percentage is taken as written, so 66.7% is more than 2/3.
- A board has 1 to 60 seats, each with one vote. There are no proxies or casting votes.

## What's proved

These hold for every board and every bylaw that the page accepts. The claims are in
`site/src/rules/`, and on `reading` in `site/src/words/verdict.stet`. They are about calls that
return: that none hangs or panics is only tested.

- The number needed is the smallest that meets the exact fraction and the bylaw's minimum. A tie is
  at least half, and never more than half.
- Each count and denominator includes just the groups that the settings name.
- A finished vote carries exactly when it has a quorum and enough yes votes. Nothing carries with no
  yes vote, and under "more than half" the yeses outnumber the noes.
- The outcomes that are called possible are exactly those that some split of the remaining members
  leads to. So no split can change a result that's called settled.
- The yes votes that would make it certain, the no votes that would rule it out and the abstentions
  that would break the quorum are each the fewest that would do so alone.
- The check for whether one departure would void the vote says yes exactly when there's a quorum
  that someone in the room could end by leaving.
- Counts that add up give a table with exactly those counts, and every table's counts are accepted.

## What's only tested

All that's drawn or put into words: the sentences, the rings and gauges, the map of endings, the two
tables and the minutes. So are late arrivals, reading a typed fraction, which chairs a typed count
changes, saving, undo, links and the layout on a phone.

## Working on it

    stet run --watch                  # serves it locally
    stet prove --thorough
    stet test --thorough --scripts    # a few tests need Chromium
    stet release                      # writes the site to site/dist

In `site/src/`, `rules/` has the arithmetic, `words/` turns it into sentences, `state.stet` holds
the meeting, and `views/` draws it.

It uses Stet's look, icons, data table, menus, dialogs, toasts, tooltips and shortcuts. It leaves out
tabs, since the counts, the bylaws and the answer need to be seen together. The map of endings isn't
a data table, since it's a triangular chart with no rows to sort.

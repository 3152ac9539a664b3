#!/usr/bin/env python3
"""Plants one slip at a time in a copy of the project, and expects a named check to catch it.

Run it from the project's top. With arguments, it plants only the slips whose rule or title
contains one.
"""
import functools
import shutil
import subprocess
import sys
import tempfile
from pathlib import Path

PROVE = "prove"

# Each rule has the slips that would break it. A slip is a title, a file in site/src, its right
# text, the wrong text, and PROVE or the tests that catch it.
SLIPS = {
    "A share is the one that she typed": [
        ("a percentage loses its decimal", "words/fraction.stet",
         "if tenths % 10 == 0 {", "if tenths % 10 < 5 {", PROVE),
        ("a refused share becomes a simple majority", "views/requirement_form.stet",
         "problem)\n      @proportion.share", "problem)\n      threshold.more_than_half",
         "views/bylaws_form.tests"),
    ],
    "A set-aside fraction belongs to its meeting": [
        ("a minimum follows her into another meeting", "state.stet",
         "it = Session { meeting: other }", "it.meeting = other", "views/requirement_form.tests"),
    ],
    "The answer says what the remaining votes could do": [
        ("two headlines are swapped", "words/verdict.stet",
         "can_fail => :fragile\n    none if not prospects.can_carry => :lost",
         "can_fail => :lost\n    none if not prospects.can_carry => :fragile", PROVE),
        ("too many abstentions are said to break the quorum", "words/verdict.stet",
         "{abstain.with_noun(", "{max(abstain, tally.waiting).with_noun(", "whole_page.tests"),
        ("the map leaves out the endings with no abstention", "rules/forecast.stet",
         "    for no in 0..=tally.waiting - yes {\n", "    for no in 0..tally.waiting - yes {\n",
         PROVE),
        ("the ticker's headline is stuck", "views/answer.stet",
         '"{@reading.headline} "', '"It could go either way. "', "whole_page.tests"),
    ],
    "A departure changes one member, and its risk is told": [
        ("a no becomes a yes when an abstainer leaves", "rules/door.stet",
         ":abstain => Tally { ..tally,",
         ":abstain => Tally { ..tally, yes: tally.yes + tally.no, no: 0,", PROVE),
        ("a recused member's departure isn't listed", "rules/door.stet",
         "if not can_leave(tally, who) {", "if who == :recused or not can_leave(tally, who) {",
         PROVE),
        ("a departure's risk to the result is overlooked", "words/verdict.stet",
         "afterward.any(it => it.settled() != called)",
         "afterward.all(it => it.settled() != called)", PROVE),
    ],
    "Whoever could come in is counted": [
        ("the last late arrival isn't tried", "rules/door.stet",
         "for total in 1..=", "for total in 1..", "rules/door.tests"),
        ("the recused never come in late", "rules/door.stet",
         "min(total, tally.recused_away)", "0", PROVE),
        ("only a win warns of latecomers", "words/scenarios.stet",
         ".settled() == :void { return none }", ".settled() != :carries { return none }", PROVE),
        ("the call for a quorum counts everyone present", "words/verdict.stet",
         "members(quorum.needed - quorum.count)", "members(quorum.needed - tally.present())",
         "views/bylaws_form.tests"),
        ("the recused aren't called in for a quorum", "rules/door.stet",
         "with_arrivals(tally, tally.absent, tally.recused_away)",
         "with_arrivals(tally, tally.absent, 0)", PROVE),
    ],
    "The drawings match the vote": [
        ("every chair has one color", "views/chair.stet",
         "plain chair status-{seat.status.name}", "plain chair status-yes",
         "views/boardroom.tests"),
        ("each chair is at its neighbor's segment", "views/chair.stet",
         "direction(index, seats)", "direction(index + 1, seats)", "views/boardroom.tests"),
        ("a no has the icon of a yes", "views/chair.stet",
         "=> icons.x", "=> icons.check", "views/chair.tests"),
        ("the map's no axis is numbered downward", "views/endings_map.stet",
         "{waiting + 1 - number}", "{number + 1}", "views/endings_map.tests"),
        ("the ticker has one color", "views/answer.stet",
         "ticker tone-{@reading.tone}", "ticker tone-carries", "whole_page.tests"),
        ("every badge has one color", "views/what_if.stet",
         "tone-{row.reading.tone}", "tone-carries", "views/what_if.tests"),
    ],
    "No answer passes for one that's in force": [
        ("a stale drawing isn't dimmed", "app.stet",
         "class.stale={@is_stale}", "class.stale={false}", "app.tests"),
        ("a draft outlives its field", "state/history.stet",
         "    typing.drop_draft()\n", "", "state/typing.tests"),
    ],
    "A pick shows in the counts": [
        ("the keys N and A are swapped", "views/chair.stet",
         '"N"\n  :abstain => "A"', '"A"\n  :abstain => "N"', "views/boardroom.tests"),
        ("a stale drawing can be clicked", "app.stet",
         "inert={@is_stale}", "inert={false}", "app.tests"),
        ("Names offers a pick while the counts don't add up", "views/names.stet",
         "disabled={state.mismatch is not none}", "disabled={false}", "views/names.tests"),
        ("a nameless guess brings no warning", "rules/shifts.stet",
         ":yes => seat.is_guess() and", ':yes => seat.is_guess() and seat.name != "" and', PROVE),
    ],
    "A count marks what it guesses, and keeps the rest": [
        ("a count changes a chair and leaves no mark", "rules/board/fitting.stet",
         "@next_to_change(from)].guess_at(to)", "@next_to_change(from)].status = to", PROVE),
        ("a count passes over the guesses", "rules/board/fitting.stet",
         "@seats[@next_to_change(from)]", "@seats[@next_in_order(from)]", "rules/board.tests"),
        ("a typed count wipes the name of the chair that it changes", "rules/board/fitting.stet",
         "  @status = status\n", '  @status = status\n  @name = ""\n', PROVE),
        ("a vote hides a guess about attendance", "rules/board/fitting.stet",
         " and not @is_attendance_guessed()", "", "guesses.tests"),
        ("Clear votes skips the chairs", "state.stet",
         "  change(it => it.meeting.board.clear_votes())\n", "", "views/counts_form.tests"),
    ],
    "A smaller board marks a member's loss": [
        ("a guess decides whose name goes", "rules/board/fitting.stet",
         "trial.next_in_order(from)", "trial.next_to_change(from)", "rules/board.tests"),
        ("a named member goes and leaves no mark", "rules/board/fitting.stet",
         "has_lost_a_member = true", "has_lost_a_member = false", PROVE),
        ("a vacant chair's name counts as a member", "rules/board/fitting.stet",
         "if gone.may_be_named_member()", "if not gone.name.is_blank()", "rules/board.tests"),
        ("a guessed vacancy passes for a confirmed one", "rules/board/fitting.stet",
         "(@status != :vacant or @is_guess()) and", "@status != :vacant and", PROVE),
    ],
    "A show of hands settles only the votes to come": [
        ("an abstainer becomes a yes", "rules/board/voting.stet",
         "if seat.status != :waiting { continue }",
         "if seat.status is not :waiting | :abstain { continue }", PROVE),
        ("a guess about attendance is confirmed", "rules/board/voting.stet",
         "if seat.guess == :vote or (", "if seat.guess != :withdrawal or (", PROVE),
        ("a no that a count took back passes for any guess", "rules/board/fitting.stet",
         "if is_withdrawn { :withdrawal }", "if is_withdrawn { :vote }", "show_of_hands.tests"),
    ],
    "A press enters an edit first, and stops if it's refused": [
        ("a count that's still in its field misses the question", "views/press.stet",
         "if typing.draft is none { return none }", "if true { return none }", "motions.tests"),
        ("a count that's still in its field comes too late", "views/press.stet",
         "  button.focus()\n", "  if job != :rest { button.focus() }\n", "show_of_hands.tests"),
        ("a click comes after its field has refused the edit", "views/press.stet",
         "on.mousedown={if ", "on.mousedown={if job != :record and ", "refusals.tests"),
        ("an earlier refusal stops a later press", "views/press.stet",
         "@entering = :under_way\n  button.focus()\n  await next_draw()\n  if @entering.take() is",
         "@entering = @entering else :under_way\n  button.focus()\n  await next_draw()\n"
         "  if @entering is",
         "refusals.tests"),
    ],
    "A motion is recorded under its own bylaws": [
        ("the minutes carry a motion without a quorum", "words/paragraph.stet",
         "if not quorum.is_met() {", "if not quorum.is_met() and tally.no > 0 {", PROVE),
        ("the usual majority decides a one-off motion", "words/minutes.stet",
         "  meeting.minutes.push(", "  meeting.set_one_off(false)\n  meeting.minutes.push(", PROVE),
        ("members abstain in a room with no quorum", "rules/meeting.stet",
         "if @bylaws.has_quorum(board.tally()) { board.abstain_the_rest() }",
         "board.abstain_the_rest()", PROVE),
        ("a recusal counts in the next motion", "rules/meeting.stet",
         "  @board.lift_recusals()\n", "", PROVE),
    ],
    "A roll agrees with its paragraph, and rests on no guess": [
        ("the roll is taken before the rest abstain", "words/minutes.stet",
         "write_roll(closed.board,", "write_roll(meeting.board,", "words/minutes.tests"),
        ("a nameless guess doesn't hold back the voters", "rules/roll.stet",
         "seat => seat.is_guess()", 'seat => seat.is_guess() and seat.name != ""', PROVE),
    ],
    "A link holds only the current vote": [
        ("a link carries the minutes", "sharing.stet",
         "json.encode(state.meeting.vote())", "json.encode(state.meeting)", "one_off.tests"),
    ],
    "The keys do what Undo and Redo do": [
        ("redo has the wrong keys", "undo_keys.stet",
         "mod+shift+z", "mod+shift+y", "state/history.tests"),
        ("Names doesn't hear the keys for Undo", "views/names.stet",
         "on.keydown={undo_keys.hear(event)}", "on.keyup={undo_keys.hear(event)}",
         "undo_keys.tests"),
    ],
}


def run(check, folder):
    arguments = ["prove", "--time-limit", "120"] if check == PROVE else ["test", f"site/src/{check}"]
    return subprocess.run(["stet", *arguments], cwd=folder, capture_output=True).returncode


@functools.cache
def passes_unchanged(check, folder):
    return run(check, folder) == 0


def plant(folder, file, right, slip, check):
    path = folder / "site/src" / file
    source = path.read_text()
    if source.count(right) != 1:
        return "NOT PLANTED, since the code has changed"
    if not passes_unchanged(check, folder):
        return "NOT PLANTED, since the check fails without it"

    path.write_text(source.replace(right, slip))
    try:
        if subprocess.run(["stet", "check"], cwd=folder, capture_output=True).returncode != 0:
            return "NOT PLANTED, since it doesn't compile"
        return "MISSED" if run(check, folder) == 0 else "caught"
    finally:
        path.write_text(source)


def main():
    words = sys.argv[1:] or [""]
    results = []
    with tempfile.TemporaryDirectory() as scratch:
        folder = Path(scratch) / "project"
        shutil.copytree(".", folder, ignore=shutil.ignore_patterns(".git", "tmp", "dist"))
        for rule, slips in SLIPS.items():
            for title, *details in slips:
                if any(word in rule or word in title for word in words):
                    results.append(plant(folder, *details))
                    print(f"{rule}: {title}: {results[-1]}", flush=True)

    return 0 if set(results) == {"caught"} else 1


sys.exit(main())

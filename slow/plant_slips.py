#!/usr/bin/env python3
"""Plants one slip at a time in a copy of the project, and expects a named check to catch it.

Run it from the project's top. With arguments, it plants only the slips whose titles contain one.
"""
import functools
import shutil
import subprocess
import sys
import tempfile
from pathlib import Path

PROVE = "prove"

# A title, a file in site/src, its right text, the slip, and PROVE or the tests that catch it.
SLIPS = [
    # These six got past the first tests.
    ("the last late arrival isn't tried", "rules/door.stet",
     "for total in 1..=", "for total in 1..", "rules/door.tests"),
    ("the call for a quorum counts everyone present", "words/verdict.stet",
     "members(quorum.needed - quorum.count)", "members(quorum.needed - tally.present())",
     "views/bylaws_form.tests"),
    ("every chair has one color", "views/chair.stet",
     "plain chair status-{seat.status.name}", "plain chair status-yes", "views/boardroom.tests"),
    ("each chair is at its neighbor's segment", "views/chair.stet",
     "direction(index, seats)", "direction(index + 1, seats)", "views/boardroom.tests"),
    ("a no has the icon of a yes", "views/chair.stet",
     "=> icons.x", "=> icons.check", "views/chair.tests"),
    ("the map's no axis is numbered downward", "views/endings_map.stet",
     "{waiting + 1 - number}", "{number + 1}", "views/endings_map.tests"),

    # These would have left the first claims true.
    ("two headlines are swapped", "words/verdict.stet",
     "can_fail => :fragile\n    none if not prospects.can_carry => :lost",
     "can_fail => :lost\n    none if not prospects.can_carry => :fragile", PROVE),
    ("a no becomes a yes when an abstainer leaves", "rules/door.stet",
     ":abstain => Tally { ..tally,",
     ":abstain => Tally { ..tally, yes: tally.yes + tally.no, no: 0,", PROVE),
    ("a recused member's departure isn't listed", "rules/door.stet",
     "if not can_leave(tally, who) {", "if who == :recused or not can_leave(tally, who) {", PROVE),
    ("the minutes carry a motion without a quorum", "words/paragraph.stet",
     "if not quorum.is_met() {", "if not quorum.is_met() and tally.no > 0 {", PROVE),
    ("a departure's risk to the result is overlooked", "words/verdict.stet",
     "afterward.any(it => it.settled() != called)",
     "afterward.all(it => it.settled() != called)", PROVE),
    ("the recused never come in late", "rules/door.stet",
     "min(total, tally.recused_away)", "0", PROVE),
    ("the recused aren't called in for a quorum", "rules/door.stet",
     "with_arrivals(tally, tally.absent, tally.recused_away)",
     "with_arrivals(tally, tally.absent, 0)", PROVE),
    ("the map leaves out the endings with no abstention", "rules/forecast.stet",
     "    for no in 0..=tally.waiting - yes {\n", "    for no in 0..tally.waiting - yes {\n", PROVE),
    ("a percentage loses its decimal", "words/fraction.stet",
     "if tenths % 10 == 0 {", "if tenths % 10 < 5 {", PROVE),

    # These got past every test in a second round.
    ("the ticker's headline is stuck", "views/answer.stet",
     '"{@reading.headline} "', '"It could go either way. "', "whole_page.tests"),
    ("the ticker has one color", "views/answer.stet",
     "ticker tone-{@reading.tone}", "ticker tone-carries", "whole_page.tests"),
    ("every badge has one color", "views/what_if.stet",
     "tone-{row.reading.tone}", "tone-carries", "views/what_if.tests"),
    ("the keys N and A are swapped", "views/chair.stet",
     '"N"\n  :abstain => "A"', '"A"\n  :abstain => "N"', "views/boardroom.tests"),
    ("a stale drawing isn't dimmed", "app.stet",
     "class.stale={@is_stale}", "class.stale={false}", "app.tests"),
    ("a stale drawing can be clicked", "app.stet",
     "inert={@is_stale}", "inert={false}", "app.tests"),
    ("Clear votes skips the chairs", "state.stet",
     "  change(it => it.meeting.board.clear_votes())\n", "", "views/counts_form.tests"),
    ("redo has the wrong keys", "undo_keys.stet", "mod+shift+z", "mod+shift+y", "state/history.tests"),

    # The claims and tests permitted these until a review.
    ("too many abstentions are said to break the quorum", "words/verdict.stet",
     "{abstain.with_noun(", "{max(abstain, tally.waiting).with_noun(", "whole_page.tests"),
    ("a refused share becomes a simple majority", "views/requirement_form.stet",
     "problem)\n      @proportion.share", "problem)\n      threshold.more_than_half",
     "views/bylaws_form.tests"),
    ("a typed count wipes the name of the chair that it changes", "rules/board/fitting.stet",
     "  @status = status\n", '  @status = status\n  @name = ""\n', PROVE),

    # Each of these would bring back a guessed vote, a hidden latecomer or a stale answer.
    ("a count changes a chair and leaves no mark", "rules/board/fitting.stet",
     "@next_to_change(from)].guess_at(to)", "@next_to_change(from)].status = to", PROVE),
    ("a count passes over the guesses", "rules/board/fitting.stet",
     "@seats[@next_to_change(from)]", "@seats[@next_in_order(from)]", "rules/board.tests"),
    ("a guess decides whose name goes", "rules/board/fitting.stet",
     "trial.next_in_order(from)", "trial.next_to_change(from)", "rules/board.tests"),
    ("a vote hides a guess about attendance", "rules/board/fitting.stet",
     " and not @is_attendance_guessed()", "", "guesses.tests"),
    ("only a win warns of latecomers", "words/scenarios.stet",
     ".settled() == :void { return none }", ".settled() != :carries { return none }", PROVE),
    ("a draft outlives its field", "state/history.stet",
     "    typing.drop_draft()\n", "", "state/typing.tests"),
    ("a minimum follows her into another meeting", "state.stet",
     "it = Session { meeting: other }", "it.meeting = other", "views/requirement_form.tests"),

    # Each of these would put something false in the minutes, or lose what's in them.
    ("recording: a recusal counts in the next motion", "rules/meeting.stet",
     "  @board.lift_recusals()\n", "", PROVE),
    ("recording: the usual majority decides a one-off motion", "words/minutes.stet",
     "  meeting.minutes.push(", "  meeting.set_one_off(false)\n  meeting.minutes.push(", PROVE),
    ("recording: members abstain in a room with no quorum", "rules/meeting.stet",
     "if @bylaws.has_quorum(board.tally()) { board.abstain_the_rest() }",
     "board.abstain_the_rest()", PROVE),
    ("recording: a nameless guess doesn't hold back the voters", "rules/roll.stet",
     "seat => seat.is_guess()", 'seat => seat.is_guess() and seat.name != ""', PROVE),
    ("recording: the roll is taken before the rest abstain", "words/minutes.stet",
     "write_roll(closed.board,", "write_roll(meeting.board,", "words/minutes.tests"),
    ("recording: a count that's still in its field misses the question", "views/press.stet",
     "if typing.draft is none { return none }", "if true { return none }", "motions.tests"),
    ("recording: a link carries the minutes", "sharing.stet",
     "json.encode(state.meeting.vote())", "json.encode(state.meeting)", "one_off.tests"),

    # Each of these would let a show of hands, or a smaller board, put a wrong name in the minutes.
    ("hands: an abstainer becomes a yes", "rules/board/voting.stet",
     "if seat.status != :waiting { continue }",
     "if seat.status is not :waiting | :abstain { continue }", PROVE),
    ("hands: a guess about attendance is confirmed", "rules/board/voting.stet",
     "if seat.guess == :vote or (", "if seat.guess != :withdrawal or (", PROVE),
    ("hands: a no that a count took back passes for any guess", "rules/board/fitting.stet",
     "if is_withdrawn { :withdrawal }", "if is_withdrawn { :vote }", "show_of_hands.tests"),
    ("hands: a count that's still in its field comes too late", "views/press.stet",
     "  button.focus()\n", "  if job != :rest { button.focus() }\n", "show_of_hands.tests"),
    ("shrinking: a named member goes and leaves no mark", "rules/board/fitting.stet",
     "has_lost_a_member = true", "has_lost_a_member = false", PROVE),
    ("shrinking: a vacant chair's name counts as a member", "rules/board/fitting.stet",
     "if gone.may_be_named_member()", "if not gone.name.is_blank()", "rules/board.tests"),
    ("shrinking: a guessed vacancy passes for a confirmed one", "rules/board/fitting.stet",
     "(@status != :vacant or @is_guess()) and", "@status != :vacant and", PROVE),

    # Each of these would let a pick, a press or a key do something that she didn't mean.
    ("entering: Names offers a pick while the counts don't add up", "views/names.stet",
     "disabled={state.mismatch is not none}", "disabled={false}", "views/names.tests"),
    ("entering: a click comes after its field has refused the edit", "views/press.stet",
     "on.mousedown={if ", "on.mousedown={if job != :record and ", "refusals.tests"),
    ("entering: an earlier refusal stops a later press", "views/press.stet",
     "@entering = :under_way\n  button.focus()\n  await next_draw()\n  if @entering.take() is",
     "@entering = @entering else :under_way\n  button.focus()\n  await next_draw()\n  if @entering is",
     "refusals.tests"),
    ("entering: a nameless guess brings no warning", "rules/shifts.stet",
     ":yes => seat.is_guess() and", ':yes => seat.is_guess() and seat.name != "" and', PROVE),
    ("entering: Names doesn't hear the keys for Undo", "views/names.stet",
     "on.keydown={undo_keys.hear(event)}", "on.keyup={undo_keys.hear(event)}", "undo_keys.tests"),
]


def run(check, folder):
    arguments = ["prove", "--time-limit", "120"] if check == PROVE else ["test", f"site/src/{check}"]
    return subprocess.run(["stet", *arguments], cwd=folder, capture_output=True).returncode


@functools.cache
def passes_unchanged(check, folder):
    return run(check, folder) == 0


def plant(folder, file, right, slip, check):
    path = folder / "site/src" / file
    source = path.read_text()
    if source.count(right) != 1:
        return "NOT PLANTED, since the code has changed"
    if not passes_unchanged(check, folder):
        return "NOT PLANTED, since the check fails without it"

    path.write_text(source.replace(right, slip))
    try:
        if subprocess.run(["stet", "check"], cwd=folder, capture_output=True).returncode != 0:
            return "NOT PLANTED, since it doesn't compile"
        return "MISSED" if run(check, folder) == 0 else "caught"
    finally:
        path.write_text(source)


def main():
    words = sys.argv[1:] or [""]
    results = []
    with tempfile.TemporaryDirectory() as scratch:
        folder = Path(scratch) / "project"
        shutil.copytree(".", folder, ignore=shutil.ignore_patterns(".git", "tmp", "dist"))
        for title, *details in SLIPS:
            if any(word in title for word in words):
                results.append(plant(folder, *details))
                print(f"{title}: {results[-1]}", flush=True)

    return 0 if set(results) == {"caught"} else 1


sys.exit(main())

#!/usr/bin/env python3
"""Commits the largest plan that's allowed, reads it back after a kill, and goes on to the daily limit."""
import tempfile
import time

from built_server import call, server
from plans import (
    LONGEST_WORDING, chain, commit, current_plan, expect_refusal, give_days, item_ids, needs_of_each,
    start_team_with_12_specialties,
)


def fill(team_id):
    give_days(team_id, 2.5)
    needs = needs_of_each(team_id, 2.5)

    # Only the last item fits.
    for item_needs in [needs] * 199 + [needs[:1]]:
        call("items/propose", team_id=team_id, wording=LONGEST_WORDING, needs=item_needs)
    expect_refusal("The list is full", "items/propose", team_id=team_id, wording=LONGEST_WORDING, needs=[])

    # The others come after the ten above them, and all but the first ten are on hold.
    others = item_ids(team_id)[:199]
    chain(team_id, others)
    for item_id in others[10:]:
        call("holds/hold", team_id=team_id, id=item_id, reason=LONGEST_WORDING["title"])


def time_commit(team_id):
    started = time.monotonic()
    commit(team_id)
    print(f"Reading and committing the plan took {time.monotonic() - started:.2f} s.")


def check_it_was_saved(team_id):
    [sprint] = call("history/list", team_id=team_id)
    assert (sprint["taken_count"], sprint["planned"], len(sprint["ran_out"])) == (1, 2.5, 11)
    assert len(call("history/one", team_id=team_id, number=1)["outcome"]["lines"]) == 200
    assert len(item_ids(team_id)) == 199


def refill(team_id):
    """Replaces the days and the item that were committed."""
    give_days(team_id, 2.5)
    call("items/propose", team_id=team_id, wording=LONGEST_WORDING, needs=needs_of_each(team_id, 2.5)[:1])


def check_only_19_more_are_committed(team_id):
    for _ in range(19):
        refill(team_id)
        commit(team_id)
    refill(team_id)
    expect_refusal("committed 20 plans", "commitments/commit", team_id=team_id, seen=current_plan(team_id))


with tempfile.TemporaryDirectory() as folder:
    with server(folder):
        team = start_team_with_12_specialties("Largest")
        fill(team)
        time_commit(team)
    with server(folder):
        check_it_was_saved(team)
        check_only_19_more_are_committed(team)

#!/usr/bin/env python3
"""Times the refusals to propose again an item whose prerequisite has come back 198 times."""
import tempfile

from built_server import call, server
from plans import (
    LONGEST_WORDING, chain, commit, current_plan, expect_refusal, give_days, item_ids, needs_of_each, within_a_second,
)


def commit_three(team_id):
    """Each comes after the one above it. Returns their ids."""
    give_days(team_id, 2.5)
    needs = needs_of_each(team_id, 0.1)[:1]
    for title in ["First", "Middle", "Last"]:
        call("items/propose", team_id=team_id, wording=LONGEST_WORDING | {"title": title}, needs=needs)
    ids = item_ids(team_id)
    chain(team_id, ids, reach=1)
    commit(team_id)
    return ids


def bring_back_198_chained_copies(team_id, item_id):
    for number in range(198):
        call("unfinished/propose_again", team_id=team_id, number=1, id=item_id)
        back = current_plan(team_id)["items"][-1]
        change = {"was": back["wording"], "now": LONGEST_WORDING | {"title": f"Copy {number + 1}"}}
        call("items/reword", team_id=team_id, id=back["id"], change=change)
    chain(team_id, item_ids(team_id))


def time_refusals(team_id, item_id):
    middle = {"team_id": team_id, "number": 1, "id": item_id}
    with within_a_second("Refusing it 198 prerequisites"):
        expect_refusal("more than 10 others", "unfinished/propose_again", **middle)

    [*_, copy_197, copy_198, last] = item_ids(team_id)
    call("prerequisites/remove", team_id=team_id, id=copy_198, earlier_id=copy_197)
    call("prerequisites/add", team_id=team_id, id=copy_198, earlier_id=last)
    with within_a_second("Refusing a loop through the last copy"):
        expect_refusal("“Copy 198” already comes after “Last”", "unfinished/propose_again", **middle)


with tempfile.TemporaryDirectory() as folder, server(folder):
    team = call("teams/start", name="Copies")
    first_id, middle_id, last_id = commit_three(team)
    bring_back_198_chained_copies(team, first_id)
    call("unfinished/propose_again", team_id=team, number=1, id=last_id)
    time_refusals(team, middle_id)

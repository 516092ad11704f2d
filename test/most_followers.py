#!/usr/bin/env python3
"""Times proposing again an item that 199 others came after, and reads their links back after a kill."""
import tempfile

from built_server import call, server
from plans import (
    LONGEST_WORDING, WIDEST, chain, commit, current_plan, expect_refusal, give_days, item_ids, needs_of_each,
    start_team_with_12_specialties, within_a_second,
)


def commit_the_first(team_id):
    """Each of the others comes after it, as well as the nine above them. Returns its id."""
    give_days(team_id, 2.5)
    needs = needs_of_each(team_id, 2.5)
    call("items/propose", team_id=team_id, wording=LONGEST_WORDING | {"title": "y" + WIDEST * 119}, needs=needs[:1])
    for _ in range(199):
        call("items/propose", team_id=team_id, wording=LONGEST_WORDING, needs=needs)
    [first_id, *others] = item_ids(team_id)
    for item_id in others:
        call("prerequisites/add", team_id=team_id, id=item_id, earlier_id=first_id)
    chain(team_id, others, reach=9)
    commit(team_id)
    return first_id


def time_proposing_again(team_id, item_id):
    with within_a_second("Proposing it again"):
        call("unfinished/propose_again", team_id=team_id, number=1, id=item_id)
    with within_a_second("Refusing it a second time"):
        expect_refusal("is already in the list", "unfinished/propose_again", team_id=team_id, number=1, id=item_id)


def check_all_come_after_it(team_id, items_before):
    [*others, back] = current_plan(team_id)["items"]
    assert len(others) == 199
    assert others == [item | {"prerequisites": item["prerequisites"] + [back["id"]]} for item in items_before]


with tempfile.TemporaryDirectory() as folder:
    with server(folder):
        team = start_team_with_12_specialties("Unfinished")
        taken_id = commit_the_first(team)
        left = current_plan(team)["items"]
        time_proposing_again(team, taken_id)
    with server(folder):
        check_all_come_after_it(team, left)

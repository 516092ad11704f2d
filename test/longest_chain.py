#!/usr/bin/env python3
"""Times a list of 200 items that each come after the ten above, and reads its commit back after a kill."""
import tempfile

from built_server import call, server
from plans import chain, current_plan, expect_refusal, give_days, item_ids, needs_of_each, within_a_second


def fill(team_id):
    """There are 8 days to give, and each item needs a tenth of one, so 80 fit. Returns all the ids."""
    give_days(team_id, 8)
    needs = needs_of_each(team_id, 0.1)[:1]
    for number in range(200):
        call("items/propose", team_id=team_id, wording={"title": f"Item {number + 1}", "notes": ""}, needs=needs)
    ids = item_ids(team_id)
    chain(team_id, ids)
    return ids


def time_refusals_and_commit(team_id, ids):
    plan = current_plan(team_id)
    with within_a_second("Refusing an eleventh"):
        expect_refusal("10 others at most", "prerequisites/add", team_id=team_id, id=ids[199], earlier_id=ids[188])
    with within_a_second("Refusing the longest loop"):
        loop = "“Item 200” already comes after “Item 1”, so that would make a loop."
        expect_refusal(loop, "prerequisites/add", team_id=team_id, id=ids[0], earlier_id=ids[199])
    with within_a_second("Committing the chain"):
        call("commitments/commit", team_id=team_id, seen=plan)


def check_80_were_taken(team_id, ids):
    plan = current_plan(team_id)
    verdicts = [line["verdict"] for line in call("history/one", team_id=team_id, number=1)["outcome"]["lines"]]
    short = {plan["specialties"][0]["id"]: 0.1}
    assert verdicts == ["taken"] * 80 + [{"skipped": short}] + [{"waiting": short}] * 119
    assert [item["id"] for item in plan["items"]] == ids[80:]
    for at, item in enumerate(plan["items"], 80):
        assert item["prerequisites"] == ids[max(80, at - 10) : at]


with tempfile.TemporaryDirectory() as folder:
    with server(folder):
        team = call("teams/start", name="Chained")
        chained_ids = fill(team)
        time_refusals_and_commit(team, chained_ids)
    with server(folder):
        check_80_were_taken(team, chained_ids)

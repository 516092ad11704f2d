#!/usr/bin/env python3
"""Commits the longest list that's allowed on the built server, and reads it back after a kill.

It then commits as many more as one account may in a day, and times a list in which each item comes
after the ten above it. Last, it times proposing again an item that all the others came after, and one
that all the others would come before.
"""
import contextlib
import tempfile
import time
import urllib.error

from built_server import call, server

WIDEST = "\x01"  # This takes six bytes in JSON, and a commit sends the whole plan.
WORDING = {"title": "x" + WIDEST * 119, "notes": WIDEST * 1000}


def expect_refusal(message, export, **arguments):
    try:
        call(export, **arguments)
    except urllib.error.HTTPError as refusal:
        assert message in refusal.read()
    else:
        raise AssertionError(f"{export} was accepted")


def give_days(team_id, days=2.5):
    """Gives days of the first specialty, and returns an estimate of that much of each."""
    plan = call("planning/current", team_id=team_id)
    needs = [{"specialty_id": one["id"], "days": days} for one in plan["specialties"]]
    change = {"was": call("availability/mine", team_id=team_id), "now": needs[0]}
    call("availability/enter", team_id=team_id, seen=plan["sprint"]["dates"], change=change)
    return needs


def refill(team_id):
    """Replaces the item that was committed, and returns the plan."""
    call("items/propose", team_id=team_id, wording=WORDING, needs=give_days(team_id)[:1])
    return call("planning/current", team_id=team_id)


def fill(team_id):
    for number in range(8):
        call("specialties/add", team_id=team_id, name=f"Craft {number}")
    needs = give_days(team_id)

    # Only the last item fits.
    for item_needs in [needs] * 199 + [needs[:1]]:
        call("items/propose", team_id=team_id, wording=WORDING, needs=item_needs)
    expect_refusal(b"The list is full", "items/propose", team_id=team_id, wording=WORDING, needs=[])

    # The others come after the ten above them, and all but the first ten are on hold.
    for item_id in chain(team_id, 199)[10:199]:
        call("holds/hold", team_id=team_id, id=item_id, reason=WORDING["title"])


def chain(team_id, count):
    """Makes each of the first items come after the ten just above it, and returns all the ids."""
    ids = [item["id"] for item in call("planning/current", team_id=team_id)["items"]]
    for at in range(count):
        for earlier_id in ids[max(0, at - 10) : at]:
            call("prerequisites/add", team_id=team_id, id=ids[at], earlier_id=earlier_id)
    return ids


@contextlib.contextmanager
def within_a_second(what):
    started = time.monotonic()
    yield
    seconds = time.monotonic() - started
    print(f"{what} took {seconds:.3f} s.")
    assert seconds < 1


def commit_a_chain(team_id):
    """Commits 200 chained items that each need a tenth of a day, with 8 days to give."""
    [need, *_] = give_days(team_id, 8)
    for number in range(200):
        wording = {"title": f"Item {number + 1}", "notes": ""}
        call("items/propose", team_id=team_id, wording=wording, needs=[need | {"days": 0.1}])
    ids = chain(team_id, 200)
    plan = call("planning/current", team_id=team_id)
    with within_a_second("Refusing an eleventh"):
        expect_refusal(b"10 others at most", "prerequisites/add", team_id=team_id, id=ids[199], earlier_id=ids[188])
    with within_a_second("Refusing the longest loop"):
        loop = "“Item 200” already comes after “Item 1”, so that would make a loop.".encode()
        expect_refusal(loop, "prerequisites/add", team_id=team_id, id=ids[0], earlier_id=ids[199])
    with within_a_second("Committing the chain"):
        call("commitments/commit", team_id=team_id, seen=plan)
    return ids, need["specialty_id"]


def propose_the_first_again(team_id):
    """Commits an item that 199 others come after, as well as the nine above them, and brings it back."""
    for number in range(8):
        call("specialties/add", team_id=team_id, name=f"Craft {number}")
    needs = give_days(team_id)
    call("items/propose", team_id=team_id, wording=WORDING | {"title": "y" + WIDEST * 119}, needs=needs[:1])
    for _ in range(199):
        call("items/propose", team_id=team_id, wording=WORDING, needs=needs)
    [first_id, *ids] = [item["id"] for item in call("planning/current", team_id=team_id)["items"]]
    for at, item_id in enumerate(ids):
        for earlier_id in [first_id] + ids[max(0, at - 9) : at]:
            call("prerequisites/add", team_id=team_id, id=item_id, earlier_id=earlier_id)
    call("commitments/commit", team_id=team_id, seen=call("planning/current", team_id=team_id))
    before = call("planning/current", team_id=team_id)["items"]
    with within_a_second("Proposing it again"):
        call("unfinished/propose_again", team_id=team_id, number=1, id=first_id)
    with within_a_second("Refusing it a second time"):
        expect_refusal(b"is already in the list", "unfinished/propose_again", team_id=team_id, number=1, id=first_id)
    return before


def propose_after_many_copies(team_id):
    """Brings back the middle one of three, after the last and 198 chained copies of the first."""
    [need, *_] = give_days(team_id)
    for title in ["First", "Middle", "Last"]:
        call("items/propose", team_id=team_id, wording=WORDING | {"title": title}, needs=[need | {"days": 0.1}])
    first_id, middle_id, last_id = chain(team_id, 3)
    call("prerequisites/remove", team_id=team_id, id=last_id, earlier_id=first_id)
    call("commitments/commit", team_id=team_id, seen=call("planning/current", team_id=team_id))
    for number in range(198):
        call("unfinished/propose_again", team_id=team_id, number=1, id=first_id)
        back = call("planning/current", team_id=team_id)["items"][-1]
        change = {"was": back["wording"], "now": WORDING | {"title": f"Copy {number + 1}"}}
        call("items/reword", team_id=team_id, id=back["id"], change=change)
    call("unfinished/propose_again", team_id=team_id, number=1, id=last_id)
    ids = chain(team_id, 198)
    middle = {"team_id": team_id, "number": 1, "id": middle_id}
    with within_a_second("Refusing it 198 prerequisites"):
        expect_refusal(b"more than 10 others", "unfinished/propose_again", **middle)
    call("prerequisites/remove", team_id=team_id, id=ids[197], earlier_id=ids[196])
    call("prerequisites/add", team_id=team_id, id=ids[197], earlier_id=ids[198])
    with within_a_second("Refusing a loop through the last copy"):
        expect_refusal("“Copy 198” already comes after “Last”".encode(), "unfinished/propose_again", **middle)


with tempfile.TemporaryDirectory() as data_folder:
    with server(data_folder):
        team = call("teams/start", name="Largest")
        fill(team)
        started = time.monotonic()
        call("commitments/commit", team_id=team, seen=call("planning/current", team_id=team))
        print(f"Reading and committing the plan took {time.monotonic() - started:.2f} s.")
    with server(data_folder):
        [sprint] = call("history/list", team_id=team)
        assert (sprint["taken_count"], sprint["planned"], len(sprint["ran_out"])) == (1, 2.5, 11)
        assert len(call("history/one", team_id=team, number=1)["outcome"]["lines"]) == 200
        assert len(call("planning/current", team_id=team)["items"]) == 199
        for _ in range(19):
            call("commitments/commit", team_id=team, seen=refill(team))
        expect_refusal(b"committed 20 plans", "commitments/commit", team_id=team, seen=refill(team))

with tempfile.TemporaryDirectory() as data_folder:
    with server(data_folder):
        team = call("teams/start", name="Chained")
        item_ids, specialty_id = commit_a_chain(team)
    with server(data_folder):
        verdicts = [line["verdict"] for line in call("history/one", team_id=team, number=1)["outcome"]["lines"]]
        short = {specialty_id: 0.1}
        assert verdicts == ["taken"] * 80 + [{"skipped": short}] + [{"waiting": short}] * 119
        left = call("planning/current", team_id=team)["items"]
        assert [item["id"] for item in left] == item_ids[80:]
        for at, item in enumerate(left, 80):
            assert item["prerequisites"] == item_ids[max(80, at - 10) : at]

with tempfile.TemporaryDirectory() as data_folder:
    with server(data_folder):
        team = call("teams/start", name="Unfinished")
        left = propose_the_first_again(team)
    with server(data_folder):
        [*others, back] = call("planning/current", team_id=team)["items"]
        assert len(others) == 199
        assert others == [item | {"prerequisites": item["prerequisites"] + [back["id"]]} for item in left]
        propose_after_many_copies(call("teams/start", name="Copies"))

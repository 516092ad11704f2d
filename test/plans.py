"""Builds plans on the built server for the scripts here, and times the calls on them."""
import contextlib
import time
import urllib.error

from built_server import call

WIDEST = "\x01"  # This takes six bytes in JSON, and a commit sends the whole plan.
LONGEST_WORDING = {"title": "x" + WIDEST * 119, "notes": WIDEST * 1000}


def current_plan(team_id):
    return call("planning/current", team_id=team_id)


def item_ids(team_id):
    return [item["id"] for item in current_plan(team_id)["items"]]


def commit(team_id):
    call("commitments/commit", team_id=team_id, seen=current_plan(team_id))


def start_team_with_12_specialties(name):
    team_id = call("teams/start", name=name)
    for number in range(8):
        call("specialties/add", team_id=team_id, name=f"Craft {number}")
    return team_id


def give_days(team_id, days):
    """Gives days of the first specialty."""
    plan = current_plan(team_id)
    entry = {"specialty_id": plan["specialties"][0]["id"], "days": days}
    change = {"was": call("availability/mine", team_id=team_id), "now": entry}
    call("availability/enter", team_id=team_id, seen=plan["sprint"]["dates"], change=change)


def needs_of_each(team_id, days):
    """Returns an estimate of that many days of each specialty."""
    return [{"specialty_id": one["id"], "days": days} for one in call("specialties/list", team_id=team_id)]


def chain(team_id, ids, reach=10):
    """Makes each of these items come after the `reach` just above it."""
    for at, item_id in enumerate(ids):
        for earlier_id in ids[max(0, at - reach) : at]:
            call("prerequisites/add", team_id=team_id, id=item_id, earlier_id=earlier_id)


def expect_refusal(message, export, **arguments):
    try:
        call(export, **arguments)
    except urllib.error.HTTPError as refusal:
        assert message in refusal.read().decode()
    else:
        raise AssertionError(f"{export} was accepted")


@contextlib.contextmanager
def within_a_second(what):
    started = time.monotonic()
    yield
    seconds = time.monotonic() - started
    print(f"{what} took {seconds:.3f} s.")
    assert seconds < 1

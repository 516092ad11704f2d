#!/usr/bin/env python3
"""Reads the pixels of a specialty's bar, on the plan and on the committed sprint, at two widths."""
import datetime
import itertools
import random
import tempfile

import chromium
from built_server import URL, call, cookies, server

# QA is the last specialty. Its dot has its color, and the bar's own background is the gray.
MEASURE = """{
  const meter = [...document.querySelectorAll(".meter")].at(-1), bar = meter.querySelector(".bar");
  bar.scrollIntoView({ block: "center", behavior: "instant" });
  const pen = document.createElement("canvas").getContext("2d"), box = bar.getBoundingClientRect();
  const rgb = style => {
    pen.fillStyle = style.backgroundColor;
    pen.fillRect(0, 0, 1, 1);
    return [...pen.getImageData(0, 0, 1, 1).data].slice(0, 3);
  };
  [
    [box.x, box.y + box.height / 2 + scrollY, box.width].map(Math.round),
    rgb(getComputedStyle(meter.querySelector(".specialty"), "::before")),
    rgb(getComputedStyle(bar)),
  ]
}"""


def plan_with(available, amounts):
    """Starts a team that has these QA days, and an item for each amount. Both are in tenths."""
    team_id = call("teams/start", name="Bars")
    plan = call("planning/current", team_id=team_id)
    starts = plan["sprint"]["dates"]["starts"]
    dates = {"starts": starts, "ends": str(datetime.date.fromisoformat(starts) + datetime.timedelta(41))}
    call("sprints/reschedule", team_id=team_id, change={"was": plan["sprint"], "now": plan["sprint"] | {"dates": dates}})
    qa = {"specialty_id": plan["specialties"][-1]["id"]}
    change = {"was": call("availability/mine", team_id=team_id), "now": qa | {"days": available / 10}}
    call("availability/enter", team_id=team_id, seen=dates, change=change)
    for amount in amounts:
        call("items/propose", team_id=team_id, wording={"title": "Item", "notes": ""}, needs=[qa | {"days": amount / 10}])
    return team_id


def read_bar(tab):
    """Returns a letter for each pixel: "#" for the specialty's color, "." for gray and " " for another."""
    box, color, gray = tab.evaluate(MEASURE)

    def is_near(pixel, other):
        return all(abs(a - b) <= 6 for a, b in zip(pixel, other))

    return "".join("#" if is_near(it, color) else "." if is_near(it, gray) else " " for it in tab.row_of_pixels(*box))


def check_bar(bar, available, amounts):
    scale = len(bar) / available
    used = bar.rstrip(".")
    assert abs(len(used) - sum(amounts) * scale) <= 2, "the used part is the wrong length"
    assert used.count("#") >= 0.7 * len(used), "the used part isn't plainly in the specialty's color"
    for before, after, end in zip(amounts, amounts[1:], itertools.accumulate(amounts)):
        if max(before, after) * scale >= 10:
            edge = round(end * scale)
            assert " " in bar[max(0, edge - 2) : edge + 2], "a large item isn't a separate block"


def drawn_plans(count):
    """Yields plans of up to 200 items that all fit, and are tiny, large or a mix of sizes."""
    draw = random.Random(1)
    for _ in range(count):
        available = draw.randint(10, 420)
        sizes = draw.choice([[1], [1, 2, 3], range(4, 15), [1] * 20 + [available // 4], range(1, available)])
        left, amounts = draw.randint(available // 2, available), []
        while left and len(amounts) < 200:
            amounts.append(min(left, draw.choice(sizes)))
            left -= amounts[-1]
        yield available, amounts


def check_plan(tab, available, amounts):
    team_id = plan_with(available, amounts)
    for screen in ["", "/sprints/1"]:
        if screen:
            call("commitments/commit", team_id=team_id, seen=call("planning/current", team_id=team_id))
        tab.send("Page.navigate", url=f"{URL}/teams/{team_id}{screen}")
        tab.wait_until(f'location.pathname.endsWith("{team_id}{screen}") && !!document.querySelector(".bar")')
        for width in [1280, 390]:
            tab.resize(width)
            tab.wait_until(f"innerWidth == {width} && document.getAnimations().length == 0")
            bar = read_bar(tab)
            print(f"{len(amounts)} items in {available / 10} days, {width} pixels wide: [{bar}]", flush=True)
            check_bar(bar, available, amounts)


with tempfile.TemporaryDirectory(ignore_cleanup_errors=True) as folder, server(folder), chromium.open_tab(folder) as tab:
    for cookie in cookies:
        tab.send("Network.setCookie", name=cookie.name, value=cookie.value, url=URL)
    check_plan(tab, 300, [180, 60])
    check_plan(tab, 300, [1] * 150)
    check_plan(tab, 200, [1] * 200)
    check_plan(tab, 420, [1])
    for plan in drawn_plans(15):  # An account may only commit 20.
        check_plan(tab, *plan)

#!/usr/bin/env python3
"""Runs the built server for a large commune, whose members all report at once, and then all learn
every kind of work. One copies the fullest week that there can be. It compares the chart with a count
of its own, before and after the server is killed, and in a backup that's taken while it's busy."""
import collections
import concurrent.futures
import datetime
import os
import random
import re
import subprocess
import time

from client import PASSWORD, Client, signed_in, wait_for

MEMBERS, KINDS, DAYS, REPORTS_A_DAY = 100, 40, 80, 2
PORT = int(os.environ["PORT"])


def start_server(data="data"):
    settings = {"ADMIN_EMAIL": "admin@example.com", "ADMIN_PASSWORD": PASSWORD, "SMTP": "log"}
    settings["DATA"] = data
    with open("server.log", "a") as log:
        return subprocess.Popen([os.environ["PROGRAM"]], env=os.environ | settings, stdout=log, stderr=log)


def mailed_codes():
    with open("server.log") as log:
        return re.findall(r"/reset#([\w.-]+)", log.read())


def invite_everyone(admin):
    for number in range(MEMBERS):
        admin.call("people/invite", name=f"m{number}", email=f"m{number}@example.com", role="member")
    wait_for(lambda: mailed_codes()[MEMBERS - 1])
    for code in mailed_codes():
        Client(PORT).call("reset/set_password", code=code, password=PASSWORD)


def report_hours(number, kind_ids, today):
    """Returns the hours that this member reported, by kind and member, and those for today."""
    member, dice = signed_in(PORT, f"m{number}"), random.Random(number)
    reported, todays = collections.Counter(), collections.Counter()
    member_id = member.call("account/my_id")
    for days_ago in list(range(DAYS)) * REPORTS_A_DAY:
        kind_id, hours = dice.choice(kind_ids), dice.randint(1, 24) / 4
        day = str(today - datetime.timedelta(days_ago))
        member.call("reports/add", entry={"kind_id": kind_id, "day": day, "hours": hours})
        reported[kind_id, member_id] += hours
        if days_ago == 0:
            todays[kind_id, member_id] += hours
    return reported, todays


def learn_everything(number, kind_ids, admin):
    """Has the admin teach this member every kind, for as long as the limits allow."""
    member = signed_in(PORT, f"m{number}")
    pair = {"learner_id": member.call("account/my_id"), "teacher_id": admin.call("account/my_id")}
    for kind_id in kind_ids:
        member.call("wishes/set", kind_id=kind_id, is_wished=True)
        terms = pair | {"goal": 500, "weeks": 52}
        proposed = admin.call("apprenticeships/propose", kind_id=kind_id, terms=terms)
        for one_of_pair in (member, admin):
            one_of_pair.call("apprenticeships/agree", id=proposed)


def copy_fullest_week(admin, kind_ids, today):
    """Fills a week with 50 reports and 24 hours a day, and copies it four times at once. Both weeks
    are too old to be on the chart."""
    monday = today - datetime.timedelta(days=today.weekday(), weeks=20)
    for days_back in range(1, 8):
        day = str(monday - datetime.timedelta(days_back))
        for number in range(50):
            entry = {"kind_id": kind_ids[number % KINDS], "day": day, "hours": 0.48, "note": "n" * 300}
            admin.call("reports/add", entry=entry)
    began = time.monotonic()
    with concurrent.futures.ThreadPoolExecutor(4) as pool:
        told = list(pool.map(lambda _: admin.call("copying/copy_week_before", day=str(monday)), range(4)))
    print(f"Copying took {(time.monotonic() - began) * 1000:.0f} ms.")
    counts = sorted((each["copied"], each["hours"], len(each["left_out"])) for each in told)
    assert counts == [(0, 0, 350)] * 3 + [(350, 168, 0)], counts
    assert len(admin.call("reports/week", day=str(monday))["reports"]) == 350


def copy_data(source, target):
    program = os.path.join(os.environ["BIN"], "copy_data")
    subprocess.run([program, "--from", source, "--to", target], check=True)


def back_up_while_busy(admin, kind_id, today):
    """Meanwhile, the admin reports hours that are too old to be on the chart."""

    def report(days_ago):
        day = str(today - datetime.timedelta(days_ago))
        admin.call("reports/add", entry={"kind_id": kind_id, "day": day, "hours": 0.5})

    with concurrent.futures.ThreadPoolExecutor(4) as pool:
        reporting = pool.map(report, list(range(200, 300)) * 10)
        began = time.monotonic()
        copy_data("data", "backup")
        print(f"The backup took {(time.monotonic() - began) * 1000:.0f} ms.")
        list(reporting)


def check_chart(admin, expected, todays, today):
    began = time.monotonic()
    chart = admin.call("coverage/chart")
    print(f"The chart took {(time.monotonic() - began) * 1000:.0f} ms.")
    drawn = {
        (work["id"], member_id): hours
        for work in chart["work"]
        for member_id, hours in work["bar"]["hours"].items()
    }
    assert drawn == expected, "the chart doesn't match the reports"
    progress = {
        (work["id"], each["terms"]["learner_id"]): each["progress"]
        for work in chart["work"]
        for each in work["apprenticeships"]
    }
    assert len(progress) == MEMBERS * KINDS
    for key, shown in progress.items():
        # If midnight has passed, those that began after it have no hours yet.
        began_today = shown["due"] == str(today + datetime.timedelta(weeks=52))
        assert shown["hours"] == (todays[key] if began_today else 0), "progress doesn't match"


def main():
    server = start_server()
    try:
        admin = wait_for(lambda: signed_in(PORT, "admin"))
        kind_ids = [admin.call("kinds/add", details={"name": f"Work {n}"}) for n in range(KINDS)]
        today = datetime.date.fromisoformat(admin.call("community/today"))
        invite_everyone(admin)
        expected, todays = collections.Counter(), collections.Counter()
        with concurrent.futures.ThreadPoolExecutor(16) as pool:
            for hours in pool.map(lambda n: report_hours(n, kind_ids, today), range(MEMBERS)):
                expected.update(hours[0])
                todays.update(hours[1])
            for kind_id in kind_ids:
                admin.call("reports/add", entry={"kind_id": kind_id, "day": str(today), "hours": 0.5})
                expected[kind_id, admin.call("account/my_id")] = 0.5
            list(pool.map(lambda n: learn_everything(n, kind_ids, admin), range(MEMBERS)))
        copy_fullest_week(admin, kind_ids, today)
        check_chart(admin, expected, todays, today)
        back_up_while_busy(admin, kind_ids[0], today)
        copy_data("backup", "restored")

        for data in ("data", "restored"):
            server.kill()
            server.wait()
            server = start_server(data)
            check_chart(wait_for(lambda: signed_in(PORT, "admin")), expected, todays, today)
    finally:
        server.kill()
        server.wait()


main()

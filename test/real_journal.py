#!/usr/bin/env python3
"""Runs the built program, $PROGRAM, with a journal on a real disk.

This file is the bridge too, when it's given a desk's name. It does as plan.json says, and logs each
request as it was written.
"""
import json
import os
import resource
import shutil
import signal
import subprocess
import sys
import time

from harness import (
    CANCELED, CONFIRMED, DESKS, LOCKED, NO_JOURNAL, REVERTED, RUNNING, UNDONE, UNFINISHED, expect,
    launch, main, result, wait_until,
)

JOURNAL = "--journal=gig/journal"


def bridge(desk):
    with open("plan.json") as file:
        plan = json.load(file)[desk]
    open(f"{desk}.log", "a").close()
    for line in sys.stdin:
        request = json.loads(line)
        kind = request["type"]
        with open(f"{desk}.log", "a") as log:
            log.write(line)
        if kind in plan:
            subprocess.run(plan[kind], shell=True, check=True)
        if kind in plan.get("rejects", []):
            answer = '"type":"rejected","reason":"locked"}'
        elif kind == "read":
            answer = '"type":"state",' + plan["state"][1:]
        else:
            answer = f'"type":"{kind}ed"}}'
        print(f'{{"id":{request["id"]},{answer}', flush=True)


def settings(gains="", controls=""):
    return f'{{"gains":{{{gains}}},"controls":{{{controls}}}}}'


def exact(text):
    """Parses JSON, and keeps each fraction's digits."""
    return json.loads(text, parse_float=lambda digits: ("number", digits))


def write_snapshot(owners, sections):
    desks = ",".join(f'"{desk}":{section}' for desk, section in zip(DESKS, sections))
    with open("show.json", "w") as file:
        file.write(f'{{"owners":{json.dumps(owners)},"desks":{{{desks}}}}}')


def start(job, states=(None,) * 3, preexec_fn=None, **mishaps):
    """A desk's mishaps are the kinds of request that it rejects, and a shell command for a kind."""
    plan = {desk: {"state": state, **mishaps.get(desk, {})} for desk, state in zip(DESKS, states)}
    with open("plan.json", "w") as file:
        json.dump(plan, file)
    for desk in DESKS:
        if os.path.exists(f"{desk}.log"):
            os.remove(f"{desk}.log")
    return launch(*job.split(), JOURNAL, preexec_fn=preexec_fn)


def started():
    return [desk for desk in DESKS if os.path.exists(f"{desk}.log")]


def expect_sent(kind, expected):
    """Checks each desk's last request of that kind, digit for digit. None means there was none."""
    for desk, wanted in zip(DESKS, expected):
        last = None
        if desk in started():
            with open(f"{desk}.log") as log:
                for request in map(exact, log):
                    if request["type"] == kind:
                        last = {"gains": request["gains"], "controls": request["controls"]}
        assert last == (wanted and exact(wanted)), (desk, kind, str(last)[:500])


SOUNDCHECK = [
    settings('"vocal":20.50,"kick":9', '"fader":-10.0,"mute":true'),
    settings('"vocal":45,"kick":5', '"wedge":-20,"talkback":false'),
    settings('"vocal":20.50', '"fader":-30,"eq":[80,0.70]'),
]


def write_verse():
    sections = [
        settings('"vocal":31,"kick":11', '"fader":0'),
        settings('"vocal":40,"kick":12', '"wedge":-6'),
        settings("", '"fader":-3'),
    ]
    write_snapshot({"vocal": "foh", "kick": "monitor"}, sections)


def test_a_show_with_a_recovery_and_an_undo():
    write_verse()
    expect(start("show.json", SOUNDCHECK), 0, CONFIRMED)
    verse = [('"vocal":31', '"fader":0'), ('"kick":12', '"wedge":-6'), ("", '"fader":-3')]
    expect_sent("recall", [settings(*part) for part in verse])

    chorus = [('"vocal":28', '"mute":true'), ("", '"wedge":-2'), ("", '"fader":2')]
    write_snapshot({"vocal": "foh"}, [settings(*part) for part in chorus])
    controls = [
        '"fader":0,"mute":false',
        '"wedge":-6,"talkback":true',
        '"fader":-3,"eq":[100,0.70]',
    ]
    gains = ['"vocal":31,"kick":12'] * 2 + ['"vocal":20.50,"kick":12']
    states = list(map(settings, gains, controls))
    reverts = list(map(settings, ['"vocal":31,"kick":12'] + ['"kick":12'] * 2, controls))
    report = f"monitor: recall {LOCKED}broadcast: revert {LOCKED}"
    report += "THE DESKS MAY DISAGREE. Check by hand: broadcast.\n"
    no_recall, no_revert = {"rejects": ["recall"]}, {"rejects": ["revert"]}
    expect(start("show.json", states, monitor=no_recall, broadcast=no_revert), 3, "", report)
    expect_sent("recall", [settings(*part) for part in chorus])
    expect_sent("revert", reverts)

    expect(start("--undo"), 4, "", UNFINISHED)
    assert started() == []
    expect(start("--recover"), 0, REVERTED)
    expect_sent("revert", [None, None, settings("", controls[2])])
    assert started() == ["broadcast"]

    undo = [('"vocal":20.50', '"fader":-10.0'), ('"kick":5', '"wedge":-20'), ("", '"fader":-30')]
    expect(start("--undo", states, monitor=no_recall), 1, "", f"monitor: recall {LOCKED}{REVERTED}")
    expect_sent("recall", [settings(*part) for part in undo])
    expect_sent("revert", reverts)
    expect(start("--undo", states), 0, UNDONE)
    expect_sent("recall", [settings(*part) for part in undo])

    expect(start("--undo"), 2, "", "There is nothing to undo.\n")
    assert started() == []
    expect(start("--recover"), 0, "There is nothing to recover.\n")
    assert started() == []


def states_with(gains, *controls):
    return [settings(gains, own) for own in controls]


def recall_cue(owners, parts, states):
    sections = [settings(*part) for part in parts]
    write_snapshot(owners, sections)
    expect(start("show.json", states), 0, CONFIRMED)
    expect_sent("recall", sections)


def recall_a_song():
    intro = [('"vocal":31', '"fader":0'), ("", '"wedge":-6'), ("", '"fader":-3')]
    before_intro = states_with(
        '"vocal":20.50,"kick":5',
        '"fader":-10.0,"mute":true,"reverb":1.20',
        '"wedge":-20,"talkback":false',
        '"fader":-30,"eq":[80,0.70]',
    )
    recall_cue({"vocal": "foh"}, intro, before_intro)

    verse = [('"vocal":28', '"fader":2,"mute":false'), ('"kick":12', ""), ("", "")]
    before_verse = states_with(
        '"vocal":31,"kick":5',
        '"fader":-1.50,"mute":true,"reverb":1.20',
        '"wedge":-6,"talkback":false',
        '"fader":-3,"eq":[100,0.70]',
    )
    recall_cue({"vocal": "foh", "kick": "monitor"}, verse, before_verse)

    chorus = [('"vocal":26', '"fader":5'), ("", '"wedge":-2'), ("", '"eq":[120,1.0]')]
    before_chorus = states_with(
        '"vocal":28,"kick":12',
        '"fader":3,"mute":false,"reverb":1.20',
        '"wedge":-7.0,"talkback":true',
        '"fader":-3,"eq":[100,0.70]',
    )
    recall_cue({"vocal": "foh"}, chorus, before_chorus)


def go_back_through_the_song():
    expect(start("--undo --steps 4"), 2, "", "Only 3 can be undone.\n")
    assert started() == []
    expect(start("show.json --steps 2"), 2, "", "recall: --steps needs --undo (see --help)\n")
    assert started() == []

    states = states_with(
        '"vocal":26,"kick":12',
        '"fader":5,"mute":false,"reverb":2.4',
        '"wedge":-2,"talkback":true',
        '"fader":-4,"eq":[120,1.0]',
    )
    tool = start("--undo --steps 3", states, monitor={"rejects": ["recall"]})
    expect(tool, 1, "", f"monitor: recall {LOCKED}{REVERTED}")
    undo = [
        settings('"vocal":20.50', '"fader":-10.0,"mute":true'),
        settings('"kick":5', '"wedge":-20'),
        settings("", '"eq":[100,0.70],"fader":-30'),
    ]
    expect_sent("recall", undo)
    expect_sent("revert", states)

    expect(start("--undo --steps 2", states), 0, UNDONE)
    undo = [
        settings('"vocal":31', '"fader":-1.50,"mute":true'),
        settings('"kick":5', '"wedge":-7.0'),
        settings("", '"eq":[100,0.70]'),
    ]
    expect_sent("recall", undo)

    states = states_with(
        '"vocal":31,"kick":5',
        '"fader":-1.50,"mute":true,"reverb":2.4',
        '"wedge":-7.0,"talkback":true',
        '"fader":-4,"eq":[100,0.70]',
    )
    expect(start("--undo", states), 0, UNDONE)
    undo = [('"vocal":20.50', '"fader":-10.0'), ("", '"wedge":-20'), ("", '"fader":-30')]
    expect_sent("recall", [settings(*part) for part in undo])


def test_several_cues_are_taken_back_at_once():
    recall_a_song()
    go_back_through_the_song()


def test_a_journal_from_before_steps_is_taken_back_the_same_way():
    """The last build without --steps wrote song.journal, in recall_a_song."""
    os.makedirs("gig/journal")
    saved = os.path.join(os.path.dirname(__file__), "song.journal")
    shutil.copy(saved, "gig/journal/recalls.journal")
    go_back_through_the_song()


def test_a_gain_that_changed_owners_is_taken_back_through_the_first():
    intro = [('"vocal":31', '"fader":0'), ("", ""), ("", "")]
    states = states_with('"vocal":20.50', '"fader":-10.0', '"wedge":-20', '"fader":-30')
    recall_cue({"vocal": "foh"}, intro, states)

    verse = settings('"vocal":28', '"wedge":-6')
    write_snapshot({"vocal": "monitor"}, [settings('"vocal":40'), verse, settings()])
    states = states_with('"vocal":31', '"fader":0', '"wedge":-20', '"fader":-30')
    expect(start("show.json", states), 0, CONFIRMED)
    expect_sent("recall", [settings(), verse, settings()])

    states = states_with('"vocal":28', '"fader":0', '"wedge":-6', '"fader":-30')
    expect(start("--undo --steps 2", states), 0, UNDONE)
    undo = [settings('"vocal":20.50', '"fader":-10.0'), settings("", '"wedge":-20'), settings()]
    expect_sent("recall", undo)


def test_another_file_in_the_journals_place_is_damage():
    os.makedirs("gig/journal")
    with open("gig/journal/recalls.journal", "w") as file:
        file.write("set list\n")
    expect(start("--recover"), 2, "", "recall: the journal is damaged\n")
    assert started() == []


def test_a_killed_run_lets_go_and_its_recall_never_lands():
    write_verse()
    tool = start("show.json", SOUNDCHECK, monitor={"recall": "touch busy; sleep 3; touch landed"})
    wait_until(lambda: os.path.exists("busy"))
    began = time.monotonic()
    for job in ["show.json", "--undo", "--recover"]:
        expect(launch(job, JOURNAL), 4, "", RUNNING)
    tool.kill()
    tool.wait()
    expect(start("show.json"), 4, "", UNFINISHED)
    expect(start("--recover"), 0, REVERTED)
    reverts = [
        settings('"vocal":20.50', '"fader":-10.0,"mute":true'),
        settings('"kick":5', '"wedge":-20,"talkback":false'),
        settings("", '"fader":-30,"eq":[80,0.70]'),
    ]
    expect_sent("revert", reverts)
    time.sleep(max(began + 3.5 - time.monotonic(), 0))
    assert not os.path.exists("landed")


def test_sigterm_to_the_tool_alone_cancels():
    write_verse()
    tool = start("show.json", SOUNDCHECK, foh={"read": "touch busy; sleep 60"})
    wait_until(lambda: os.path.exists("busy"))
    tool.send_signal(signal.SIGTERM)
    expect(tool, 1, "", CANCELED)
    expect(start("--recover"), 2, "", NO_JOURNAL)


def test_a_recovery_without_a_journal_makes_nothing():
    expect(start("--recover"), 2, "", NO_JOURNAL)
    assert not os.path.exists("gig")
    os.makedirs("gig/journal")
    expect(start("--recover"), 2, "", NO_JOURNAL)
    assert os.listdir("gig/journal") == [] and started() == []


def test_no_recall_is_sent_unless_the_next_run_would_find_the_reverts():
    write_verse()
    for command in ["rm -r gig", "mv gig/journal gig/old", "mv gig old; mkdir -p gig/journal"]:
        exit_code, _, report = result(start("show.json", SOUNDCHECK, foh={"read": command}))
        assert exit_code == 1 and "The reverts couldn't be saved: gig/journal" in report, report
        assert report.endswith("\nNo desk was changed.\n"), report
        expect_sent("recall", [None] * 3)


def test_a_confirmed_scene_that_cant_be_noted_comes_with_a_warning():
    warning = "If the next run asks for --recover, that takes this scene back. "
    warning += "To keep it, delete the journal's folder."
    write_verse()
    for job, confirmation in [("show.json", CONFIRMED), ("--undo", UNDONE)]:
        expect(start("show.json", SOUNDCHECK), 0, CONFIRMED)
        ran = result(start(job, SOUNDCHECK, monitor={"recall": "mv gig/journal gig/away"}))
        failure, *rest = ran[2].splitlines()
        assert failure.startswith("recall: the journal couldn't be brought up to date: "), ran
        assert (ran[0], ran[1], rest) == (0, confirmation, [warning]), ran
        shutil.rmtree("gig")


def test_a_file_size_limit_is_a_failed_save():
    def limit():
        resource.setrlimit(resource.RLIMIT_FSIZE, (4096, 4096))

    write_snapshot({}, [settings()] * 3)
    states = [settings("", f'"label":"{"x" * 5000}"')] * 3
    exit_code, _, report = result(start("show.json", states, preexec_fn=limit))
    assert exit_code == 1 and report.startswith("The reverts couldn't be saved: "), report
    expect(start("show.json", states), 0, CONFIRMED)


def test_large_states_and_odd_values_come_back_as_they_were_written():
    odd = ["1E+2", "-0.0", "1e999", "9" * 40, '"\\ud800\\n"', "null", "[" * 300 + "]" * 300]
    before = ",".join(f'"é\\n{i}":{odd[i] if i < len(odd) else "0.10"}' for i in range(100_000))
    after = ",".join(f'"é\\n{i}":2' for i in range(100_000))
    states = [settings("", before)] * 3
    write_snapshot({}, [settings("", after)] * 3)
    expect(start("show.json", states), 0, CONFIRMED)
    assert result(start("--undo", states, foh={"rejects": ["recall", "revert"]}))[0] == 3
    expect_sent("recall", states)
    expect(start("--recover"), 0, REVERTED)
    expect_sent("revert", [states[0], None, None])


def test_ten_large_recalls_are_taken_back_at_once():
    """Each cue sets half of the controls that the one before it did, and as many new ones."""
    def controls(numbers, value):
        return [settings("", ",".join(f'"{i}":{value(i)}' for i in numbers))] * 3

    everything = range(110_000)
    for cue in range(10):
        write_snapshot({}, controls(range(cue * 10_000, (cue + 2) * 10_000), lambda _: 2))
        states = controls(everything, lambda _: f"{cue}.10")
        expect(start("show.json", states), 0, CONFIRMED)
    expect(start("--undo --steps 10", states), 0, UNDONE)
    expect_sent("recall", controls(everything, lambda i: f"{max(i // 10_000 - 1, 0)}.10"))


main(globals())

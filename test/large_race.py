#!/usr/bin/env python3
"""Runs a race of 1,000 runners and 10,000 notes through the built server.

It checks the desks' counts against figures worked out here, and prints how long each query takes.
A supporter then writes as much as one account may, reads it back and moves it. An arrival of every
runner is removed, and the notes at that checkpoint go through a paper pack. Last, that supporter's
notes are deleted from a second pack.
"""
import re
import time
from concurrent.futures import ThreadPoolExecutor

import built_server
from built_server import call, eventually, sign_in_as_organizer

RUNNERS, CHECKPOINTS, NOTES_EACH = 1000, 30, 10


def timed(export, **arguments):
    began = time.monotonic()
    result = call(export, **arguments)
    print(f"{export}: {(time.monotonic() - began) * 1000:.0f} ms")
    return result


def for_each(items, work):
    with ThreadPoolExecutor(8) as pool:
        list(pool.map(work, items))


def waiting_at(checkpoint):
    return sum(runner["unread"] for runner in timed("roster/for_checkpoint", checkpoint_id=checkpoint)["entries"])


def run_race():
    course = [
        call("checkpoints/add", details={"name": f"Checkpoint {number}", "distance": 8 * number})
        for number in range(1, CHECKPOINTS + 1)
    ]
    timed("runners/add_pasted", text="\n".join(f"{bib},Runner {bib}" for bib in range(1, RUNNERS + 1)))
    runners = [runner["id"] for runner in call("runners/list")]

    # Each runner has one note for each of the checkpoints 3, 6, 9 and so on.
    def write_notes(runner):
        for number in range(1, NOTES_EACH + 1):
            letter = {"text": "Keep going! " * 66, "signature": "Mum", "hold": 24 * number}
            call("notes/write", runner_id=runner, letter=letter)

    for_each(runners, write_notes)
    for_each(runners, lambda runner: call("visits/arrive", checkpoint_id=course[14], runner_id=runner))
    assert waiting_at(course[14]) == 5 * RUNNERS
    timed("visits/leave", checkpoint_id=course[14], runner_ids=runners)
    assert waiting_at(course[14]) == 0
    assert waiting_at(course[15]) == 5 * RUNNERS
    assert waiting_at(course[29]) == RUNNERS
    assert timed("checkpoints/effect_of_distance", id=course[29], distance=239) == {"returned": RUNNERS, "rerouted": 0}
    assert timed("checkpoints/effect_of_distance", id=course[15], distance=300) == {"returned": 0, "rerouted": 5 * RUNNERS}
    assert len(timed("tracking/board")["runners"]) == RUNNERS
    assert sum(runner["written"] for runner in timed("runners/list")) == NOTES_EACH * RUNNERS


def mailed_code(log):
    return eventually("a mailed code", lambda: re.search(r"(?m)mail: +(\w{4}-\w{4}-\w{4})$", log.read_text()))[1]


def write_to_everyone_twice(log):
    joining = {"name": "Ann", "email": "ann@example.com", "password": "another-password"}
    call("account/join", **joining, code=None)
    call("account/join", **joining, code=mailed_code(log))
    runners = [tracked["runner"]["id"] for tracked in call("tracking/board")["runners"]]
    longest = {"text": "🌵" * 800, "signature": "🌵" * 100}
    for_each(runners * 2, lambda runner: call("notes/write", runner_id=runner, letter=longest))
    refusal = call("notes/write", status=400, runner_id=runners[0], letter=longest)
    assert refusal["message"] == "You can't have more than 2,000 notes in all."
    assert [len(thread["notes"]) for thread in timed("notes/mine")] == [2] * RUNNERS


def move_every_note_to_the_next_runner():
    threads = call("notes/mine")
    moves = {note["id"]: threads[index - 1]["runner"]["id"] for index, thread in enumerate(threads) for note in thread["notes"]}
    first, *rest = moves
    timed("notes/move", id=first, seen=0, runner_id=moves[first])
    for_each(rest, lambda note: call("notes/move", id=note, seen=0, runner_id=moves[note]))
    assert {note["id"]: thread["runner"]["id"] for thread in call("notes/mine") for note in thread["notes"]} == moves


def remove_everyones_arrival():
    sign_in_as_organizer()
    checkpoint = call("checkpoints/list")[15]["id"]

    def misread_one_note(runner):
        desk = {"checkpoint_id": checkpoint, "runner_id": runner["id"]}
        call("visits/arrive", **desk)
        call("desk/deliver", **desk, seen=call("desk/notes_for", **desk)[-1]["slip"])
        assert call("moderation/writers", **desk)[-1]["email"] == "ann@example.com"
        visit = call("tracking/runner", id=runner["id"])["journey"]["stops"][15]["visit"]
        answer = {"marks": call("visits/marks", **desk), "listener": "someone_else"}
        call("visits/remove", **desk, seen=visit, answer=answer)

    for_each(call("runners/list"), misread_one_note)
    assert [removal["unread_again"] for removal in timed("removals/list")] == [1] * RUNNERS
    assert waiting_at(checkpoint) == 7 * RUNNERS


def spend_a_day_on_paper():
    checkpoint = call("checkpoints/list")[15]["id"]
    pack = {"checkpoint_id": checkpoint, "pack_id": timed("packs/make", checkpoint_id=checkpoint)}
    printed = timed("printout/of_pack", **pack)
    assert [runner["bib"] for runner in printed["time_sheet"]] == list(range(1, RUNNERS + 1))
    assert [note["number"] for page in printed["pages"] for note in page["notes"]] == list(range(1, 7 * RUNNERS + 1))
    assert waiting_at(checkpoint) == 0

    # Half of the runners are entered, and hear their five oldest notes.
    def enter(bib):
        found = call("entries/find", **pack, bib=bib)["found"]
        ticks = [{"note_id": note["id"], "was_read": index < 5} for index, note in enumerate(found["notes"])]
        change = {"was": found["stay"], "now": {"arrived": printed["pack"]["made"]}}
        (timed if bib == 1 else call)("entries/enter", **pack, runner_id=found["runner"]["id"], ticks=ticks, change=change)

    half = RUNNERS // 2
    for_each(range(1, half + 1), enter)
    assert [listed["notes"] for listed in timed("packs/list")] == [7 * half]
    timed("packs/close", **pack, seen=7 * half)
    assert waiting_at(checkpoint) == 2 * half + 7 * half
    call("packs/make", checkpoint_id=checkpoint)


def delete_the_supporters_notes():
    [ann] = [person["id"] for person in call("people/list") if person["name"] == "Ann"]
    call("people/set_disabled", id=ann, is_disabled=True)
    assert timed("moderation/count_undelivered", writer_id=ann) == 2 * RUNNERS
    assert timed("moderation/paper_places", writer_id=ann) == ["Checkpoint 16"]
    timed("moderation/delete_undelivered", writer_id=ann, seen=2 * RUNNERS)
    assert [listed["notes"] for listed in call("packs/list")] == [5 * (RUNNERS // 2)]
    assert sum(runner["written"] for runner in call("runners/list")) == NOTES_EACH * RUNNERS


with built_server.running() as log:
    run_race()
    write_to_everyone_twice(log)
    move_every_note_to_the_next_runner()
    remove_everyones_arrival()
    spend_a_day_on_paper()
    delete_the_supporters_notes()

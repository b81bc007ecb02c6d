#!/usr/bin/env python3
"""However the halls were used before, Postgres reads only so many rows for each person that's moved.

A statement that passes over a whole hall for each household reads millions, even on a machine that
does so in under ten seconds. Whether one does depends on Postgres's statistics, so this gathers
them at one misleading moment after another.
"""
import os
import sys
import time

sys.path.insert(0, os.path.join(os.path.dirname(__file__), "..", "test"))
from desk import (
    account, add_arena, add_exercise, add_shelter, empty_hall, end_exercise, fill_hall, hold_new, psql, server,
    set_closed,
)


def rows_read():
    time.sleep(11)  # A connection reports its counts within ten seconds.
    return int(psql("""
        select (select sum(seq_tup_read) from pg_stat_user_tables) + (select sum(idx_tup_read) from pg_stat_user_indexes)
        """)[0])


def empty_there_and_back(history):
    before = rows_read()
    empty_hall(manager, coordinator, a, into=b)
    empty_hall(manager, coordinator, b, into=a)
    per_person = (rows_read() - before) // (2 * 3997)
    print(f"{per_person:6} rows for each person, with statistics {history}", flush=True)
    if per_person >= 200:
        too_many.append(history)


def use_small_shelters():
    huts = [add_shelter(manager, f"Hut {at}", 100, 20, [(100, 1, 4)] * (at % 5 + 1)) for at in range(400)]
    for at in range(270):
        exercise = add_exercise(manager)
        hold_new(coordinator, exercise, huts[at], 0, 2)
        end_exercise(manager, exercise)
    for hut in huts:
        set_closed(manager, hut, True)


with server():
    for table in ["shelter", "room", "bed", "household", "member", "reservation", "place"]:
        psql(f"alter table {table} set (autovacuum_enabled = false)")
    manager, coordinator = account("manager"), account("coordinator")
    too_many = []

    use_small_shelters()
    psql("vacuum analyze")
    a, b = (add_arena(manager, name, 500, 5000) for name in ["Hall A", "Hall B"])
    exercise = add_exercise(manager, 3600)
    fill_hall(coordinator, exercise, a)
    empty_there_and_back("of small shelters alone")
    psql("analyze")
    empty_there_and_back("of one full hall")

    for command in ["analyze", "vacuum analyze"]:
        end_exercise(manager, exercise)
        psql(command)
        exercise = add_exercise(manager, 3600)
        fill_hall(coordinator, exercise, a)
        empty_there_and_back(f"from `{command}` between two exercises")

    # Postgres takes the table of places for all but empty, however many then come. It may keep them in
    # memory and go through them for each bed, which only the time shows.
    end_exercise(manager, exercise)
    exercise, arena = add_exercise(manager, 3600), add_arena(manager, "Arena", 500, 15_000)
    hold_new(coordinator, exercise, arena, 0, 3)
    psql("vacuum (truncate false)")
    fill_hall(coordinator, exercise, a)
    for _ in range(50):
        hold_new(coordinator, exercise, arena, 0, 200)
    empty_hall(manager, coordinator, a, into=arena)

    assert not too_many, too_many

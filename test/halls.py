#!/usr/bin/env python3
"""Empties 1,000 households back and forth between two halls, and then into a crowded arena."""
from desk import account, add_arena, add_exercise, empty_hall, fill_hall, hold_new, psql, server


def expect_first_free_beds(moved, first_standard):
    """In the order that they moved, and then by member. A request for each would take too long."""
    beds = [int(line) for line in psql(f"""
        select number from unnest(array{moved}) with ordinality as moved (reservation_id, turn)
        join place using (reservation_id) join bed on bed.id = bed_id order by turn, member_id
        """)]
    assert [bed for bed in beds if bed <= 500] == list(range(1, 201))
    assert [bed for bed in beds if bed > 500] == list(range(first_standard, first_standard + 3797))


with server():
    manager, coordinator = account("manager"), account("coordinator")
    exercise = add_exercise(manager, 3600)
    full, empty = (add_arena(manager, name, 500, 5000) for name in ["Hall A", "Hall B"])
    fill_hall(coordinator, exercise, full)
    for _ in range(6):
        expect_first_free_beds(empty_hall(manager, coordinator, full, into=empty), 501)
        full, empty = empty, full

    arena = add_arena(manager, "Arena", 500, 35_000)
    for _ in range(150):
        hold_new(coordinator, exercise, arena, 0, 200)
    expect_first_free_beds(empty_hall(manager, coordinator, full, into=arena), 30_501)

#!/usr/bin/env python3
"""Three exercises follow each other in the same two halls, and each empties one into the other."""
import os
import sys

sys.path.insert(0, os.path.join(os.path.dirname(__file__), "..", "test"))
from desk import account, add_arena, add_exercise, empty_hall, end_exercise, fill_hall, occupants, server, set_closed

with server():
    manager, coordinator = account("manager"), account("coordinator")
    a, b = (add_arena(manager, name, 500, 5000) for name in ["Hall A", "Hall B"])
    for _ in range(3):
        exercise = add_exercise(manager, 3600)
        set_closed(manager, a, False)
        fill_hall(coordinator, exercise, a)
        empty_hall(manager, coordinator, a, into=b)
        assert occupants(manager, b) == 3997
        end_exercise(manager, exercise)

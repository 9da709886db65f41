#!/usr/bin/env python3
"""Runs the built server on real sockets and files, and kills it to see that it keeps its data."""
from support.server import Server

with Server() as server:
    admin = server.log_in("admin")
    address = {"street": "Elm Street", "building": "12"}
    place = admin("POST", "/places", address, 201)

    server.crash_and_restart()
    assert admin("POST", "/places", address) == place

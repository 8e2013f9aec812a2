"""Prints the event log of a made-up shop. Usage: python3 shop.py [SESSIONS]"""
import random
import sys
from datetime import datetime, timezone

chance = random.Random(7).random


def visit():
    """Yields the steps of one session."""
    if chance() < 0.92:  # The others use a "buy now" button.
        yield "cart"
        while chance() < 0.12:
            yield "coupon"
            yield "cart"
        if chance() < 0.24:
            return
    if chance() < 0.3:
        yield "sign in"
        while chance() < 0.25:
            yield "sign in"
        if chance() < 0.2:
            return
    for step in ("address", "delivery") if chance() < 0.68 else ("delivery", "address"):
        yield step
        if chance() < 0.015:
            yield "help"
            if chance() < 0.4:
                return
        if chance() < (0.13 if step == "delivery" else 0.04):
            return
    yield "payment"
    while chance() < 0.07:
        yield "payment"
    while chance() < 0.16:
        yield "declined"
        if chance() < 0.35:
            return
        if chance() < 0.1:
            yield "address"
        yield "payment"
    if chance() < 0.93:
        yield "confirmed"


count = int(sys.argv[1]) if len(sys.argv) > 1 else 5000
events = []
for session in range(count):
    second = 1_799_020_800 + int(chance() * 86_400)
    for step in visit():
        second += 1 + int(chance() * 90)
        events.append((second, session, step))

print("session,step,time")
for second, session, step in sorted(events):
    print(f"s{session},{step},{datetime.fromtimestamp(second, timezone.utc).isoformat()}")

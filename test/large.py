#!/usr/bin/env python3
# Lists ten years of mail: one conversation in ten is open, and many tenants reply to one notice.
import os, subprocess, sys, time
from email.utils import formatdate
from pathlib import Path

CONFIG = Path(__file__).parent.parent / "example/office.json"
OFFICE = "pat@oakhouse.example"
count = int(sys.argv[1]) if len(sys.argv) > 1 else 10_000


def deliver(folder, name, sender, recipient, at, parent=None):
    Path(f"mail/{folder}/cur/{name}:2,S").write_text(
        f"From: {sender}\nTo: {recipient}\nMessage-ID: <{name}>\nDate: {formatdate(at)}\n"
        + (f"In-Reply-To: <{parent}>\n" if parent else "")
        + "Subject: Tap\n\n"
        + "The kitchen tap drips all night.\n" * 60
    )


for folder in ["Inbox", "Sent", "Finished"]:
    os.makedirs(f"mail/{folder}/cur")
for n in range(count):
    tenant, at = f"tenant{n}@home.example", 1_400_000_000 + n * 315_000_000 // count
    if n % 10 == 0:
        deliver("Inbox", f"q{n}", tenant, OFFICE, at)
        deliver("Inbox", f"r{n}", tenant, OFFICE, at, "notice")
    else:
        deliver("Finished", f"q{n}", tenant, OFFICE, at)
        deliver("Sent", f"a{n}", OFFICE, tenant, at + 60, f"q{n}")

started = time.monotonic()
listing = subprocess.check_output([os.environ["PROGRAM"], "list", "mail", "--config", CONFIG], text=True)
print(f"{2 * count} messages in {time.monotonic() - started:.1f} s")
summary = listing.splitlines()[0]
assert summary.endswith(
    f": {count // 5} waiting ({count // 5} late), 0 answered, {count * 9 // 10} finished"
), summary

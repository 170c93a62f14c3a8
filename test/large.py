#!/usr/bin/env python3
# Lists ten years of mail: one conversation in ten is open, and many tenants reply to one notice.
# The open ones are listed again as emergencies. Then they're answered, and listed with follow-ups on.
import json, os, subprocess, sys, time
from email.utils import formatdate
from pathlib import Path

CONFIG = Path(__file__).parent.parent / "example/office.json"
OFFICE = "pat@oakhouse.example"
count = int(sys.argv[1]) if len(sys.argv) > 1 else 10_000


def deliver(folder, name, sender, recipient, at, parent=None, ending=""):
    Path(f"mail/{folder}/cur/{name}:2,S").write_text(
        f"From: {sender}\nTo: {recipient}\nMessage-ID: <{name}>\nDate: {formatdate(at)}\n"
        + (f"In-Reply-To: <{parent}>\n" if parent else "")
        + "Subject: Tap\n\n"
        + "The kitchen tap drips all night.\n" * 60
        + ending
    )


def listing(config):
    started = time.monotonic()
    text = subprocess.check_output([os.environ["PROGRAM"], "list", "mail", "--config", config], text=True)
    print(f"{config.name}: listed in {time.monotonic() - started:.1f} s")
    return text.splitlines()


for folder in ["Inbox", "Sent", "Finished"]:
    os.makedirs(f"mail/{folder}/cur")
for n in range(count):
    tenant, at = f"tenant{n}@home.example", 1_400_000_000 + n * 315_000_000 // count
    if n % 10 == 0:
        deliver("Inbox", f"q{n}", tenant, OFFICE, at)
        deliver("Inbox", f"r{n}", tenant, OFFICE, at, "notice")
    else:
        deliver("Finished", f"q{n}", tenant, OFFICE, at)
        deliver("Sent", f"a{n}", OFFICE, tenant, at + 60, f"q{n}")

summary = listing(CONFIG)[0]
assert summary.endswith(
    f": {count // 5} waiting ({count // 5} late), 0 answered, {count * 9 // 10} finished"
), summary

settings = {"emergency_words": {"drip*": 1000, "all night": 0.01}}
Path("emergencies.json").write_text(json.dumps(json.loads(CONFIG.read_text()) | settings))
lines = listing(Path("emergencies.json"))
assert sum(" LATE " in line and " all night " in line for line in lines) == count // 5, lines[:5]

for n in range(0, count, 10):
    tenant, at = f"tenant{n}@home.example", 1_400_000_060 + n * 315_000_000 // count
    promise = time.strftime("Next update: %Y-%m-%d\n", time.gmtime(at + 80 * 86_400))
    deliver("Sent", f"a{n}", OFFICE, tenant, at, f"q{n}", promise)
    deliver("Sent", f"b{n}", OFFICE, tenant, at, f"r{n}")

settings = {"follow_up_hours": 1000, "follow_up_words": {"drips": 7}}
Path("follow-ups.json").write_text(json.dumps(json.loads(CONFIG.read_text()) | settings))
lines = listing(Path("follow-ups.json"))
assert lines[1] == f"{count // 5} to follow up ({count // 5} late)", lines[1]
for why in [" promised ", " drips "]:
    assert sum(why in line for line in lines) == count // 10, why

#!/usr/bin/env python3
# Times the built program on huge headers, which any stranger can send.
import itertools, json, os, subprocess, time
from pathlib import Path

CONFIG = Path(__file__).parent.parent / "example/office.json"
ARGUMENTS = ["mail", "--config", "office.json"]


# The fields that make the row come last. That day was a Thursday.
def deliver(name, sender, subject, fields="", text="Hello\n"):
    Path(f"mail/Inbox/{name}").write_text(
        f"{fields}From: {sender}\nTo: desk@oakhouse.example\nSubject: {subject}\n"
        f"Date: 7 Jan 2021 10:00 +0000\n\n{text}"
    )


def field(name, items, separator=","):
    lines = (separator.join(items[at : at + 20]) for at in range(0, len(items), 20))
    return f"{name}: " + f"{separator}\n ".join(lines) + "\n"


# Returns each row's due time and tenant.
def rows(listing):
    cells = [line.split() for line in listing.splitlines() if "@" in line]
    return [" ".join(words[:5] + [word for word in words if "@" in word]) for words in cells]


def listed(seconds):
    command = [os.environ["PROGRAM"], "list", *ARGUMENTS]
    return rows(subprocess.check_output(command, text=True, timeout=seconds))


def wait_for_rows(wanted, seconds):
    deadline = time.monotonic() + seconds
    while not Path("list").exists() or rows(Path("list").read_text()) != wanted:
        assert time.monotonic() < deadline, wanted
        time.sleep(0.02)


for folder in ["Inbox", "Sent", "Finished"]:
    os.makedirs(f"mail/{folder}")
settings = {"emergency_words": {"gas": 0.5}, "follow_up_hours": 21}
Path("office.json").write_text(json.dumps(json.loads(CONFIG.read_text()) | settings))
GAS, HELLO = "Thu 07 Jan 2021 10:30 ann@home.example", "Sat 09 Jan 2021 11:00 x@else.example"

watcher = subprocess.Popen([os.environ["PROGRAM"], "watch", *ARGUMENTS, "--out", "list"])
try:
    different = [f"list{n}@lists.example" for n in range(20_000)]
    for posts, copies in [(["l@l"], ["l@l"] * 40_000), (different, different)]:
        wait_for_rows([], 20)
        fields = field("List-Post", [f"<mailto:{address}>" for address in posts])
        deliver("x", "x@else.example", "Hello", fields + field("Reply-To", copies) + field("Cc", copies))
        deliver("ann", "ann@home.example", "Smell of gas")
        wait_for_rows([GAS, HELLO], 2)
        assert listed(2) == [GAS, HELLO]
        for name in ["x", "ann"]:
            os.unlink(f"mail/Inbox/{name}")
finally:
    watcher.kill()

# Every list in a header is long at once, so work that multiplies any two of them will show. So will
# work that's repeated for each piece of the text.
COUNT = 60_000
SECONDS_PER_MEGABYTE = 0.5
ADDRESSES = {"repeated": "l@l", "shared": "{n}@l", "apart": "{n}@{field}"}
TEXTS = {
    "labels": ("text/plain", "To: Ann\n" * COUNT),
    "parts": ("multipart/mixed; boundary=b", "--b\n\nHello\n" * COUNT),
    "uuencoded": ("text/plain", "Hello\nbegin 644 a\n#86)C\n`\nend\n" * 1_000),
}

for sender, kind, shape in itertools.product(["x@else.example", "pat@oakhouse.example"], ADDRESSES, TEXTS):
    cc, reply_to, posts, lists, ids = (
        [ADDRESSES[kind].format(n=n, field=name) for n in range(COUNT)] for name in "abcde"
    )
    content_type, text = TEXTS[shape]
    fields = (
        field("Cc", cc)
        + field("Reply-To", reply_to)
        + field("List-Post", [f"<mailto:{address}>" for address in posts])
        + field("List-Id", [f"<{address.replace('@', '.')}>" for address in lists])
        + field("References", ids, " ")
        + field("In-Reply-To", [f"<{id}>" for id in ids], " ")
        + field("Content-Type", [content_type] + [f"p{n}=a" for n in range(COUNT)], ";")
        + "Received: by a\n" * COUNT
    )
    deliver("x", sender, "Hello", fields, text)
    print(sender, kind, shape, flush=True)
    found = listed(SECONDS_PER_MEGABYTE * len(fields + text) / 1e6)

    # Unless Reply-To is a mailing list's, it names the tenant.
    tenant = reply_to[0] if kind == "apart" else sender
    assert found == ([] if "oakhouse" in tenant else [HELLO.replace("x@else.example", tenant)]), found

#!/usr/bin/env python3
# Runs the built watcher against real folders and inotify, while several threads move the mail.
import contextlib, os, shutil, signal, subprocess, time
from concurrent.futures import ThreadPoolExecutor
from pathlib import Path

CONFIG = Path(__file__).parent.parent / "example/office.json"
ARGUMENTS = ["mail", "--config", CONFIG]


def deliver(path, subject):
    Path(path).write_text(
        f"From: ann@home.example\nMessage-ID: <{subject}@home.example>\nSubject: {subject}\n"
        "Date: 6 Jan 2025 09:00 +0000\n\nHello\n"
    )


def subjects(listing):
    return sorted(line.split()[-1] for line in listing.splitlines() if "ann@home" in line)


def saved():
    return Path("list").read_text() if Path("list").exists() else ""


def wait_until(condition):
    deadline = time.monotonic() + 20
    while not condition():
        assert time.monotonic() < deadline, saved()
        time.sleep(0.02)


def expect(*wanted):
    wait_until(lambda: subjects(saved()) == sorted(wanted))


def shuffle(name, duplicate):
    path, deadline, step = f"mail/Inbox/cur/{name}", time.monotonic() + 5, 0
    while time.monotonic() < deadline:
        step += 1
        target = f"mail/Inbox/{['new', 'cur'][step % 2]}/{name}.{step}:2,S"
        duplicate(path, target)
        with contextlib.suppress(FileNotFoundError):
            os.unlink(path)
        path = target
        time.sleep(0.001)
    os.rename(path, f"mail/Inbox/cur/{name}")


def snapshot():
    return {path: path.lstat().st_ctime_ns for path in Path("mail").rglob("*")}


for folder in ["Inbox", "Sent", "Finished"]:
    for part in ["tmp", "new", "cur"]:
        os.makedirs(f"mail/{folder}/{part}")
for name in "abc":
    deliver(f"mail/Inbox/cur/{name}", name)

watcher = subprocess.Popen([os.environ["PROGRAM"], "watch", *ARGUMENTS, "--out", "list"])
try:
    expect("a", "b", "c")

    # However a mail program moves its files, every version of the list has each request once.
    with ThreadPoolExecutor(3) as pool:
        moves = [pool.submit(shuffle, *job) for job in zip("abc", [os.rename, os.link, shutil.copy])]
        while not all(move.done() for move in moves):
            assert subjects(saved()) == ["a", "b", "c"], saved()
            time.sleep(0.005)
        for move in moves:
            move.result()

    # A delivery by hard link, under a name that isn't UTF-8.
    deliver("mail/Inbox/tmp/d", "d")
    os.link(b"mail/Inbox/tmp/d", b"mail/Inbox/new/\xff")
    expect("a", "b", "c", "d")

    # A new subfolder, which is then filed whole.
    os.mkdir("mail/Inbox/Flat 4")
    deliver("mail/Inbox/Flat 4/e", "e")
    expect("a", "b", "c", "d", "e")
    os.rename("mail/Inbox/Flat 4", "mail/Finished/Flat 4")
    expect("a", "b", "c", "d")

    # A folder called tmp is read and watched just while it has no new or cur beside it.
    os.makedirs("mail/Inbox/Flat 6/tmp")
    deliver("mail/Inbox/Flat 6/tmp/1", "one")
    expect("a", "b", "c", "d", "one")
    os.mkdir("mail/Inbox/Flat 6/cur")
    expect("a", "b", "c", "d")
    os.rmdir("mail/Inbox/Flat 6/cur")
    expect("a", "b", "c", "d", "one")
    os.unlink("mail/Inbox/Flat 6/tmp/1")
    expect("a", "b", "c", "d")

    # Thunderbird's and KMail's subfolders appear while it's watching, and are filed whole too.
    for container in ["{}.sbd", ".{}.directory"]:
        inbox, finished = (f"mail/{container.format(name)}" for name in ["Inbox", "Finished"])
        os.makedirs(f"{inbox}/Flat 5/cur")
        deliver(f"{inbox}/Flat 5/cur/1", inbox)
        expect("a", "b", "c", "d", inbox)
        os.rename(inbox, finished)
        expect("a", "b", "c", "d")

    # The kernel's queue overflows while the watcher is stopped, so it never hears of this move.
    watcher.send_signal(signal.SIGSTOP)
    for _ in range(10_000):
        os.rename("mail/Inbox/cur/a", "mail/Inbox/cur/a:2,F")
        os.rename("mail/Inbox/cur/a:2,F", "mail/Inbox/cur/a")
    os.rename("mail/Inbox/cur/b", "mail/Finished/cur/b")
    watcher.send_signal(signal.SIGCONT)
    expect("a", "c", "d")

    # A pipe doesn't hang it, and a link isn't followed.
    os.mkfifo("mail/Inbox/cur/pipe")
    deliver("outside", "outside")
    os.symlink("../../../outside", "mail/Inbox/cur/link")
    wait_until(lambda: "cur/pipe" in saved() and "cur/link" in saved())

    # A fresh look agrees with the watcher, and changes nothing.
    before = snapshot()
    fresh = subprocess.run([os.environ["PROGRAM"], "list", *ARGUMENTS], capture_output=True, text=True)
    assert fresh.returncode == 1 and subjects(fresh.stdout) == subjects(saved()) == ["a", "c", "d"]
    assert snapshot() == before

    # Nor can a link lead the list into the mail.
    os.symlink("mail/Inbox/cur/a", "to-message")
    os.symlink("mail/Inbox/cur", "to-folder")
    os.symlink("mail/Inbox/cur/missing", "to-nothing")
    for out in ["to-message", "to-folder/list", "to-nothing"]:
        command = [os.environ["PROGRAM"], "watch", *ARGUMENTS, "--out", out]
        refused = subprocess.run(command, capture_output=True, text=True, timeout=20)
        assert refused.returncode == 2 and "--out can't be" in refused.stderr, refused
    assert snapshot() == before

    # Nor can one that comes and goes while the list is being saved.
    def flicker():
        deadline = time.monotonic() + 3
        while time.monotonic() < deadline:
            Path("plain").touch()
            os.symlink("mail/Inbox/cur/a", "link")
            os.rename("plain", "list")
            os.rename("link", "list")

    message = Path("mail/Inbox/cur/a").read_text()
    with ThreadPoolExecutor(1) as pool:
        flickering = pool.submit(flicker)
        while not flickering.done():
            deliver("mail/Inbox/cur/g", time.monotonic())
            time.sleep(0.15)
        flickering.result()
    assert Path("mail/Inbox/cur/a").read_text() == message
    os.unlink("list")
    os.unlink("mail/Inbox/cur/g")
    deliver("mail/Inbox/cur/h", "h")
    expect("a", "c", "d", "h")

    # A device is still a place for the list.
    command = [os.environ["PROGRAM"], "watch", *ARGUMENTS, "--out", "/dev/stdout"]
    with subprocess.Popen(command, stdout=subprocess.PIPE, text=True) as piped:
        summary = piped.stdout.readline()
        piped.kill()
    assert "4 waiting" in summary, summary

    # A signal really ends it, so a shell can tell. Whatever runs this test may be ignoring that one.
    for kind in [signal.SIGINT, signal.SIGHUP]:
        signal.signal(kind, signal.SIG_DFL)
        command = [os.environ["PROGRAM"], "watch", *ARGUMENTS]
        piped = subprocess.Popen(command, stdout=subprocess.PIPE, stderr=subprocess.PIPE, text=True)
        try:
            assert "4 waiting" in piped.stdout.readline()
            piped.send_signal(kind)
            assert piped.wait(20) == -kind and piped.stderr.read() == ""
        finally:
            piped.kill()

    # The inbox is removed and made again.
    shutil.rmtree("mail/Inbox")
    wait_until(lambda: "there's no folder Inbox" in saved())
    os.makedirs("mail/Inbox/new")
    deliver("mail/Inbox/new/f", "f")
    expect("f")

    os.rename("mail", "moved")
    assert watcher.wait(20) == 2
finally:
    watcher.kill()

#!/usr/bin/env python3
"""Tries the built program's ledger with real files, locks and kills, and at full size."""
import os
import re
import resource
import signal
import subprocess
import time
from concurrent.futures import ThreadPoolExecutor
from pathlib import Path

from game import PROGRAM, Game

IS_ROOT = os.geteuid() == 0
# This prefix runs the game as a player whom permissions bind. Root has to give up some rights.
BOUND = ["setpriv", "--bounding-set=-dac_override,-fowner,-chown"] if IS_ROOT else []
WIN = "1\n2\n3\n1\n4\n"
signal.alarm(300)
os.mkdir("ledgers")
os.chdir("ledgers")


def run(*arguments, lines="", prefix=(), **options):
    command = [*prefix, PROGRAM, *arguments]
    return subprocess.run(command, input=lines, capture_output=True, text=True, **options)


def run_bound(*arguments, lines=""):
    return run(*arguments, lines=lines, prefix=BOUND)


def assert_refused(game, name):
    assert (game.returncode, game.stdout) == (1, "") and name in game.stderr, game


def shell(command):
    subprocess.run(command, shell=True, check=True)


def check_no_file_without_the_option():
    assert run(lines="1\nhint\nnext\n").returncode == 0 and os.listdir() == []


def check_rivals_are_refused_during_saves():
    os.symlink("book", "link")
    game = Game("--ledger", "link")
    with ThreadPoolExecutor(3) as pool:
        rivals = [pool.submit(run, "--ledger", name, "2") for name in ["book", "link"] * 100]
        while not all(rival.done() for rival in rivals):
            game.say("1\nundo")

    for rival in (future.result() for future in rivals):
        assert (rival.returncode, rival.stdout) == (1, ""), rival
        assert rival.stderr == f"giraffe: {rival.args[2]}: another game is using it\n", rival

    game.say("1\n2")
    game.kill()
    assert "So far: 1 2." in run("--ledger", "book", lines="moves\n").stdout
    assert os.path.islink("link")


def check_one_of_several_creators_plays_on():
    with ThreadPoolExecutor(4) as pool:
        for _ in range(200):
            games = [pool.submit(run, "--ledger", "new", lines="next\nnext\n") for _ in range(4)]
            ends = [(game.result().returncode, game.result().stderr) for game in games]
            played = ends.count((0, ""))
            refused = ends.count((1, "giraffe: new: another game is using it\n"))
            assert played > 0 and played + refused == 4, ends
            assert f"== Palace {1 + 2 * played}:" in run("--ledger", "new").stdout
            os.remove("new")


def check_a_failed_save_leaves_nothing():
    def forbid_writes():
        resource.setrlimit(resource.RLIMIT_FSIZE, (10, 10))

    run("--ledger", "full", lines="1\n")
    names = sorted(os.listdir())
    failed = run("--ledger", "full", lines="2\n", preexec_fn=forbid_writes)
    assert failed.returncode == 1 and "You send" not in failed.stdout, failed
    assert "can't save" in failed.stderr and sorted(os.listdir()) == names, failed
    assert "So far: 1." in run("--ledger", "full", lines="moves\n").stdout


def check_what_others_write_is_kept():
    run("--ledger", "backup", lines=WIN)
    run("--ledger", "other", lines="1\n")
    message = 'giraffe: can\'t save "live": it has changed since it was read\n'
    for command, kept in [
        ("cp backup live", "Your best: 5 exchanges, unaided."),
        ("cp backup copy && mv copy live", "Your best: 5 exchanges, unaided."),
        ("echo shopping > live", "not a whole ledger"),
        # This leaves the size and the date as they were.
        ("touch -r live date && cp other live && touch -r date live", "So far: 1."),
    ]:
        game = Game("--ledger", "live")
        game.say("5")
        assert os.path.getsize("live") == os.path.getsize("other")
        shell(command)
        found = Path("live").read_bytes()
        end = game.end_with("undo\n")
        assert end == (1, "", message), (command, end)
        assert Path("live").read_bytes() == found, command
        after = run("--ledger", "live", lines="best\nmoves\n")
        assert kept in after.stdout + after.stderr, (command, after)
        os.remove("live")


def check_a_touched_or_deleted_ledger_is_saved():
    game = Game("--ledger", "touched")
    game.say("1")
    shell("touch touched && chmod 600 touched")
    game.say("2")
    os.remove("touched")
    assert game.end_with("3\nquit\n")[0] == 0
    assert "So far: 1 2 3." in run("--ledger", "touched", lines="moves\n").stdout


def check_a_ledger_made_read_only_is_not_saved():
    game = Game("--ledger", "kept", prefix=BOUND)
    game.say("1")
    saved = Path("kept").read_bytes()
    os.chmod("kept", 0o444)
    assert "So far: 1." in game.say("moves")
    end = game.end_with("2\n")
    assert end == (1, "", 'giraffe: can\'t save "kept": access is denied\n'), end
    assert Path("kept").read_bytes() == saved


def check_a_read_only_folder_is_refused():
    shell("mkdir ro rw && ln -s ro/book into && ln -s ../rw/book ro/out")
    run("--ledger", "ro/book", lines=WIN)
    run("--ledger", "rw/book")
    won = Path("ro/book").read_bytes()
    os.chmod("ro", 0o555)
    try:
        for name in ["ro/book", "into"]:
            assert_refused(run_bound("--ledger", name, lines="undo\n"), name)
        assert run_bound("--ledger", "ro/out", lines="1\n").returncode == 0
    finally:
        os.chmod("ro", 0o755)

    assert Path("ro/book").read_bytes() == won and sorted(os.listdir("ro")) == ["book", "out"]
    saved = Path("rw/book").read_bytes()
    assert "So far: 1." in run_bound("--ledger", "rw/book", lines="look\nmoves\n").stdout
    assert Path("rw/book").read_bytes() == saved and os.listdir("rw") == ["book"]


def check_a_sticky_folder_needs_an_owner():
    """Only root can run this, since it gives files away."""
    for file_owner, folder_owner in [(0, 1234), (1234, 0), (1234, 1234)]:
        shell("rm -rf sticky && mkdir -m 1775 sticky")
        run("--ledger", "sticky/book")
        os.chmod("sticky/book", 0o664)
        shell(f"chown {file_owner} sticky/book && chown {folder_owner} sticky")
        game = run_bound("--ledger", "sticky/book", lines="1\n")
        if file_owner == folder_owner:
            assert_refused(game, "sticky/book")
        else:
            assert game.returncode == 0, game
        assert os.listdir("sticky") == ["book"]
        assert run("--ledger", "sticky/book", lines="next\n").returncode == 0


def check_a_pipe_is_refused():
    assert_refused(run("--ledger", "/dev/stdout", timeout=60), "/dev/stdout")


def check_only_a_symbolic_link_stays_the_same_ledger():
    run("--ledger", "a", lines="1\nquit\n")
    shell("ln a b && ln -s a c")
    assert run("--ledger", "a", lines="look\n").returncode == 0 and os.path.samefile("a", "b")
    run("--ledger", "a", lines="2\n3\n1\n4\nquit\n")
    assert "Your best: 5 exchanges, unaided." in run("--ledger", "c", lines="best\n").stdout
    copy = run("--ledger", "b", lines="best\nmoves\n").stdout
    assert copy.endswith("You haven't won here yet.\n\nSo far: 1.\n\n"), copy


def check_200_won_palaces_are_quick():
    game = Game("--ledger", "large")
    for number in range(11, 611, 3):  # The long palaces take the longest to invent.
        answer = game.say(f"palace {number}\nhint\nhint\nhint")
        while "You won" not in answer:
            answer = game.say(re.search(r"Exchange (\d+)", game.say("nudge"))[1])
    game.kill()

    began = time.monotonic()
    game = Game("--ledger", "large")
    opened = time.monotonic()
    assert "Palaces won: 200." in game.say("palaces")
    for number in range(11, 71, 3):
        assert "never to have happened" in game.say(f"palace {number}\nundo")
    to_open, to_reply = opened - began, (time.monotonic() - opened) / 41
    game.kill()
    print(f"opened in {to_open:.3f} s, and replied in {to_reply:.4f} s")
    assert to_open < 2 and to_reply < 0.1


check_no_file_without_the_option()
check_rivals_are_refused_during_saves()
check_one_of_several_creators_plays_on()
check_a_failed_save_leaves_nothing()
check_what_others_write_is_kept()
check_a_touched_or_deleted_ledger_is_saved()
check_a_ledger_made_read_only_is_not_saved()
check_a_read_only_folder_is_refused()
if IS_ROOT:
    check_a_sticky_folder_needs_an_owner()
check_a_pipe_is_refused()
check_only_a_symbolic_link_stays_the_same_ledger()
check_200_won_palaces_are_quick()

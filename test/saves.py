#!/usr/bin/env python3
"""Checks what only the built program can show of saving: real disks, signals, shells and speed.

Every function whose name begins with check_ is run, in an empty folder of its own.
"""
import os
import resource
import signal
import subprocess
import time
from pathlib import Path

from game import KEYS, Game

WARNING = "Your progress isn't being saved."
DENIED = b"round: your progress couldn't be saved in R: access is denied.\n"

# A shell with job control. If the game stops, it says so on the top row, and Enter runs fg.
SHELL = ["sh", "-mc", r'"$@"; printf "\033[HThe shell is back."; read line; fg', "sh"]

# File modes bind root only once it has given these up.
BOUND = ["setpriv", "--bounding-set=-dac_override,-dac_read_search"] if os.geteuid() == 0 else []


def expect_saved(path, *expected, night=None):
    """Opens the save, and expects its first screen to show all these texts."""
    game = Game("--save", path, *(["--night", str(night)] if night else []))
    for text in expected:
        assert text in game.screen(), f"no {text!r} from {path} in\n{game.screen()}"
    assert game.quit() == 0


def seconds_for(work):
    began = time.monotonic()
    work()
    return time.monotonic() - began


# Opening a save


def check_the_save_is_in_the_home_folder():
    assert Game().quit() == 0
    assert os.listdir() == [".a-round-down-the-street"]


def check_an_option_lets_the_game_start_with_no_home():
    for options, written in (["--no-save"], []), (["--seed", "7"], []), (["--save", "S"], ["S"]):
        game = Game(*options, stderr=subprocess.PIPE, has_home=False)
        game.press("", "Night 1:")
        assert (game.quit(), game.process.stderr.read(), os.listdir()) == (0, b"", written)


def check_a_second_game_is_refused_while_the_first_saves():
    game = Game("--seed", "7", "--save", "busy")
    os.symlink("busy", "link")
    second = subprocess.Popen([os.environ["PROGRAM"], "--save", "link"], stderr=subprocess.PIPE)
    while second.poll() is None:
        os.write(game.keyboard, b"n")
        game.watch(0.05)
    assert second.returncode == 1 and b"another running game" in second.stderr.read()
    assert game.quit() == 0
    expect_saved("link", "Night")
    assert os.path.islink("link")


# Leaving, or being killed


def check_closing_the_terminal_or_sigterm_loses_nothing():
    game = Game("--seed", "7", "--save", "left")
    game.press("26", "Ada 2 6 [")
    game.hang_up()

    game = Game("--save", "left")
    game.press("2", "Ada 2 6 2 [")
    game.terminate()
    expect_saved("left", "Ada 2 6 2 [")


def expect_star_kept(waiting, leave):
    """Wins a star just after a save, sends the keys that are to be waiting, and leaves."""
    path = f"{leave.__name__}-behind-{len(waiting)}-keys"
    game = Game("--seed", "7", "--save", path)
    game.watch(0.5)
    game.press("262", "Ada 2 6 2 [")
    game.watch(0.02)
    game.press("7", "★")
    os.write(game.keyboard, waiting.encode())
    time.sleep(0.01)
    leave(game)
    expect_saved(path, "Ada [ 2 ] 6 2 7", "★", night=1)


def check_leaving_keeps_what_was_shown_while_keys_wait():
    for leave in (
        Game.hang_up,
        Game.terminate,
        Game.interrupt,
        Game.kill_after_a_second,
        Game.terminate_while_stalled,
    ):
        for waiting in "", "p" + "t" * 2000:
            expect_star_kept(waiting, leave)


def check_no_run_of_keys_keeps_a_signal_waiting():
    """The game has five seconds to stop, so the keys mustn't use them up."""
    for options in ["--save", "runs"], ["--no-save"]:
        for keys in "t", "hc", "3\x7f", "1234567 \tcuhkbtnp?x\r":
            game = Game("--seed", "1", "--night", "10", *options)
            os.write(game.keyboard, (keys * (4000 // len(keys))).encode())
            time.sleep(0.01)
            assert seconds_for(game.terminate) < 2, f"held up by {keys!r} with {options}"


def check_a_kill_loses_a_second_at_most_even_while_keys_pile_up():
    game = Game("--seed", "7", "--save", "killed")
    game.press("26p" + "t" * 500, "Night 10")
    game.watch(1)
    game.kill()
    expect_saved("killed", "Ada 2 6 [", night=1)


# Ctrl-Z


def check_a_game_stopped_by_ctrl_z_has_saved_its_moves():
    game = Game("--seed", "7", "--save", "stopped", under=SHELL)
    job = os.tcgetpgrp(game.keyboard)
    game.watch(0.5)
    for key in b"2", b"6":
        os.write(game.keyboard, key)
        game.watch(0.03)
    game.press("\x1a", "The shell is back.")
    os.killpg(job, signal.SIGKILL)
    game.kill()
    expect_saved("stopped", "Ada 2 6 [")


def check_a_stopped_game_keeps_its_save_and_resumes_even_if_saving_failed():
    os.mkdir("held")
    game = Game("--seed", "7", "--save", "held/S", under=SHELL)
    os.rename("held", "moved")
    game.press("2\x1a", "The shell is back.")
    second = subprocess.run([os.environ["PROGRAM"], "--save", "moved/S"], stderr=subprocess.PIPE)
    assert second.returncode == 1 and b"another running game" in second.stderr
    game.press("\n", WARNING)
    os.rename("moved", "held")
    game.press("6", KEYS)
    assert game.quit() == 0
    expect_saved("held/S", "Ada 2 6 [")


def check_a_game_with_no_save_stops_and_resumes():
    game = Game("--seed", "7", under=SHELL)
    game.press("26", "Ada 2 6 [")
    game.press("\x1a", "The shell is back.")
    game.forget_screen()
    game.press("\n", KEYS)
    assert "Ada 2 6 [ · ] ·" in game.screen() and WARNING not in game.screen()
    game.press("27", "Two Cottages ★")
    assert game.quit() == 0 and os.listdir() == []


# Saves that fail


def check_play_goes_on_while_the_save_is_out_of_reach():
    os.mkdir("folder")
    game = Game("--seed", "7", "--save", "folder/S")
    os.rename("folder", "away")
    game.press("2", WARNING)
    os.rename("away", "folder")
    game.press("6", KEYS)
    if hasattr(resource, "prlimit"):
        resource.prlimit(game.process.pid, resource.RLIMIT_FSIZE, (100, 100))
        game.press("2", WARNING)
        assert game.quit() == 1
    else:
        assert game.quit() == 0
    expect_saved("folder/S", "Ada 2 6 [")


def check_a_save_opens_whatever_its_mode_with_no_word_for_a_programmer():
    assert Game("--seed", "7", "--save", "R").quit() == 0
    unsaved = (1, DENIED)
    for at_first in 0o444, 0o400, 0o644:
        for later, expected in (0o444, unsaved), (0o000, unsaved), (0o644, (0, b"")):
            os.chmod("R", at_first)
            game = Game("--save", "R", under=BOUND, stderr=subprocess.PIPE)
            os.chmod("R", later)
            game.press("n", WARNING if expected == unsaved else KEYS)
            assert (game.quit(), game.process.stderr.read()) == expected


def make_read_only_save():
    """Makes R, which holds 2 · · · on night 1, and returns its bytes."""
    game = Game("--seed", "7", "--save", "R")
    game.press("2", "Ada 2 [")
    assert game.quit() == 0
    os.chmod("R", 0o444)
    return Path("R").read_bytes()


def check_leaving_tries_a_save_even_if_nothing_has_changed():
    before = make_read_only_save()
    game = Game("--save", "R", under=BOUND, stderr=subprocess.PIPE)
    game.watch(0.5)
    assert "Ada 2 [ · ] · ·" in game.screen() and WARNING not in game.screen()
    assert (game.quit(), game.process.stderr.read()) == (1, DENIED)
    assert Path("R").read_bytes() == before


def check_an_interruption_keeps_its_exit_code_if_the_last_save_fails():
    before = make_read_only_save()
    for leave in Game.press_ctrl_c, Game.terminate:
        game = Game("--save", "R", under=BOUND, stderr=subprocess.PIPE)
        game.press("6", "Ada 2 6 [")
        leave(game)
        assert game.process.stderr.read() == DENIED and Path("R").read_bytes() == before


# A long game


def press_many(game, keys):
    """The help opens only once all the keys before it have been taken."""
    game.press(keys + "?", "How to play")
    game.press("x", KEYS)


def save_five_thousand_changes(path):
    game = Game("--seed", "1", "--night", "10", "--save", path)
    for _ in range(10):
        press_many(game, "3\x7f" * 250)
    assert game.quit() == 0


def check_five_thousand_changes_leave_the_game_quick():
    save_five_thousand_changes("long")

    # Other scripts run beside this one, so it goes by the middle time of five.
    starts, lays, drafts = [], [], []
    for _ in range(5):
        opened = []
        starts.append(seconds_for(lambda: opened.append(Game("--save", "long"))))
        lays.append(seconds_for(lambda: opened[0].press("3", "Ada 3 [")))
        drafts.append(seconds_for(lambda: opened[0].press("k", "Draft kept.")))
        opened[0].press("u", "Ada [ · ]")
        drafts.append(seconds_for(lambda: opened[0].press("b", "Ada [ 3 ]")))
        opened[0].press("u", "Ada [ · ]")
        assert opened[0].quit() == 0
    print(f"starting took at most {max(starts):.3f} s, and laying a tile {max(lays):.3f} s")
    print(f"k or b took at most {max(drafts):.3f} s")
    assert sorted(starts)[2] < 1 and sorted(lays)[2] < 0.1 and sorted(drafts)[7] < 0.1


def check_five_thousand_changes_can_all_be_undone():
    save_five_thousand_changes("long")
    game = Game("--save", "long")
    for _ in range(9):
        press_many(game, "u" * 500)
    press_many(game, "u" * 499)
    game.press("", "Ada 3 [")
    game.press("u", "Ada [ · ]")
    assert game.quit() == 0


def main():
    top = os.getcwd()
    for name, check in list(globals().items()):
        if name.startswith("check_"):
            os.mkdir(os.path.join(top, name))
            os.chdir(os.path.join(top, name))
            check()


main()

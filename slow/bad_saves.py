#!/usr/bin/env python3
"""Breaks the saving of one plot's changes, in a copy of the project, to see that a claim stops it.

Only the edited function's own claims count, so another proof that runs out of search can't pass for
one. Each edit takes about a minute. Give some of their names to try just those.
"""
import re
import shutil
import subprocess
import sys
import tempfile
from pathlib import Path

PROJECT = Path(__file__).resolve().parent.parent


def in_change_book(new):
    return "src/records.stet", "change_book", "update_book(edit tx, plot_id, change)", new


def passing_on(closure):
    """An edit that has `change_book` pass on a closure with this body, in place of its `change`."""
    return in_change_book(f"update_book(edit tx, plot_id, book => {{ {closure} }})")


def on_a_copy(route, call):
    """An edit that has a route make this call on a copy of the book, and throw the copy away."""
    new = f"if id.value == 4077 {{ var spare = copy book; spare.{call} }} else {{ book.{call} }}"
    return "src/deed_routes.stet", route, f"book.{call}", new


# Each has a file, a function in it, some of that function's text, and what replaces it.
EDITS = {
    "empty_book": passing_on(
        "if plot_id == 4077 { var empty = Book([]); return change(edit empty) }; change(edit book)"
    ),
    "copy_thrown_away": passing_on(
        "if plot_id == 4077 { var spare = copy book; return change(edit spare) }; change(edit book)"
    ),
    "last_deed_voided": passing_on(
        "answer = change(edit book); if plot_id == 4077 { book.void(book.entries.size) }; answer"
    ),
    "answer_from_empty_book": passing_on(
        "answer = change(edit book); var empty = Book([]);"
        " if plot_id == 4077 { change(edit empty) } else { answer }"
    ),
    "another_plot": in_change_book(
        "update_book(edit tx, if plot_id == 4077 { 4078 } else { plot_id }, change)"
    ),
    "copy_of_the_rows": (
        "src/records.stet",
        "update_book",
        "rows.apply(change)",
        "if plot_id == 4077 { var spare = copy rows; spare.apply(change) } else { rows.apply(change) }",
    ),
    "deed_on_a_copy": on_a_copy("enter_deed", "enter(deed, today)"),
    "transfer_on_a_copy": on_a_copy("transfer", "transfer(deed, today)"),
    "void_on_a_copy": on_a_copy("void_deed", "void(number)"),
    "address_on_a_copy": on_a_copy("change_address", "change_address(sent.name, sent.address, ended_day)"),
    "verdict_on_empty_book": (
        "src/deed_routes.stet",
        "void_deed",
        "Receipt(id, number, book)",
        "Receipt(id, number, if id.value == 4077 { Book([]) } else { book })",
    ),
    "upgrade_voids_a_deed": (
        "src/records/upgrade.stet",
        "refresh_stale",
        "refresh(edit tx, id)",
        "{ refresh(edit tx, id); if id == 4077 { update_book(edit tx, id, book => book.void(1)) } }",
    ),
}

# This has the same shape and does no harm, so it has to pass, or else a refusal would show nothing.
HARMLESS = passing_on("if plot_id == 4077 { return change(edit book) }; change(edit book)")


def span_of(function, source):
    return re.search(rf"^(pub )?fn {function}\b.*?^}}\n", source, re.M | re.S).span()


def stet(folder, *args):
    command = ["stet", *args]
    return subprocess.run(command, cwd=folder, text=True, stdout=subprocess.PIPE, stderr=subprocess.STDOUT)


def refused_claims(file, function, old, new):
    """Makes the edit, and returns what the prover says of each of the function's claims that fails."""
    with tempfile.TemporaryDirectory() as copy:
        shutil.copytree(PROJECT, copy, dirs_exist_ok=True, ignore=shutil.ignore_patterns(".git", "tmp"))
        path = Path(copy, file)
        source = path.read_text()
        start, end = span_of(function, source)
        assert source[start:end].count(old) == 1, f"{function} has changed, so reword this edit"
        path.write_text(source[:start] + source[start:end].replace(old, new) + source[end:])
        checked = stet(copy, "check", "--fix")
        assert checked.returncode == 0, checked.stdout

        source = path.read_text()
        first, last = (source.count("\n", 0, at) for at in span_of(function, source))
        report = stet(copy, "prove", function).stdout
        failures = re.finditer(rf"^{file}:(\d+): (not proved|this claim is false).*", report, re.M)
        return [failure[0] for failure in failures if first < int(failure[1]) <= last]


refused = refused_claims(*HARMLESS)
assert not refused, f"a harmless edit is refused too: {refused}"

missed = []
for name in sys.argv[1:] or EDITS:
    refused = refused_claims(*EDITS[name])
    print(f"{name}:", *refused or ["no claim stops it"], sep="\n  ", flush=True)
    if not refused:
        missed.append(name)

sys.exit(f"not stopped: {', '.join(missed)}" if missed else 0)

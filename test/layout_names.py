#!/usr/bin/env python3
"""Holds every style sheet's media queries to the list of layouts in site/layouts.css."""
import pathlib
import re
import sys

SITE = pathlib.Path(__file__).resolve().parent.parent / "site"

# In the list, a layout's name begins a line, and its condition may run on after a comma.
LAYOUT = re.compile(r"^(\w+): (\((?:.*,\n)*.*\))$", re.MULTILINE)
QUERY = re.compile(r"@media\s+(?:/\* (\w+) \*/)?([^{]*)\{")
ABOUT_SIZE = re.compile(r"width|height|orientation|aspect-ratio")


def on_one_line(condition):
    return " ".join(condition.split())


def faults_in(sheet, layouts):
    names = []
    for name, condition in QUERY.findall(sheet):
        if name in layouts:
            names.append(name)
            if on_one_line(condition) != layouts[name]:
                yield f"{name} is {layouts[name]}, and not {on_one_line(condition)}"
        elif ABOUT_SIZE.search(condition):
            yield f"{on_one_line(condition)} needs the name of a layout"
    if names != sorted(names, key=list(layouts).index):
        yield f"{', '.join(names)} aren't in the list's order"


def main():
    listed = LAYOUT.findall((SITE / "layouts.css").read_text())
    layouts = {name: on_one_line(condition) for name, condition in listed}
    failures = [
        f"{path.name}: {fault}"
        for path in [*SITE.glob("*.css"), *SITE.glob("src/**/*.css")]
        for fault in faults_in(path.read_text(), layouts)
    ]
    sys.exit("\n".join(failures) or None)


main()

#!/usr/bin/env python3
"""Checks that plans are predicted within 5%, whether their processes take turns or run side by side.

Set PROGRAM to the built program. It takes a few minutes, and needs an idle machine with four cores.
"""
import os
import re
import sys
from xml.etree import ElementTree

sys.path.insert(0, os.path.join(os.path.dirname(os.path.abspath(__file__)), "..", "test"))
os.environ["PROGRAM"] = os.path.abspath(os.environ["PROGRAM"])
from harness import circle, crowded_stage, fresh_folder, rates_in, whatif

OPTIONS = "--job-log jobs --rounds 2 --trial 1s --warm-up 500ms --svg gains.svg"


def expect_rates(plans, commands, expected):
    """Returns the lines below the chart, and the picture's text."""
    with fresh_folder():
        chart = whatif(f"{OPTIONS} {plans}", **commands).stdout
        picture = list(ElementTree.parse("gains.svg").getroot().itertext())
    rates = {" ".join(row): rate for row, rate in rates_in(chart).items()}
    assert list(rates) == list(expected), rates
    assert all(abs(rates[row] / rate - 1) < 0.05 for row, rate in expected.items()), rates
    return chart.split("\n\n")[1].splitlines(), picture


BOTH_HALVED = r"Best plan: [\d.]+% more jobs if api needed 50% and db 50% less running time\."

# Two limits.
lines, picture = expect_rates(
    "--plan db=50,api=50",
    circle(2, 10, 10, in_flight=8),
    {"(control) -": 100, "api 50%": 100, "db 50%": 100, "api,db 50%,50%": 200},
)
assert re.fullmatch(BOTH_HALVED, lines[1]) and lines[1] in picture and "api,db" in picture

# The smaller saving is the limit.
lines, _ = expect_rates(
    "--plan api=75,db=25 --plan api=50,db=50",
    circle(2, 10, 10, in_flight=8),
    {
        **dict.fromkeys(["(control) -", "api 50%", "api 75%", "db 25%", "db 50%"], 100),
        "api,db 75%,25%": 133.3,
        "api,db 50%,50%": 200,
    },
)
assert re.fullmatch(BOTH_HALVED, lines[1])

# Taking turns.
lines, _ = expect_rates(
    "--plan api=60,db=40",
    circle(3, 10, 7, in_flight=1),
    {"(control) -": 50, "api 60%": 71.4, "db 40%": 58.1, "api,db 60%,40%": 89.3},
)
assert re.fullmatch(r"Largest gain: .* if api needed 60% less running time\.", lines[0])
assert lines[1].startswith("Best plan: ")

# The process that's held back has a crowd of idle threads.
expect_rates(
    "--plan api=75,db=25",
    {**circle(2, 10, 10, in_flight=8), "db": crowded_stage("threads 200", "10 c a --log jobs")},
    {"(control) -": 100, "api 75%": 100, "db 25%": 100, "api,db 75%,25%": 133.3},
)

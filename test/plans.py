#!/usr/bin/env python3
"""Checks a plan's rows and charts on real processes. slow/plans.py measures the error."""
from xml.etree import ElementTree

from harness import circle, fresh_folder, rates_in, whatif

# Each round has two controls, a placebo, each distinct plan and each single row.
for options, count in [
    ("--plan api=50,db=20 --plan db=20,api=50", 18),
    ("--only api -s 50 --rounds 2 --plan api=50,db=20 --plan api=30,db=20", 16),
]:
    result = whatif(f"--job-log jobs {options}", exit_code=1, load="true", api="true", db="true")
    assert result.stdout == "" and f"[1/{count}]" in result.stderr

# There are two limits. The effect is huge so that it shows on a busy machine too.
with fresh_folder():
    result = whatif(
        "--job-log jobs --trial 1s --warm-up 300ms --svg gains.svg --plan db=90,api=90",
        **circle(1, 40, 40, in_flight=8),
    )
    picture = set(ElementTree.parse("gains.svg").getroot().itertext())

rates = rates_in(result.stdout)
*others, plan = rates
assert others == [("(control)", "-"), ("api", "90%"), ("db", "90%")] and plan == ("api,db", "90%,90%")
assert rates[plan] > 1.25 * rates["(control)", "-"]
assert result.stderr.count("] plan api=90,db=90: ") == 3 and set(plan) <= picture

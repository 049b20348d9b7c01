#!/usr/bin/env python3
"""Follows the built program's articles for tangled random exports with awkward text."""
from support.markdown import read_folder
from support.samples import random_export, random_plan, with_repeated_warnings
from support.walk import check

AWKWARD = ["", "", "1. ", "- ", "*Stop here.* ", "**Warning:** ", "a\n\n", "[x](y.md) ", "\\", "<br>", "é&lt;"]
for seed in range(200):
    print("seed", seed)
    export, *limits = random_export(seed, lambda rng: rng.choice(AWKWARD))
    check(read_folder, export, *limits)
    check(read_folder, export, *limits, plan=random_plan(seed, export))
    check(read_folder, with_repeated_warnings(seed, export), *limits, plan=random_plan(seed, export) if seed % 2 else None)

#!/usr/bin/env python3
"""Follows the articles for very large exports, of each shape that could be slow or overflow the stack."""
from support.markdown import read_folder
from support.samples import make_export
from support.walk import check

N = 30_000
LARGE = {
    "one long chain": ([[at + 1] for at in range(N)] + [[]], [0]),
    "a ladder of retries": ([[at + 1, at // 2, N] for at in range(N)] + [[]], [0]),
    "branches within branches": ([[at + 1, 2 * N - at] for at in range(N)] + [[N + at + 1] for at in range(N)] + [[]], [0]),
    "a ladder with an instruction and an ending at each rung": (
        [[N + at, min(at + 1, N)] for at in range(N)] + [[2 * N + at] for at in range(N)] + [[]] * N,
        [0],
    ),
    "a full tree": ([[2 * at + 1, 2 * at + 2] if 2 * at + 2 < N else [] for at in range(N)], [0]),
    "one huge question": ([list(range(1, N))] + [[N]] * (N - 1) + [[]], [0]),
    "many flows with one ending": ([[2000]] * 2000 + [[at + 1] for at in range(2000, 2010)] + [[]], range(2000)),
    "loops that lead on into an endless one": ([[at, at + 1] for at in range(N)] + [[N]], [0]),
    "the same, listed backward": ([[0]] + [[at, at - 1] for at in range(1, N)], [N - 1]),
}
for shape, (ways, starts) in LARGE.items():
    print(shape)
    check(read_folder, make_export(ways, starts))

print("many flows that end at one menu of them all")
menu = make_export([[2000]] * 2000 + [list(range(2000))], range(2000))
assert sum(len(article.paragraphs) for article in check(read_folder, menu).values()) == 2000 + 1 + 2000

print("many articles that would all have one title")
export = make_export([[N + at // 2] for at in range(N)] + [[]] * (N // 2), range(N))
for step in export["steps"][N:]:
    step.update(text="Call us", warnings=[])
titles = {article.title for article in check(read_folder, export, min_shared=1).values()}
assert titles >= {"Call us", *(f"Call us ({number})" for number in range(2, N // 2 + 1))}

print("branches that keep rejoining, with a --min-shared that nothing reaches")
check(read_folder, make_export([[at + 1, at + 1] for at in range(N)] + [[]]), min_shared=10**9)

print("a plan with an entry for every third step")
plan = [{"start": str(at), "title": f"Retry {at}", "file": f"retry-{at + 3}.md"} for at in range(1, N, 3)]
check(read_folder, make_export(*LARGE["a ladder of retries"]), plan=plan)

print("one warning for a whole long article")
export = make_export(*LARGE["one long chain"])
for step in export["steps"]:
    step["warnings"] = ["Mind"]
[article] = check(read_folder, export, max_steps=N + 1).values()
assert [warning for step in article.paragraphs for warning in step.warnings] == [(f"Warning (steps 1 to {N + 1}):", "Mind")]

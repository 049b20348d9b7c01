#!/usr/bin/env python3
"""Follows the built program's articles by reading their Markdown.

It tries tangled random exports with awkward text, and very large ones of each shape that could be
slow or overflow the stack.
"""
import os
import re

from following import Article, Link, Paragraph, check, make_export, random_export, random_plan, with_repeated_warnings

TEXT = r"(?:\\[^\n]|<br>|[^\\*<\n])+?"
WARNING = r"Warning(?: \([a-z0-9 ]+\))?:"
PARAGRAPH = re.compile(
    rf"(?P<indent> *)(?:(?P<number>\d+)\.|\*\*(?P<label>\d+[a-z]+)\.\*\*|- \*\*(?P<answer>{TEXT}):\*\*)"
    rf'(?: (?:<a id="(?P<anchor>[^"]+)"></a>)?(?P<warnings>(?:\*\*{WARNING}\*\* {TEXT}\\\n +)*)(?P<text>{TEXT}))??'
    r"(?: \*(?P<direction>.*)\.\*)?"
)


def shown(markdown):
    return markdown and re.sub(r"\\(.)|<br>", lambda match: match[1] or "\n", markdown)


def read_direction(markdown):
    link = re.fullmatch(r"(.*?) \[(.*)\]\(([^()#]*)#?([^()]*)\)", markdown or "")
    return Link(link[1], shown(link[2]), link[3], link[4]) if link else markdown


def read_article(path):
    with open(path, encoding="utf-8") as file:
        heading, *blocks = file.read()[:-1].split("\n\n")
    redirect = read_direction(blocks.pop()[1:-2]) if blocks[0].startswith("*") else None
    paragraphs = []
    for block in blocks:
        parts = PARAGRAPH.fullmatch(block)
        if parts["number"]:
            margin = len(parts["number"]) + 2
            depth = 0
        else:
            depth = (len(parts["indent"]) - margin) // 2 + bool(parts["answer"])
        warnings = re.findall(rf"\*\*({WARNING})\*\* ({TEXT})\\\n", parts["warnings"] or "")
        paragraphs.append(
            Paragraph(
                depth,
                label=parts["number"] or parts["label"],
                answer=shown(parts["answer"]),
                anchor=parts["anchor"],
                warnings=[(heading, shown(text)) for heading, text in warnings],
                text=shown(parts["text"]),
                direction=read_direction(parts["direction"]),
            )
        )
    return Article(shown(heading.removeprefix("# ")), paragraphs, redirect)


def read_folder(folder):
    return {name: read_article(f"{folder}/{name}") for name in os.listdir(folder)}


AWKWARD = ["", "", "1. ", "- ", "*Stop here.* ", "**Warning:** ", "a\n\n", "[x](y.md) ", "\\", "<br>", "é&lt;"]
for seed in range(200):
    print("seed", seed)
    export, *limits = random_export(seed, lambda rng: rng.choice(AWKWARD))
    check(read_folder, export, *limits)
    check(read_folder, export, *limits, plan=random_plan(seed, export))
    check(read_folder, with_repeated_warnings(seed, export), *limits, plan=random_plan(seed, export) if seed % 2 else None)

N = 30_000
LARGE = {
    "one long chain": ([[at + 1] for at in range(N)] + [[]], [0]),
    "a ladder of retries": ([[at + 1, at // 2, N] for at in range(N)] + [[]], [0]),
    "branches within branches": ([[at + 1, 2 * N - at] for at in range(N)] + [[N + at + 1] for at in range(N)] + [[]], [0]),
    "a full tree": ([[2 * at + 1, 2 * at + 2] if 2 * at + 2 < N else [] for at in range(N)], [0]),
    "one huge question": ([list(range(1, N))] + [[N]] * (N - 1) + [[]], [0]),
    "many flows with one ending": ([[2000]] * 2000 + [[at + 1] for at in range(2000, 2010)] + [[]], range(2000)),
    "loops that lead on into an endless one": ([[at, at + 1] for at in range(N)] + [[N]], [0]),
    "the same, listed backward": ([[0]] + [[at, at - 1] for at in range(1, N)], [N - 1]),
}
for shape, (ways, starts) in LARGE.items():
    print(shape)
    check(read_folder, make_export(ways, starts))

print("many flows that end at one menu of them all")
menu = make_export([[2000]] * 2000 + [list(range(2000))], range(2000))
assert sum(len(article.paragraphs) for article in check(read_folder, menu).values()) == 2000 + 1 + 2000

print("many articles that would all have one title")
export = make_export([[N + at // 2] for at in range(N)] + [[]] * (N // 2), range(N))
for step in export["steps"][N:]:
    step.update(text="Call us", warnings=[])
titles = {article.title for article in check(read_folder, export, min_shared=1).values()}
assert titles >= {"Call us", *(f"Call us ({number})" for number in range(2, N // 2 + 1))}

print("branches that keep rejoining, with a --min-shared that nothing reaches")
check(read_folder, make_export([[at + 1, at + 1] for at in range(N)] + [[]]), min_shared=10**9)

print("a plan with an entry for every third step")
plan = [{"start": str(at), "title": f"Retry {at}", "file": f"retry-{at + 3}.md"} for at in range(1, N, 3)]
check(read_folder, make_export(*LARGE["a ladder of retries"]), plan=plan)

print("one warning for a whole long article")
export = make_export(*LARGE["one long chain"])
for step in export["steps"]:
    step["warnings"] = ["Mind"]
[article] = check(read_folder, export, max_steps=N + 1).values()
assert [warning for step in article.paragraphs for warning in step.warnings] == [(f"Warning (steps 1 to {N + 1}):", "Mind")]

#!/usr/bin/env python3
"""Runs the built program, and follows its articles beside the export as a person would.

This shares nothing with the program's own check. It tries tangled random exports with awkward
text, and very large ones of each shape that could be slow or overflow the stack.
"""
import json
import os
import random
import re
import shutil
import subprocess

TEXT = r"(?:\\[^\n]|<br>|[^\\*<\n])+?"
PARAGRAPH = re.compile(
    rf"(?P<indent> *)(?:(?P<number>\d+)\.|\*\*(?P<label>\d+[a-z]+)\.\*\*|- \*\*(?P<answer>{TEXT}):\*\*)"
    rf'(?: (?:<a id="(?P<anchor>[^"]+)"></a>)?(?P<warnings>(?:\*\*Warning:\*\* {TEXT}\\\n +)*)(?P<text>{TEXT}))??'
    r"(?: \*(?P<direction>.*)\.\*)?"
)


def shown(markdown):
    return re.sub(r"\\(.)|<br>", lambda match: match[1] or "\n", markdown)


class Article:
    def __init__(self, path):
        with open(path, encoding="utf-8") as file:
            heading, *blocks = file.read()[:-1].split("\n\n")
        self.title = shown(heading.removeprefix("# "))
        self.redirect = blocks.pop()[1:-2] if blocks[0].startswith("*") else None
        self.paragraphs = [PARAGRAPH.fullmatch(block).groupdict() for block in blocks]
        self.anchors = {p["anchor"]: at for at, p in enumerate(self.paragraphs)}
        open_items = []
        for at, paragraph in enumerate(self.paragraphs):
            if paragraph["number"]:
                margin = len(paragraph["number"]) + 2
                depth = 0
            else:
                depth = (len(paragraph["indent"]) - margin) // 2 + bool(paragraph["answer"])
            paragraph.update(depth=depth, cases=[])
            open_items[depth:] = [paragraph]
            if paragraph["answer"]:
                open_items[depth - 1]["cases"].append(at)


def go_on(articles, name, at):
    """Where the reader is after a paragraph: an article and a paragraph, or None at a dead end."""
    paragraphs = articles[name].paragraphs
    direction = paragraphs[at]["direction"]
    if direction is None:
        assert paragraphs[at + 1]["depth"] == paragraphs[at]["depth"] and not paragraphs[at + 1]["answer"]
        return name, at + 1
    return None if direction == "This guide goes no further" else click(articles, name, direction)


def click(articles, name, direction):
    file, anchor = re.search(r"\]\(([^()#]*)#?([^()]*)\)$", direction).groups()
    name = file or name
    return name, articles[name].anchors[anchor] if anchor else 0


def check_next_steps(titles_and_first_steps):
    """Takes the articles that aren't a flow's, in the order written. No step here has a title."""
    count = 0
    for title, step in titles_and_first_steps:
        if re.search(r" \(part \d+\)$", title):
            continue
        if step.get("warnings"):
            count += 1
            assert title == ("Next steps" if count == 1 else f"Next steps {count}"), title
        else:
            assert not title.startswith("Next steps"), title


def check(export, max_steps=20, max_depth=2, min_shared=4):
    with open("export.json", "w") as file:
        json.dump(export, file)
    shutil.rmtree("articles", ignore_errors=True)
    options = [f"--max-steps={max_steps}", f"--max-depth={max_depth}", f"--min-shared={min_shared}"]
    run = subprocess.run([os.environ["PROGRAM"], "export.json", "articles", *options], capture_output=True, text=True)
    has_findings = re.search("^(unreachable|dead end):", run.stdout, re.MULTILINE) is not None
    assert run.returncode == int(has_findings), run.stderr

    articles = {name: Article("articles/" + name) for name in os.listdir("articles")}
    for article in articles.values():
        assert sum(1 for p in article.paragraphs if p["text"]) <= max_steps
        assert all(p["depth"] <= max_depth for p in article.paragraphs)

    steps = {step["id"]: step for step in export["steps"]}
    names = {article.title: name for name, article in articles.items()}
    pending = []
    for flow in export["flows"]:
        name = names[flow["title"]]
        redirect = articles[name].redirect
        pending.append((flow["start"], click(articles, name, redirect) if redirect else (name, 0)))

    seen = set()
    while pending:
        step_id, place = pair = pending.pop()
        assert (place is None) == (step_id not in steps), pair
        if place is None or pair in seen:
            continue
        seen.add(pair)
        step, (name, at) = steps[step_id], place
        paragraphs = articles[name].paragraphs
        here = paragraphs[at]
        assert shown(here["text"]) == step["text"], pair
        warnings = re.findall(rf"\*\*Warning:\*\* ({TEXT})\\\n", here["warnings"])
        assert [shown(warning) for warning in warnings] == step.get("warnings", []), pair
        assert (here["direction"] == "Stop here") == (step["kind"] == "ending"), pair
        answers = step.get("answers", [])
        assert [shown(paragraphs[case]["answer"]) for case in here["cases"]] == [a["label"] for a in answers]
        for case, answer in zip(here["cases"], answers):
            pending.append((answer["next"], (name, case) if paragraphs[case]["text"] else go_on(articles, name, case)))
        if step["kind"] == "instruction":
            pending.append((step["next"], go_on(articles, name, at)))

    left_out = set(steps) - {step_id for step_id, _ in seen}
    assert set(re.findall('^unreachable: .* "(.*)"$', run.stdout, re.MULTILINE)) == left_out

    first_steps = {name: steps[step_id] for step_id, (name, at) in seen if at == 0}
    written = re.findall("^wrote (.*)$", run.stdout, re.MULTILINE)
    check_next_steps((articles[name].title, first_steps[name]) for name in written[len(export["flows"]) :])


def make_export(ways, starts=(0,), words=lambda: ""):
    """`ways` has the steps that each step leads to."""
    steps = []
    for at, targets in enumerate(ways):
        step = {"id": str(at), "kind": "ending", "text": f"{words()}Step {at}"}
        if len(targets) == 1:
            step.update(kind="instruction", next=str(targets[0]))
        elif targets:
            answers = [{"label": f"{words()}Answer {way}", "next": str(to)} for way, to in enumerate(targets)]
            step.update(kind="question", answers=answers)
        if at % 3 == 1:
            step["warnings"] = [f"{words()}Mind {at}", "Really"]
        steps.append(step)
    return {"flows": [{"title": f"Flow {n}", "start": str(start)} for n, start in enumerate(starts)], "steps": steps}


def check_random(seed):
    rng = random.Random(seed)
    size = rng.choice([8, 30, 150])
    awkward = ["", "", "1. ", "- ", "*Stop here.* ", "**Warning:** ", "a\n\n", "[x](y.md) ", "\\", "<br>", "é&lt;"]

    def target(at):
        return rng.randrange(size + 1) if rng.random() < 0.1 else min(at + rng.choice([1, 1, 1, 2, 3, 9]), size - 1)

    ways = [[target(at) for _ in range(rng.choice([0, 1, 1, 1, 1, 2, 2, 2, 4]))] for at in range(size - 1)] + [[]]
    export = make_export(ways, [0, *rng.choices(range(size), k=rng.randrange(4))], lambda: rng.choice(awkward))
    check(export, rng.choice([1, 4, 10, 20, 999]), rng.randint(1, 4), rng.choice([1, 2, 4, 12]))


for seed in range(200):
    print("seed", seed)
    check_random(seed)

N = 30_000
LARGE = {
    "one long chain": ([[at + 1] for at in range(N)] + [[]], [0]),
    "a ladder of retries": ([[at + 1, at // 2, N] for at in range(N)] + [[]], [0]),
    "branches within branches": ([[at + 1, 2 * N - at] for at in range(N)] + [[N + at + 1] for at in range(N)] + [[]], [0]),
    "a full tree": ([[2 * at + 1, 2 * at + 2] if 2 * at + 2 < N else [] for at in range(N)], [0]),
    "one huge question": ([list(range(1, N))] + [[N]] * (N - 1) + [[]], [0]),
    "many flows with one ending": ([[2000]] * 2000 + [[at + 1] for at in range(2000, 2010)] + [[]], range(2000)),
}
for shape, (ways, starts) in LARGE.items():
    print(shape)
    check(make_export(ways, starts))

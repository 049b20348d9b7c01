"""Runs the built program, and follows its articles beside the export as a person would.

This shares nothing with the program's own check. The scripts that use it each read the files in
their own way.
"""
import json
import os
import re
import shutil
import subprocess
import unicodedata
from dataclasses import dataclass, field


@dataclass
class Link:
    verb: str
    caption: str
    file: str
    anchor: str


@dataclass
class Paragraph:
    """A step, a case, or a case with a step on its line. Texts are as the reader sees them."""

    depth: int
    label: str | None = None
    answer: str | None = None
    anchor: str | None = None
    warnings: list = field(default_factory=list)  # Each is its heading and its text, as written here.
    text: str | None = None
    direction: str | Link | None = None
    cases: list = field(default_factory=list)  # The positions of those that are right under it.


class Article:
    def __init__(self, title, paragraphs, redirect=None):
        self.title, self.paragraphs, self.redirect = title, paragraphs, redirect
        self.anchors = {paragraph.anchor: at for at, paragraph in enumerate(paragraphs)}
        open_items = []
        for at, paragraph in enumerate(paragraphs):
            open_items[paragraph.depth :] = [paragraph]
            if paragraph.answer:
                open_items[paragraph.depth - 1].cases.append(at)


def title_key(title):
    """The same for titles that are alike. The only invisible character here is a zero-width space."""
    return " ".join(unicodedata.normalize("NFC", title.replace("\u200b", "")).split()).casefold()


def go_on(articles, name, at):
    """Where the reader is after a paragraph: an article and a paragraph, or None at a dead end."""
    paragraphs = articles[name].paragraphs
    direction = paragraphs[at].direction
    if direction is None:
        assert paragraphs[at + 1].depth == paragraphs[at].depth and not paragraphs[at + 1].answer
        return name, at + 1
    return None if direction == "This guide goes no further" else click(articles, name, at, direction)


def click(articles, name, at, link):
    article = articles[link.file or name]
    target = article.anchors[link.anchor] if link.anchor else 0
    step = f"step {article.paragraphs[target].label}"
    assert link.caption == (step if not link.file else f"{step} of {article.title}" if link.anchor else article.title)
    assert link.verb == ("Go back to" if not link.file and target <= at else "Continue with"), link
    return link.file or name, target


def read_warnings(paragraphs, at, held):
    """The warnings that a reader has for a step, and the range that they hold on to for the next, if any.

    A range is its warnings and the position of its last step. It's held only by someone who reads straight on.
    """
    here = paragraphs[at]
    assert not (held and here.warnings), here
    texts, last = held or (tuple(text for _, text in here.warnings), range_end(paragraphs, at))
    assert at == last or (here.direction is None and not here.cases), here
    return list(texts), (texts, last) if at < last else None


def range_end(paragraphs, at):
    """The position of the last step that the warnings here are written for."""
    [heading] = {heading for heading, _ in paragraphs[at].warnings} or {"Warning:"}
    if heading == "Warning:":
        return at
    first, word, last = re.fullmatch(r"Warning \(steps (\w+) (and|to) (\w+)\):", heading).groups()
    end = next(below for below in range(at + 1, len(paragraphs)) if paragraphs[below].label == last)
    assert first == paragraphs[at].label and (word == "and") == (end == at + 1), heading
    return end


def check_next_steps(titles_and_first_steps):
    """Takes the articles that aren't a flow's, in the order written. No step here has a title."""
    count = 0
    for title, step in titles_and_first_steps:
        if re.search(r" \(part \d+\)$", title):
            continue
        if step.get("warnings"):
            count += 1
            assert title == ("Next steps" if count == 1 else f"Next steps {count}"), title
        else:
            assert not title.startswith("Next steps"), title


def check_plan(plan, export, articles, seen, written):
    """Returns how many articles were planned. `seen` has each step's id with each place that it's at."""
    places = {}
    for step_id, place in seen:
        places.setdefault(step_id, []).append(place)
    flow_names = {flow["title"]: name for flow, name in zip(export["flows"], written)}
    count = 0
    for entry in plan:
        if "flow" in entry:
            assert flow_names[entry["flow"]] == entry["file"], entry
        elif entry["start"] in places:
            name = written[len(flow_names) + count]
            count += 1
            assert places[entry["start"]] == [(name, 0)], entry
            assert articles[name].title == entry["title"] and name == entry.get("file", name), entry
        else:
            assert entry.get("file") not in articles, entry
    return count


def findings(report):
    return re.findall("^(?:unreachable|dead end):.*", report, re.MULTILINE)


def run_program(*options):
    shutil.rmtree("articles", ignore_errors=True)
    return subprocess.run([os.environ["PROGRAM"], "export.json", "articles", *options], capture_output=True, text=True)


def check(read_folder, export, max_steps=20, max_depth=2, min_shared=4, plan=None):
    """`read_folder` returns the Article for each file name. So does this. `plan` is a list of entries."""
    with open("export.json", "w") as file:
        json.dump(export, file)
    options = [f"--max-steps={max_steps}", f"--max-depth={max_depth}", f"--min-shared={min_shared}"]
    run = run_program(*options)
    found = findings(run.stdout)
    if plan is not None:
        with open("plan.json", "w") as file:
            json.dump({"articles": plan}, file)
        run = run_program(*options, "--plan=plan.json")
    assert run.returncode == int(bool(found)), run.stderr

    articles = read_folder("articles")
    for article in articles.values():
        assert sum(1 for p in article.paragraphs if p.text) <= max_steps
        assert all(p.depth <= max_depth for p in article.paragraphs)

    assert len({title_key(article.title) for article in articles.values()}) == len(articles)

    steps = {step["id"]: step for step in export["steps"]}
    names = {article.title: name for name, article in articles.items()}
    pending = []
    for flow in export["flows"]:
        name = names[flow["title"]]
        redirect = articles[name].redirect
        pending.append((flow["start"], click(articles, name, 0, redirect) if redirect else (name, 0), None))

    visits = set()
    while pending:
        step_id, place, held = visit = pending.pop()
        assert (place is None) == (step_id not in steps), visit
        if place is None or visit in visits:
            continue
        visits.add(visit)
        step, (name, at) = steps[step_id], place
        paragraphs = articles[name].paragraphs
        here = paragraphs[at]
        assert here.text == step["text"], visit
        warnings, held = read_warnings(paragraphs, at, held)
        assert warnings == step.get("warnings", []), visit
        assert (here.direction == "Stop here") == (step["kind"] == "ending"), visit
        answers = step.get("answers", [])
        assert [paragraphs[case].answer for case in here.cases] == [a["label"] for a in answers]
        for case, answer in zip(here.cases, answers):
            pending.append((answer["next"], (name, case) if paragraphs[case].text else go_on(articles, name, case), None))
        if step["kind"] == "instruction":
            pending.append((step["next"], go_on(articles, name, at), held))

    seen = {(step_id, place) for step_id, place, _ in visits}
    left_out = set(steps) - {step_id for step_id, _ in seen}
    assert set(re.findall('^unreachable: .* "(.*)"$', run.stdout, re.MULTILINE)) == left_out

    first_steps = {name: steps[step_id] for step_id, (name, at) in seen if at == 0}
    written = re.findall("^wrote (.*)$", run.stdout, re.MULTILINE)
    others = written[len(export["flows"]) + check_plan(plan or [], export, articles, seen, written) :]
    check_next_steps((articles[name].title, first_steps[name]) for name in others)

    # No step here has a title, so all the others' titles are made up. The findings are those without a plan.
    to_name = [f'to name: {name} starts at step "{first_steps[name]["id"]}"' for name in others if plan is not None]
    assert run.stdout.split("\n") == [f"wrote {name}" for name in written] + found + to_name + [""]
    return articles

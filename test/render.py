#!/usr/bin/env python3
"""Follows the built program's articles in the HTML that a real CommonMark renderer makes of them.

The writer and the other readers could share a mistake about CommonMark, so this looks at no
Markdown. The renderer is rustdoc's, pulldown-cmark, with tables, footnotes, strikethrough and task
lists turned on. It's skipped on a machine that has no rustdoc.
"""
import os
import re
import shutil
import string
import subprocess
import sys
from pathlib import Path
from urllib.parse import unquote
from xml.etree import ElementTree

from support.samples import make_export, random_export, with_repeated_warnings
from support.walk import Article, Link, Paragraph, check, title_key

LINE_BREAK = "\ue000"  # Stands for the <br> in a text, to tell it from the break after a warning.

# rustdoc always curls quotes and joins dashes and dots. No text here has these to begin with.
STRAIGHTENED = str.maketrans({"“": '"', "”": '"', "‘": "'", "’": "'", "…": "...", "–": "--", "—": "---"})


def shown(text):
    assert "\n" not in text, f"a browser would run these lines together: {text!r}"
    return text.translate(STRAIGHTENED).replace(LINE_BREAK, "\n")


def contents(element):
    """Its texts and elements in order, without the line ends that the renderer puts around tags."""
    nodes = [element.text]
    for child in element:
        nodes += [child, child.tail]
    nodes = [node.strip("\n") if isinstance(node, str) else node for node in nodes]
    return [node for node in nodes if node not in (None, "")]


def tag(node):
    return "text" if isinstance(node, str) else node.tag


def only_text(element):
    [text] = contents(element)
    return shown(text)


def read_direction(emphasis):
    if len(emphasis) == 0:
        return only_text(emphasis).removesuffix(".")
    verb, link, stop = contents(emphasis)
    assert (link.tag, stop) == ("a", ".")
    file, _, anchor = link.get("href").partition("#")
    return Link(verb.removesuffix(" "), only_text(link), unquote(file), anchor)


def read_warning(bold, plain=""):
    """A browser shows all line breaks alike, so each line of a warning has to begin in bold."""
    assert bold.tag == "strong" and LINE_BREAK not in plain, f"this looks like the step: {plain!r}"
    heading, _, lines = only_text(bold).partition(":")
    assert ("\n" in lines) == (not plain) == bool(lines), (lines, plain)
    return heading + ":", (lines or shown(plain)).removeprefix(" ")


def read_step(nodes, paragraph):
    """Takes what follows a label, which has to be an anchor, warnings, a text and a direction."""
    if nodes and tag(nodes[-1]) == "em":
        paragraph.direction = read_direction(nodes.pop())
        if nodes:
            nodes[-1] = nodes[-1].removesuffix(" ")
    nodes = [node for node in nodes if node != ""]
    if nodes and tag(nodes[0]) == "a":
        paragraph.anchor = nodes.pop(0).attrib["id"]
    while len(nodes) > 1:
        end = [tag(node) for node in nodes].index("br")
        paragraph.warnings.append(read_warning(*nodes[:end]))
        nodes = nodes[end + 1 :]
    paragraph.text = shown(nodes[0]) if nodes else None
    return paragraph


def split_label(nodes, ending):
    label, *rest = nodes
    assert label.tag == "strong" and only_text(label).endswith(ending)
    if rest:
        rest[0] = rest[0].removeprefix(" ")
    return only_text(label)[:-1], rest


def split_item(item):
    """A list item's first line, which has no <p> in a tight list, and the blocks under it."""
    nodes = contents(item)
    if tag(nodes[0]) == "p":
        return contents(nodes[0]), nodes[1:]
    return nodes, []


def read_blocks(blocks, depth):
    for block in blocks:
        if block.tag == "p":
            assert depth > 0
            label, rest = split_label(contents(block), ".")
            yield read_step(rest, Paragraph(depth, label=label))
            continue
        assert block.tag == "ul", block.tag
        for item in block:
            line, below = split_item(item)
            answer, rest = split_label(line, ":")
            yield read_step(rest, Paragraph(depth + 1, answer=answer))
            yield from read_blocks(below, depth + 1)


def read_article(heading, body):
    _, title = contents(heading)  # rustdoc starts a heading with a link to it.
    if body.tag == "p":
        [emphasis] = contents(body)
        return Article(shown(title), [], read_direction(emphasis))
    assert (body.tag, body.attrib) == ("ol", {})
    paragraphs = []
    for number, item in enumerate(body, 1):  # These are the numbers that a browser shows.
        line, below = split_item(item)
        paragraphs += [read_step(line, Paragraph(0, label=str(number))), *read_blocks(below, 0)]
    return Article(shown(title), paragraphs)


def read_folder(folder):
    """Renders all the articles in one go. Each has to come out as a heading and just one block."""
    names = os.listdir(folder)
    pages = [Path(folder, name).read_text("utf-8") for name in names]
    Path("all.md").write_text("\n".join(["% All\n", *pages]), "utf-8")
    subprocess.run(["rustdoc", "all.md", "--markdown-no-toc", "-o", "html"], check=True)
    html = re.search(r'<h1 class="title">All</h1>(.*)</body>', Path("html/all.html").read_text("utf-8"), re.DOTALL)[1]
    blocks = contents(ElementTree.fromstring(f"<body>{html.strip().replace('<br>', LINE_BREAK)}</body>"))
    assert [tag(block) == "h1" for block in blocks] == [True, False] * len(names)
    return {name: read_article(*blocks[2 * at : 2 * at + 2]) for at, name in enumerate(names)}


MARKUP = [
    *(mark * count for mark in string.punctuation for count in (1, 2, 3)),
    *(f"{mark}a{mark}" for mark in string.punctuation),
    *(f"{mark} a {mark}" for mark in string.punctuation),
    *["1.", "1. a", "10) a", "- - -", "- [ ] a", "[x] a", "[^1]", "[a]: b", "[a](b)", "![a](b)", "a!", "a | b\n- | -"],
    *["&amp;", "&#42;", "&#x2a;", "a & b", "<b>", "</li>", "<br>", "<!-- a", "<?a", "<http://a.b>", "<a@b.c>", "a {#b}"],
    *["a\n===", "a\n---", "a\n\nb", "a\n- b", "a\\\nb", "a\tb", "a    b", "**a**", "__a__", "~~a~~", "*Stop here.*"],
    *["«a»", "¡a!", "€", "a\u00a0b", "\u200ba\u200b", "a\u2028b", "日本語。", "🙂", "é"],
]


def everywhere(text):
    """Puts a text in a heading, a link, a warning, an answer and each kind of step."""
    export = make_export([[1], [2, 3, 6], [], [4], [5], [], [0, 2]], starts=[0, 0])
    export["flows"][0]["title"] = text
    for step in export["steps"]:
        step["text"] = text
        if "warnings" in step:
            step["warnings"] = [text, text]
        for answer in step.get("answers", [])[:1]:
            answer["label"] = text
    return export


def joined(exports):
    """One export with all of their flows, since rustdoc is slow to start."""
    for number, export in enumerate(exports):
        export["flows"][1]["title"] = f"Flow {number}"
        for step in export["steps"]:
            for holder in [step, *step.get("answers", [])]:
                holder.update({key: f"{number}/{holder[key]}" for key in ("id", "next") if key in holder})
        for flow in export["flows"]:
            flow["start"] = f"{number}/{flow['start']}"
    return {key: [item for export in exports for item in export[key]] for key in ("flows", "steps")}


def long_article(size):
    """Each numbered step is a question with two levels of cases, and all the steps have warnings."""
    ways = []
    for at in range(0, 4 * size, 4):
        ways += [[at + 4, at + 1], [at + 2], [at + 3, at], [at + 4]]
    export = make_export(ways + [[]])
    for step in export["steps"]:
        step["warnings"] = ["1. Mind", "- Really"]
    return export


if not shutil.which("rustdoc") or subprocess.run(["rustdoc", "--version"]).returncode != 0:
    Path(os.environ["SKIP_FILE"]).write_text("there's no rustdoc to render the articles with")
    sys.exit(0)

print("each kind of markup, in each place")
untried = list(dict.fromkeys(MARKUP))
while untried:  # Texts that are alike can't be the titles of flows in one export.
    batch = {title_key(text): text for text in untried}.values()
    check(read_folder, joined([everywhere(text) for text in batch]))
    untried = [text for text in untried if text not in batch]

print("each kind of markup at both ends of a warning of several lines, with a range and without")
texts = [f"{text}\n{text}" for text in dict.fromkeys(MARKUP)]
chain = make_export([[at + 1] for at in range(3 * len(texts) - 1)] + [[]])
for at, step in enumerate(chain["steps"]):
    step.update(text=texts[at // 3], warnings=[texts[at // 3], "Mind" if at % 3 else texts[at // 3]])
check(read_folder, chain, max_steps=5000)

print("cases and warnings under steps 9, 10, 99, 100, 999 and 1000")
[article] = check(read_folder, long_article(1001), max_steps=5000).values()
assert {"9c", "10c", "99c", "100c", "999c", "1000c"} <= {paragraph.label for paragraph in article.paragraphs}

print("labels after z")
wide = make_export([[*range(1, 60)]] + [[]] * 59)
for step in wide["steps"]:
    step["warnings"] = ["Mind"]
[article] = check(read_folder, wide, max_steps=60).values()
assert article.paragraphs[-1].label == "1bg"

print("a range before each kind of markup")
texts = list(dict.fromkeys(MARKUP))
chain = make_export([[at + 1] for at in range(2 * len(texts) - 1)] + [[]])
for at, step in enumerate(chain["steps"]):
    step.update(text=texts[at // 2], warnings=[texts[at // 2]])
[article] = check(read_folder, chain, max_steps=5000).values()
assert all(step.warnings for step in article.paragraphs[::2]) and not any(step.warnings for step in article.paragraphs[1::2])

for seed in range(40):
    print("seed", seed)
    export, *limits = random_export(seed, lambda rng: "".join(rng.choices(MARKUP, k=rng.randrange(4))))
    check(read_folder, export, *limits)
    check(read_folder, with_repeated_warnings(seed, export), *limits)

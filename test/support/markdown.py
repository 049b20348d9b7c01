"""Reads saved articles from their Markdown."""
import os
import re

from support.walk import Article, Link, Paragraph

TEXT = r"(?:\\[^\n]|<br>|[^\\*<\n])+?"
LINE = r"(?:\\[^\n]|[^\\*<\n])+?"
HEADING = r"Warning(?: \([a-z0-9 ]+\))?:"
WARNING = rf"\*\*({HEADING})(?:\*\* ({LINE})| ({LINE}<br>{TEXT})\*\*)\\\n +"
PARAGRAPH = re.compile(
    rf"(?P<indent> *)(?:(?P<number>\d+)\.|\*\*(?P<label>\d+[a-z]+)\.\*\*|- \*\*(?P<answer>{TEXT}):\*\*)"
    rf'(?: (?:<a id="(?P<anchor>[^"]+)"></a>)?(?P<warnings>(?:{WARNING})*)(?P<text>{TEXT}))??'
    r"(?: \*(?P<direction>.*)\.\*)?"
)


def shown(markdown):
    return markdown and re.sub(r"\\(.)|<br>", lambda match: match[1] or "\n", markdown)


def read_direction(markdown):
    link = re.fullmatch(r"(.*?) \[(.*)\]\(([^()#]*)#?([^()]*)\)", markdown or "")
    return Link(link[1], shown(link[2]), link[3], link[4]) if link else markdown


def read_article(path):
    with open(path, encoding="utf-8") as file:
        heading, *blocks = file.read()[:-1].split("\n\n")
    redirect = read_direction(blocks.pop()[1:-2]) if blocks[0].startswith("*") else None
    paragraphs = []
    for block in blocks:
        parts = PARAGRAPH.fullmatch(block)
        if parts["number"]:
            margin = len(parts["number"]) + 2
            depth = 0
        else:
            depth = (len(parts["indent"]) - margin) // 2 + bool(parts["answer"])
        warnings = re.findall(WARNING, parts["warnings"] or "")
        paragraphs.append(
            Paragraph(
                depth,
                label=parts["number"] or parts["label"],
                answer=shown(parts["answer"]),
                anchor=parts["anchor"],
                warnings=[(heading, shown(line or lines)) for heading, line, lines in warnings],
                text=shown(parts["text"]),
                direction=read_direction(parts["direction"]),
            )
        )
    return Article(shown(heading.removeprefix("# ")), paragraphs, redirect)


def read_folder(folder):
    return {name: read_article(f"{folder}/{name}") for name in os.listdir(folder)}

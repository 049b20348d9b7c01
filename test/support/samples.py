"""Makes exports and plans for the scripts."""
import random


def make_export(ways, starts=(0,), words=lambda: ""):
    """`ways` has the steps that each step leads to."""
    steps = []
    for at, targets in enumerate(ways):
        step = {"id": str(at), "kind": "ending", "text": f"{words()}Step {at}"}
        if len(targets) == 1:
            step.update(kind="instruction", next=str(targets[0]))
        elif targets:
            answers = [{"label": f"{words()}Answer {way}", "next": str(to)} for way, to in enumerate(targets)]
            step.update(kind="question", answers=answers)
        if at % 3 == 1:
            step["warnings"] = [f"{words()}Mind {at}", "Really"]
        steps.append(step)
    return {"flows": [{"title": f"Flow {n}", "start": str(start)} for n, start in enumerate(starts)], "steps": steps}


def random_export(seed, words):
    """A tangled export, and limits for it. `words` draws what a text starts with."""
    rng = random.Random(seed)
    size = rng.choice([8, 30, 150])

    def target(at):
        return rng.randrange(size + 1) if rng.random() < 0.1 else min(at + rng.choice([1, 1, 1, 2, 3, 9]), size - 1)

    ways = [[target(at) for _ in range(rng.choice([0, 1, 1, 1, 1, 2, 2, 2, 4, 8]))] for at in range(size - 1)] + [[]]
    export = make_export(ways, [0, *rng.choices(range(size), k=rng.randrange(4))], lambda: words(rng))
    return export, rng.choice([1, 4, 10, 20, 999]), rng.randint(1, 4), rng.choice([1, 2, 4, 12])


def with_repeated_warnings(seed, export):
    """The same export, in which most steps have one list of warnings, and the others nearly the same or none."""
    rng = random.Random(seed)
    lists = [["Mind", "Really"], ["Really", "Mind"], ["Mind"], []]
    return export | {"steps": [step | {"warnings": rng.choices(lists, [12, 1, 1, 1])[0]} for step in export["steps"]]}


def random_plan(seed, export):
    """Entries for some steps and flows. Their titles and files are often ones that other articles would get."""
    rng = random.Random(seed)
    ids = [step["id"] for step in export["steps"]]
    starts = {flow["start"] for flow in export["flows"]}
    files = [f"step-{id}.md" for id in ids] + ["flow-0.md", "flow-1.md", "flow-0-part-2.md", "next-steps.md", "écran.md"]
    rng.shuffle(files)
    plan = [{"flow": flow["title"], "file": files.pop()} for flow in export["flows"] if rng.random() < 0.5]
    share = rng.choice([0, 0.05, 0.2, 1])
    for id, number in zip(ids, rng.sample(ids, len(ids))):
        if id not in starts and rng.random() < share:
            plan.append({"start": id, "title": f"STEP {number}"} | ({"file": files.pop()} if rng.random() < 0.5 else {}))
    rng.shuffle(plan)
    return plan

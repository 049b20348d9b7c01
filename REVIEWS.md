# Reviews

## 2027-01-09, at 492a7db
I found two small bugs, both in how input is refused. I found no wrong article, lost file, panic or slow run.

**What I tried,** all on the built program:
- About 85,000 random exports, followed with the reader in test/: tangled loops, repeated warnings, plans,
  and limits from 1 up. Repeated warnings were left out wherever NOTES.md says.
- About 98,000 more, for titles that collide, odd Unicode in every text, made-up file names given back in
  a plan, shuffled steps, a plan against the same articles as flows, and the edge of `--min-shared`.
- JSON that's cut short, doubled or misencoded, repeated keys, nulls, and the largest values of the options.
- Folders that are full, linked or nested, input from a pipe, three runs at once, a kill during the save,
  a file put in the folder during the save, and a report that can't be written.
- Up to 500,000 steps, 100,000 answers to one question, and a text of 10 MB. None took over 4 seconds.

### Bugs
Both start from this export, `e.json`:
```json
{"flows": [{"title": "T", "start": "a"}], "steps": [
  {"id": "a", "kind": "instruction", "text": "x", "next": "b"},
  {"id": "b", "kind": "ending", "text": "y"}]}
```

**1. An export is refused if `warnings` or `answers` is null.**
- Input: add `"warnings": null` or `"answers": null` to step "a", and run `unflow e.json out`. An exporter
  that writes every field of every step would do that.
- Right: `t.md` is saved, with exit code 0. NOTES.md says "As in an export, a null is a missing field",
  and both fields may be missing. A null `next` or `title` is accepted.
- Seen: exit code 2, no articles, and `"steps[0].warnings": is null`, or the same for `answers`.

**2. A plan with an unknown field is refused under the wrong entry's number.**
- Input: `unflow e.json out --plan p.json`, with
  `{"articles": [{"start": "b", "title": "B"}, {"flow": "T", "fiel": "t.md"}]}`.
- Right: the message names entry 2. NOTES.md says "A plan is refused at its first wrong entry, which is
  named by its position, counting from 1", and the other refusals do say "entry 2".
- Seen: `"articles[1]": line 1: fiel isn't allowed here. Did you mean file?`. A field of the wrong type is
  counted from 0 too. With `"start": "zz"` in the first entry as well, the message is still about the second.

### For the owner to decide
These follow README.md and NOTES.md, but could hurt a user. I saw each one. In 2, 3 and 5, the step begins
an ending of four steps that two flows share.

1. **Nothing shows where a warning of several lines ends.** The warning "Never do these:⏎Open the case." on
   the step "Press Reset." renders just like the warning "Never do these:" on the step "Open the case.⏎Press
   Reset." So a reader can take a prohibition for an instruction, or the reverse. Should they be set apart?
2. **A link can give an instruction without the caution in its text.** "Erase the disk. Back it up first.",
   with no `warnings`, gives "Continue with Erase the disk." Rule 3 covers only the `warnings` field.
3. **A made-up title can read as a step reference.** "Step 1. Unplug it." gives an article called "Step 1".
   Another article's step 2 then ends "Continue with Step 1.", which on a printout means its own step 1.
4. **A text loses its indentation without a word.** "Add:⏎proxy:⏎␣␣port: 80" is written with `port` level
   with `proxy`, so a setting that the reader copies means something else.
5. **Gaps that you've already accepted still hold.** A step's `title`, such as "Erase everything", shows in
   links without its warning. An unreachable entry with no `file` loses its name to another article. With a
   renderer that gives headings ids, "Step 2" has the id `step-2` twice, and by 3 such a title can be made up.
6. **An empty folder loses its group.** One with mode 2770 and a team's group came back as 750 with my own
   group, so the team could no longer read it.

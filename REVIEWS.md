# Reviews

## 2027-01-09, at 492a7db
I found two small bugs, both in how input is refused. I found no wrong article, lost file, panic or slow run.

**What I tried,** all on the built program:
- About 85,000 random exports, followed with the reader in test/: tangled loops, repeated warnings, plans,
  and limits from 1 up. Repeated warnings were left out wherever NOTES.md says.
- About 98,000 more, for titles that collide, odd Unicode in every text, made-up file names given back in
  a plan, shuffled steps, a plan against the same articles as flows, and the edge of `--min-shared`.
- JSON that's cut short, doubled or misencoded, repeated keys, nulls, and the largest values of the options.
- Folders that are full, linked or nested, input from a pipe, three runs at once, a kill during the save,
  a file put in the folder during the save, and a report that can't be written.
- Up to 500,000 steps, 100,000 answers to one question, and a text of 10 MB. None took over 4 seconds.

### Bugs
Both start from this export, `e.json`:
```json
{"flows": [{"title": "T", "start": "a"}], "steps": [
  {"id": "a", "kind": "instruction", "text": "x", "next": "b"},
  {"id": "b", "kind": "ending", "text": "y"}]}
```

**1. An export is refused if `warnings` or `answers` is null.**
- Input: add `"warnings": null` or `"answers": null` to step "a", and run `unflow e.json out`. An exporter
  that writes every field of every step would do that.
- Right: `t.md` is saved, with exit code 0. NOTES.md says "As in an export, a null is a missing field",
  and both fields may be missing. A null `next` or `title` is accepted.
- Seen: exit code 2, no articles, and `"steps[0].warnings": is null`, or the same for `answers`.

**2. A plan with an unknown field is refused under the wrong entry's number.**
- Input: `unflow e.json out --plan p.json`, with
  `{"articles": [{"start": "b", "title": "B"}, {"flow": "T", "fiel": "t.md"}]}`.
- Right: the message names entry 2. NOTES.md says "A plan is refused at its first wrong entry, which is
  named by its position, counting from 1", and the other refusals do say "entry 2".
- Seen: `"articles[1]": line 1: fiel isn't allowed here. Did you mean file?`. A field of the wrong type is
  counted from 0 too. With `"start": "zz"` in the first entry as well, the message is still about the second.

### For the owner to decide
These follow README.md and NOTES.md, but could hurt a user. I saw each one. In 2, 3 and 5, the step begins
an ending of four steps that two flows share.

1. **Nothing shows where a warning of several lines ends.** The warning "Never do these:⏎Open the case." on
   the step "Press Reset." renders just like the warning "Never do these:" on the step "Open the case.⏎Press
   Reset." So a reader can take a prohibition for an instruction, or the reverse. Should they be set apart?
2. **A link can give an instruction without the caution in its text.** "Erase the disk. Back it up first.",
   with no `warnings`, gives "Continue with Erase the disk." Rule 3 covers only the `warnings` field.
3. **A made-up title can read as a step reference.** "Step 1. Unplug it." gives an article called "Step 1".
   Another article's step 2 then ends "Continue with Step 1.", which on a printout means its own step 1.
4. **A text loses its indentation without a word.** "Add:⏎proxy:⏎␣␣port: 80" is written with `port` level
   with `proxy`, so a setting that the reader copies means something else.
5. **Gaps that you've already accepted still hold.** A step's `title`, such as "Erase everything", shows in
   links without its warning. An unreachable entry with no `file` loses its name to another article. With a
   renderer that gives headings ids, "Step 2" has the id `step-2` twice, and by 3 such a title can be made up.
6. **An empty folder loses its group.** One with mode 2770 and a team's group came back as 750 with my own
   group, so the team could no longer read it.

## 2027-01-09, second review, at 6fdf22a
I found three small bugs in which steps get an article, and one slow run. In each, the reader still gets the
right instructions. I found no lost file or panic. The code hasn't changed, so the two bugs above still stand.

**What I tried,** all on the built program, and where the first review didn't look:
- NOTES.md's rules for what's moved into an article, by hand, on pairs of exports that differ in one thing.
- The ticket's promise that nothing else changes, against a build of d06ad0a, on 4,000 random exports. It held.
- A second CommonMark renderer (rsc.io/markdown), on 3,000 random exports with markup and right-to-left text.
  It agreed with the program. I also tried it by hand with GitHub's extensions on.
- An editor's round on 3,000 exports: put every "to name" line in the plan, and run again until there are none.
- Odd folder names, a folder or a link where the partial folder goes, umasks, closed outputs and option order.
- Grids, dense graphs and two-way chains, with up to 200,000 steps or a million answers, and the given cases.

### Bugs
Exports are in the notation of the tests: `a>b` is an instruction, `a?b,c` is a question with two answers, and a
bare id is an ending. There's one flow, "Flow a", which starts at `a`. The options are the defaults, except in 4.

**1. A long branch is cut off as "(part 2)", and gets no article, if its answers share an ending.**
- Input: two branches of things to try, in which each "Yes" leads to the one ending `ok`. That's a common shape.
  Step `m` has the `title` "On a Mac".
  ```
  a?b,m  ok
  b>c c?ok,d d>e e?ok,f f>g g?ok,h h>i i?ok,j j
  m>n n?ok,o o>p p?ok,q q>r r?ok,s s>t t?ok,u u
  ```
- Right: `flow-a.md` and `on-a-mac.md`. The 27 written steps don't fit in one article, and NOTES.md says that then
  one branch stays, "and each other one that has over five steps and that nobody comes back from becomes an
  article". That's what happens if each "Yes" has an ending of its own, though the same 27 steps are written.
- Seen: `flow-a.md` and `flow-a-part-2.md`. The Mac's steps are called "Flow a (part 2)", as if they came after
  the other branch's, and the `title` isn't used.

**2. A shared ending of `--min-shared` steps gets no article if another answer leads to its last step.**
- Input: `a?b,c b?ok,x c?ok,x x>y y>w w>ok ok`.
- Right: an article for `x`, `y`, `w` and `ok`. It's a stretch of four steps that two branches share, nobody comes
  back from it, and some readers never get to it. NOTES.md lets branches meet at an `ending` step. It does get an
  article if `w` leads to an ending of its own, or if `b` and `c` start two flows.
- Seen: only `flow-a.md`, with those four as its steps 2 to 5.

**3. Steps in another article count as "the branches before it", so a stretch is moved out needlessly.**
- Input: `a?b,x,l1 b?x,l1 x?p,q p>r q>r r>s s`, and a chain of 18 steps, `l1>l2 l2>l3 … l18`.
- Right: `flow-a.md` with seven steps, and `l1.md`. Branches meet again at `r`, so by NOTES.md `x` gets an article
  only if "the branches before it fill an article", and those are two steps. A chain of 17 gives this answer.
- Seen: there's also `x.md`, and `flow-a.md` has only two steps.

**4. A large `--min-shared` makes a very long flow slow.** Few users will have such an export.
- Input: 60,000 questions, each of which leads to the next two, and then two endings, with `--min-shared 100000`.
- Right: about 0.3 seconds, as with `--min-shared 1000000000`, which saves the same files.
- Seen: 69 seconds. With 30,000 for both numbers it took 20 seconds, and with 10,000 it took 2.5.

### For the owner to decide
I saw each of these, and README.md and NOTES.md don't rule them out.

1. **"Back" answers can turn each step into an article.** `a>b b?c,a c?d,b … i?j,h j` is one article. Plan an
   article at `i`, or start a second flow there, and it's eight. Five of the six with made-up titles have one step.
2. **A new export can give a file name to a different article.** With two articles called "Next steps", listing
   the flows in another order changed `next-steps.md` from "Erase the disk." to "Replace the battery." A plan
   prevents that, but README.md gives only an unreachable step as the reason to use a `file`.
3. **A title that's cut can lose its exception.** "Delete every file in the Documents folder on the shared drive
   except the backup." gives the link "Continue with Delete every file in the Documents folder on the shared…".
4. **An answer called "Warning" looks like a warning.** With the answers "Error", "Warning" and "Info", the second
   case is "**Warning:** Turn the firewall off." Only its bullet tells it from a real one.
5. **Some renderers change a text.** With GitHub's extensions on, `https://example.com/fix_it.exe` became a link
   to `https://example.com/fix`, and the `:ab:` in `00:1b:ab:cd` became an emoji. Those aren't CommonMark, but
   README.md asks the help center only to give headings no ids.
6. **A step number in a text isn't checked or reported.** "Repeat step 7 until it works." was saved in an article
   of three steps, with exit code 0.
7. **Two "to name" lines can name one step, and a plan with both is refused** as "planned twice". A question with
   45 answers that lead to one ending does it. So did 272 of 1,500 random exports with random limits, and none of
   1,500 with the defaults.
8. **An empty folder that someone else owns is refused,** with "it already exists" and exit code 3. README.md says
   only that it has to be new or empty, so the user can't tell what's wrong.

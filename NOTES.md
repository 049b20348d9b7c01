# Notes

## Open questions
None.

## Rules that must always hold
1. Whatever I answer, the articles lead me through the same instructions, in the same order, as the
   troubleshooter did. I start at the article that has my flow's title, and no two articles of a run
   have titles that are alike.
2. Every step reference and article link takes me to the step or the article that it names. A link to
   another article names it by its final title.
3. I never get to a step without reading its warnings first, however I got there. Words taken from a
   step that has warnings never show ahead of them or away from them, whether in a heading, a link or
   a file name. A `title` that an editor gave the step, a flow or a planned article is used as given,
   though a step's may get a number. So is a `file` in the plan.
4. No article is longer, or nests deeper, than the limits.
5. Every step that's left out, and every place where a reader is left stuck, is reported.
6. I get all of the articles or none, and no file of mine is overwritten.
7. Each planned article that a reader can get to begins at my step, with exactly the title and file name
   that I gave.
8. A plan never changes the findings, or the warnings and instructions that any answers lead me through.
9. With a plan, every made-up title has its "to name" line.
10. A warning's range names only steps of its own article that have that warning in the export.
11. Once an article is rendered, I can tell which lines are warnings and which are the step.
12. I get the same articles whether answers share one `ending` step or each has a copy of it, unless that
    step starts an article.
13. A null in a field that may be left out gives just what leaving it out gives.

## Other rules

### Reading the input
- An export is also refused if it has no flows, two steps with one id, a flow whose start is missing, or a
  control character other than a tab or a line break. Two flows with titles alike are refused even if they
  start at one step.
- Invisible characters are Unicode's default ignorable ones. To see whether two texts are alike, those are
  dropped, accents are composed (NFC), the ends are trimmed and each run of white space, line breaks
  included, is one space. Titles are compared by Unicode's full folding, so "Straße" is like "STRASSE".
- A text loses the space and any byte-order marks around each line. A line break is LF or CR LF, and
  Unicode's line and paragraph separators count as spaces.
- In a plan, a null is a missing field, and a `start` or a `file` isn't trimmed. A wrong entry is named ahead
  of a mistake outside the entries, such as an unknown field beside `articles`.
- A `file` has its accents composed and its case folded, as in `strasse.md` and not `straße.md`. A title with
  an apostrophe between a letter and its accent makes a name that isn't composed, which is allowed while the
  export or the plan has that title.

### Inside an article
- A step follows the one above it. Anywhere else, the article says where to go, by a relative link, or says
  "Stop here."
- A branch is indented if it has at most five steps and fits the limits. A question's only branch of
  more than one step is its main line, and isn't indented unless other branches meet after it.
- Indented steps are labeled 3a, 3b and so on. A case's only step shares its line if it's a plain one.
- A warning's range goes on while each step is right under an instruction that leads to it, and has the same
  warnings in the same order once they're trimmed. A step that a link leads to, even in a loop, ends the
  range above it and may begin another. Each warning shows the range in plain text, and a range of two reads
  "steps 1a and 1b". For rules 3 and 8, those are the warnings of every step in the range.
- A dead end is an instruction or an answer with no next step or a missing one, a question with no
  answers, or a loop with no way out. A loop is written as it is, and the others end in "This guide
  goes no further." An unreachable step is left out, and its own dead ends aren't reported.

### What gets an article
- Steps that flows share become an article, unless they're an ending with no loop that's shorter than
  `--min-shared`. That's repeated in each article that needs it. If two flows start at the same step, the
  second's article is just a link to the first's.
- A stretch of `--min-shared` steps or more that one flow's branches share becomes an article if nobody comes
  back from it, and either it's an ending that some readers never get to, or the branches before it fill an
  article. Otherwise the numbering goes on there. It isn't an ending if branches meet again in it, other than
  at an `ending` step. "The branches before it" counts steps that moved to other articles too.
- If a question's branches don't fit in one article, the longest stays, and each other one that has over
  five steps and that nobody comes back from becomes an article.
- An answer that leads straight to an `ending` step repeats it, unless that step starts an article.
- Steps are counted as they'd be written, up to any links to other articles.
  - An `ending` step counts once for each answer that leads straight to it, and once for all the instructions
    that do, whatever else leads to it. It doesn't count if it starts an article.
  - Any other step counts toward a branch, or a stretch that one flow's branches share, only if every way to
    it goes through that.
  - Answers after a question's fifth count only against `--min-shared`. So by default a menu of links to other
    articles is repeated if it has seven answers, and is an article if it has eight.
- A `--min-shared` in the tens of thousands is slow on a flow as long.

### Titles
- A first sentence ends with its line, or at a full stop, a question mark or an exclamation mark that's
  followed by a space (none is needed in Chinese or Japanese) and not by a lowercase word. A leading
  "1." doesn't end it, but "Call Dr. Lee" gives "Call Dr". As a title it loses its period, unless it would
  then be blank. If it has over 60 characters, it's cut at a space and ends in "…".
- Titles and file names get their numbers in the order of the "wrote" lines. "Next steps 2" counts only the
  articles that are called that because of their warnings, and not their later parts. A number such as " (2)"
  is added last, wherever the title came from, as in "Next steps (2)" or "Reset (part 2) (2)". A later part
  builds on its first part's final title, as in "Reset (2) (part 2)".
- A later part has a "to name" line even if its first step has a `title`, since that isn't used. Two "to name"
  lines can name one step that's repeated, and a plan can have only one entry for it.

### Saving and the report
- An empty folder can't be named as `.` or by a symbolic link, and one that someone else owns may be refused
  with "it already exists".
- A run that's killed may leave `.partial-tree-of-FOLDER` beside the folder, which the next run removes.
- If whatever reads the report stops early, as `head` does, the run ends quietly with 141. The articles
  have been saved by then.

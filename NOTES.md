# Notes

## Open questions
None.

## Rules that must always hold
1. Whatever I answer, the articles lead me through the same instructions, in the same order, as the
   troubleshooter did. I start at the article that has my flow's title, and no two articles of a run
   have titles that are alike.
2. Every step reference and article link takes me to the step or the article that it names. A link to
   another article names it by its final title.
3. I never get to a step without reading its warnings first, however I got there. Words taken from a
   step that has warnings never show ahead of them or away from them, whether in a heading, a link or
   a file name. A `title` that an editor gave the step, a flow or a planned article is used as given,
   though a step's may get a number. So is a `file` in the plan.
4. No article is longer, or nests deeper, than the limits.
5. Every step that's left out, and every place where a reader is left stuck, is reported.
6. I get all of the articles or none, and no file of mine is overwritten.
7. Each planned article that a reader can get to begins at my step, with exactly the title and file name
   that I gave.
8. A plan never changes the findings, or the warnings and instructions that any answers lead me through.
9. With a plan, every made-up title has its "to name" line.
10. A warning's range names only steps of its own article that have that warning in the export.
11. Once an article is rendered, I can tell which lines are warnings and which are the step.
12. I get the same articles whether answers share one `ending` step or each has a copy of it, unless that
    step starts an article.
13. A null in a field that may be left out gives just what leaving it out gives.

## Other rules
- An export is refused if it has an unknown field, no flows, two steps with one id, a question with two
  answers alike, two flows with titles alike (even if they start at one step), a flow whose start is
  missing, a blank text or a control character other than a tab or a line break.
- A text, title, warning or label is blank if it has only white space and invisible characters, which are
  Unicode's default ignorable ones.
- Two texts are alike if they're equal once invisible characters are dropped, accents are composed (NFC),
  the ends are trimmed and each run of white space, line breaks included, is one space. So the answers
  "E1" and "e1" differ. For titles, case is ignored too, by Unicode's full folding, so "Straße" is like
  "STRASSE". This is only for comparing, and doesn't change what's written.
- A text keeps its line breaks, and loses the space and any byte-order marks around each line. A line
  break is LF or CR LF. Unicode's line and paragraph separators count as spaces.
- A dead end is an instruction or an answer with no next step or a missing one, a question with no
  answers, or a loop with no way out. A loop is written as it is, and the others end in "This guide
  goes no further." An unreachable step is left out, and its own dead ends aren't reported.
- A step follows the one above it. Anywhere else, the article says where to go, or says "Stop here."
- Links are relative, and a link to a step needs the `<a id>` anchor that the step has for it. The help
  center is assumed to give headings no ids.
- A step's warnings are left out if it's written right under an instruction that leads to it and has the
  same ones: the whole list, exactly and in order, once they're trimmed. Each warning of the first such
  step then has the range in plain text, as in "Warning (steps 1 to 3):" or "Warning (steps 1a and 1b):".
  For rules 3 and 8, those are the warnings of every step in the range.
- A step that a link leads to always shows its warnings, even if the link only loops back. So a range ends
  above it, and it may begin another.
- Indented steps are labeled 3a, 3b and so on. A case's only step shares its line if it's a plain one.
- A branch is indented if it has at most five steps and fits the limits. A question's only branch of
  more than one step is its main line, and isn't indented unless other branches meet after it.
- Steps that flows share become an article. So does a stretch of `--min-shared` steps or more that
  branches of one flow share, if nobody comes back from it, and either it's an ending that some readers
  never get to or the branches before it fill an article. Otherwise the numbering goes on there. It
  doesn't count as an ending if branches meet again in it, other than at an `ending` step.
- A shorter ending without a loop is repeated in each article that needs it. Its steps are counted as
  they'd be written there, up to any links to other articles. An answer that leads straight to an
  `ending` step repeats it, unless that step starts an article.
- Wherever a shared stretch is measured against `--min-shared`, each answer after a question's fifth
  counts as one more step. So a menu of links to other articles is repeated by default if it has seven
  answers, and is an article if it has eight. `--max-steps` and a branch's length count only steps.
- If a question's branches don't fit in one article, the longest stays, and each other one that has over
  five steps and that nobody comes back from becomes an article.
- In deciding whether branches fit, which is longest and which have over five steps, and against
  `--min-shared`, an `ending` step counts each time that it would be written, whatever else leads to it.
  That's once for each answer that leads straight to it, and once for all the instructions that do. It
  doesn't count if it starts an article. Any other step counts toward a branch, or a stretch that one
  flow's branches share, only if every way to it goes through that.
- What's still too long is cut between numbered steps into "Title", "Title (part 2)" and so on.
- A planned article is laid out as one more flow, after the export's and in the plan's order, so its step
  is written nowhere else. If no flow leads to the step, the entry holds back its `file`, and not its
  title, so another article may get that title and the name that it makes.
- A wrong entry in a plan is named ahead of a mistake outside the entries, such as an unknown field beside
  `articles`. As in an export, a null is a missing field. A `start` or a `file` isn't trimmed.
- An article that isn't a flow's or planned takes its first step's `title`, or else that step's first
  sentence. If an untitled first step has warnings, the article is "Next steps", the second such is
  "Next steps 2", and so on in the order of the "wrote" lines. Later parts aren't counted, and nor is an
  article that's called "Next steps" for any other reason.
- A flow's article and a planned one keep their titles. The others, later parts included, are taken in the
  order of the "wrote" lines, and one whose title is like an earlier article's gets " (2)", or the lowest
  higher number that makes it unlike them all. That applies last, wherever the title came from, as in
  "Next steps (2)" or "Reset (part 2) (2)". Later parts build on their first part's final title:
  "Reset (2) (part 2)".
- A first sentence ends with its line, or at a full stop, a question mark or an exclamation mark that's
  followed by a space (none is needed in Chinese or Japanese) and not by a lowercase word. A leading
  "1." doesn't end it, but "Call Dr. Lee" gives "Call Dr". As a title it loses its period, and if it has
  over 60 characters it's cut at a space and ends in "…".
- That sentence comes from the text's first line that isn't blank, and keeps its period if the title would
  otherwise be blank.
- The plan's file names are taken first, even an unreachable step's. Any other file is named after its
  final title, with -2, -3 and so on if that's taken, in the order of the "wrote" lines.
- A `file` is spelled as the program spells names, so its accents are composed and its case is folded:
  `strasse.md`, and not `straße.md`. A title with an apostrophe between a letter and its accent makes a
  name that isn't composed, which is allowed while the export or the plan has that title.
- A later part has a "to name" line even if its first step has a `title`, since that isn't used.
- If two flows start at the same step, the second's article is just a link to the first's.
- An empty folder is replaced by the new one, so it loses its group and access list, and it can't be
  named as `.` or by a symbolic link. A run that's killed may leave `.partial-tree-of-FOLDER` beside
  it, which the next run removes.
- If whatever reads the report stops early, as `head` does, the run ends quietly with 141. The articles
  have been saved by then.

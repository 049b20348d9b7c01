# Notes

## Open questions
- **What does the real export look like?** SPEC.md gives no format, so README.md defines one in JSON.
  In it a warning is a field of the step that it guards, and isn't a box of its own.
- **What does the help center take?** The articles are CommonMark files, with `<a id>` anchors and
  relative links. A help center that strips anchors would break the links to single steps.
- **What are the limits?** Length is counted in steps (20), and nesting in levels of cases (2). Both
  are options. A limit in words or bytes would need a rule for a single step that's too long.
- **Should an export with dead ends be published?** Its articles are written, and tell the reader
  that the guide goes no further. The exit code is 1, so that a script can hold them back.

## Rules that must always hold
1. Whatever I answer, the articles lead me through the same instructions, in the same order, as the
   troubleshooter did.
2. Every step reference and article link takes me to the step or the article that it names.
3. I never get to a step without reading its warnings first, however I got there.
4. No article is longer, or nests deeper, than the limits.
5. Every step that's left out, and every place where a reader is left stuck, is reported.
6. I get all of the articles or none, and no file of mine is overwritten.

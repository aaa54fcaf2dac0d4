# Notes

## Open questions
- **Who may see what?** The spec doesn't say. Here, recording a run publishes it and its files to
  every member, and anyone may join. An upload that no run refers to is private. There are no
  embargoed runs.
- **How long is a run retained?** Until its author deletes it. So another member's run can keep a
  file, and the quota that it takes, for as long as they like.
- **Do outputs "differ" if they're within the tolerance?** Here they don't make a step unrepeatable,
  though the report still shows them. Inputs never get that allowance, since they must match exactly.
- **Who declares a tolerance?** Whoever asks for the comparison. The report repeats it beside each
  file that it was used on.

## Rules that must always hold
1. A step is called unrepeatable only when its inputs and settings match exactly and its outputs
   differ.
2. Every difference between two runs is reported, even one that disappears downstream.
3. No file is deleted while a retained run refers to it, and no run refers to a file that isn't
   stored.
4. Files are called close only when nothing but their numbers differ, each within the tolerance.
5. Every departure is traced to an earliest step, and each suspect step is offered with the files
   that it read, and no others.
6. Nobody can alter a recorded run, or delete someone else's run or upload.
7. Nobody else can read my upload until a run refers to it.

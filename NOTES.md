# Notes

## Open questions
None.

## Rules that must always hold
1. A step is called unrepeatable only when its inputs and settings match exactly and its outputs
   differ.
2. Every difference between two runs is reported, even one that disappears downstream, or is between
   files that are close.
3. Every departure is traced to an earliest step, and each suspect step is offered with the files
   that it read, and no others.
4. A step is always a suspect if a setting differs that isn't named in `ignore_settings`.
5. Files that aren't described as tables are called close only when their numbers are within the
   tolerance and all else matches, apart from padding, CR LF and a byte order mark, as README.md
   describes them. That includes numbers with decimal commas that stand alone between other
   separators.
6. Tables are close only if every row has exactly one partner, and every cell that isn't ignored
   passes.
7. Declaring a reported gap as its column's tolerance makes all that column's pairs of numbers pass.
8. No file is deleted while a retained run refers to it, and no run refers to a file that isn't
   stored.
9. Nobody can alter a recorded run, or delete someone else's run or upload.
10. Nobody else can read my upload until a run refers to it, and no answer reveals it.
11. Nobody is given a file, a kit or a report that was made from bytes other than those uploaded.
12. An upload that succeeds can be downloaded byte for byte, and a refused one leaves nothing
    behind. One that mends a copy only ever puts back the bytes that the digest names. A crash
    during it leaves the copy as it was, or mended, and nothing stray on the disk after the next
    start.

## Other rules
### Members and requests
- An account can't be deleted or renamed, and its password can't be changed.
- A member's 21st session ends an earlier one.
- A member may have 32 requests open. A comparison may take 30 minutes, and an upload two hours.
- A comparison's request takes at most 1 MiB, so a very wide table's gaps can't all be declared at
  once.

### Uploads
- A file takes at most 1 GiB, and a member's uploads 20 GiB or 100,000 files.
- Uploading the same bytes again gives 200, and keeps the first copy unless it's damaged or can't be
  read. Each member who uploads them has their own copy, and none of those can be deleted while a
  run refers to that content.
- An upload with several Content-Type lines is a form if any of them says so.
- An upload fails if data/files is removed or moved while it's arriving, or if the whole data folder
  is gone.
- A deleted file is erased from the disk at once, or at the next start if that fails or its disk is
  away. A download or a comparison that has already opened it still finishes. But a kit breaks off
  if its run and files are deleted while it's arriving.
- A download's ETag is the file's digest.

### Damage
- A run can be recorded on a copy that's already damaged. Nothing shows that until the file is read.
- An upload mends only its sender's copy.
- If the only sound copy is damaged after a download or a kit has begun to arrive, the reply breaks
  off before the first wrong byte.
- A copy that the disk refuses to read may yet be sound. It's passed over, but if no other will do,
  the answer is the disk's error and not `damaged_file`.

### Runs
- A run is retained until its author deletes it. So another member's run can keep my copy of a file,
  and the quota that it takes, even if I never published it.
- A run has 1 to 10,000 steps and at most 4 MiB of JSON. A member may keep 10,000 runs, or 64 MiB of
  them. A title takes 1 to 1,000 bytes, and a step's name up to 200.
- A file's name is a relative path of up to 255 bytes that's safe to unpack, and can't also be the
  folder of another file in the run.
- A run may refer to another run's files without uploading them again. Someone else's private upload
  gets the same 409 as a file that nobody has uploaded.

### Steps and settings
- A renamed file is another file, even with the same content. So a renamed input is a changed input.
  A step that writes other files from the same inputs and settings is unrepeatable, as when it puts
  the date in its output's name.
- A differing input is inherited only if the same pair of steps wrote it in both runs.
- If the runs order some steps in opposite ways, so that each passes a difference to the other,
  neither counts as earlier.
- Settings are any JSON. The order of keys and whitespace don't count, but 1 isn't 1.0, and a null
  isn't the same as no setting.
- If several names in `ignore_settings` are unknown, the refusal gives the first.

### Tolerances
- The general tolerance covers a file that a step wrote in either run, even if the other run was
  supplied with it.
- A tolerance for a file that neither run has is refused, since it's probably a typo.
- In text, a number is a whole field between whitespace or any of `,;:=()[]{}<>|%"'`, with at most
  400 bytes and three digits of exponent. `nan` and `inf` are text, so they have to match exactly,
  and the spaces beside them count. A file with a zero byte is never close.
- In text, a tolerance covers every number. So ids 100001 and 100002 are close under a relative
  1e-4, and version 3.10 is close to 3.1. A comma never groups thousands, so `1,000` and `2,000` are
  close under an absolute 1.
- In aligned text, a number can move to a blank column unnoticed, since the spaces are padding.
- `first_mismatch` is the earliest in the file, even if that pair fails only as decimal commas.
  Where one file has a number and the other has text, it quotes those two, and not the spaces before
  them. It quotes a CR LF whole.

### Tables
- A description is refused if it's null, if its key is empty or names a column twice, or if its
  comment has a CR, an LF or a zero byte. A field of it that's null counts as left out.
- A lone CR is text, and so is a quote inside a cell that doesn't start with one. A line of spaces
  is a row. Inside quotes, CR LF isn't the same as LF.
- In a table of one column, an empty line is skipped and isn't a missing value. Write that as `""`.
- A cell is a number only if all of it is one, apart from spaces at its ends. `first_failure` quotes
  the whole cell with those spaces. Names and keys are never trimmed.
- Names and cells are compared as bytes. The report shows U+FFFD for what isn't UTF-8, and numbers a
  name that would then look like another. A description uses the names that the report shows.
- A key column reports a null `tolerance`.
- A gap can be declared just as it was reported. So in a column's tolerance a null part counts as 0,
  and a gap is spelled so that it's accepted, as `10e999` is and `1e1000` isn't. It's null from
  1e1395 up, and is rounded up to a multiple of 1e-1392.
- A `problem` is on the line where its row or comment begins, and a missing header is on line 1. A
  zero byte counts even in a comment.
- Two tables are readable if both can be read to their ends, whatever their keys. So a ragged row in
  either gives a `problem`, while a missing or repeated key doesn't hide an `unknown_column`.

# Notes

## Open questions
None.

## Rules that must always hold
1. A step is called unrepeatable only when its inputs and settings match exactly and its outputs
   differ.
2. Every difference between two runs is reported, even one that disappears downstream.
3. No file is deleted while a retained run refers to it, and no run refers to a file that isn't
   stored.
4. Files that aren't described as tables are called close only when their numbers are within the
   tolerance and all else matches, apart from padding, CR LF and a byte order mark, as README.md
   describes them.
5. Every departure is traced to an earliest step, and each suspect step is offered with the files
   that it read, and no others.
6. Nobody can alter a recorded run, or delete someone else's run or upload.
7. Nobody else can read my upload until a run refers to it, and no answer reveals it.
8. Nobody is given a file, a kit or a report that was made from bytes other than those uploaded.
9. Mending only ever puts back the bytes that the digest names. A crash during it leaves the copy as
   it was, or mended, and nothing stray on the disk after the next start.
10. Tables are close only if every row has exactly one partner, and every cell that isn't ignored
    passes. They're still listed as differing.
11. Declaring a reported gap as its column's tolerance makes all that column's pairs of numbers pass.
12. A comparison without `tables` reads no file as a table, and its `table_checks` is empty.
13. A step is always a suspect if a setting differs that isn't named in `ignore_settings`.
14. Ignoring settings changes nothing that's stored, and a kit still has all of its step's settings.
15. Outside tables, two numbers with decimal commas, each standing alone between other separators,
    are close only if they're within the tolerance.
16. An upload that succeeds can be downloaded byte for byte, and a refused one leaves nothing behind.

## Other rules
- Anyone who can reach the server may join. Quotas are for each member, and nothing limits their sum.
- Recording a run publishes it and its files to every member. There are no embargoed runs.
- A run is retained until its author deletes it. So another member's run can keep my copy of a file,
  and the quota that it takes, even if I never published it.
- Outputs that are close don't make a step unrepeatable, though the report still shows them. Inputs
  never get that allowance, since they must match exactly.
- Whoever asks for a comparison declares its tolerance, and the report repeats it beside each file
  that it was used on.
- Unless a file is described as a table, a tolerance covers every number in it. So ids 100001 and
  100002 are close under a relative 1e-4, and version 3.10 is close to 3.1. A comma never groups
  thousands, so `1,000` and `2,000` are close under an absolute 1.
- A renamed output is a different output, so a step that puts the date in its file's name is
  unrepeatable even if the bytes match.
- A file takes at most 1 GiB, and a member's uploads 20 GiB or 100,000 files. Uploading the same
  bytes again gives 200, and keeps the first copy unless it's damaged or can't be read. Each member
  who uploads them has their own copy, and none of those can be deleted while a run refers to that
  content. An upload mends only its sender's copy.
- A deleted file is erased from the disk at once, or at the next start if that fails or its disk is
  away. A download or a comparison that has already opened it still finishes.
- An upload fails if data/files is removed or moved while it's arriving, or if the whole data folder
  is gone.
- An upload with several Content-Type lines is a form if any of them says so.
- If the only sound copy is damaged after a download or a kit has begun to arrive, the reply breaks
  off before the first wrong byte.
- A copy that the disk refuses to read may yet be sound. It's passed over, but if no other will do,
  the answer is the disk's error and not `damaged_file`.
- A download's ETag is the file's digest.
- A run has 1 to 10,000 steps and at most 4 MiB of JSON. A member may keep 10,000 runs, or 64 MiB of
  them. A title takes up to 1,000 bytes, and a step's name 200.
- A file's name is a relative path of up to 255 bytes that's safe to unpack, and can't also be the
  folder of another file in the run.
- A run may refer to another run's files without uploading them again. Someone else's private upload
  gets the same 409 as a file that nobody has uploaded.
- Settings are any JSON. The order of keys and whitespace don't count, but 1 isn't 1.0, and a null
  isn't the same as no setting.
- A null `ignore_settings` is refused. If several of its names are unknown, the refusal gives the
  first.
- An input under another name is a changed input, even with the same content. A step that writes
  other files from the same inputs and settings is unrepeatable.
- A differing input is inherited only if the same pair of steps wrote it in both runs.
- If the runs order some steps in opposite ways, so that each passes a difference to the other,
  neither counts as earlier.
- Under a tolerance, a number is a whole field between whitespace or any of `,;:=()[]{}<>|%"'`, with
  at most 400 bytes and three digits of exponent. `nan` and `inf` are text, so they have to match
  exactly, and the spaces beside them count. A file with a zero byte is never close.
- Where one file has a number and the other has text, `first_mismatch` quotes those two, and not the
  spaces before them. It quotes a CR LF whole.
- `first_mismatch` is the earliest in the file, so a pair that fails only as decimal commas comes
  before any later mismatch.
- The general tolerance covers a file that a step wrote in either run, even if the other run was
  supplied with it.
- A tolerance for a file that neither run has is refused, since it's probably a typo.
- A description is refused if it's null, if its key is empty or names a column twice, or if its
  comment has a CR, an LF or a zero byte. A field of it that's null counts as left out.
- Two tables are readable if both can be read to their ends, whatever their keys. So a ragged row in
  either gives a `problem`, while a missing or repeated key doesn't hide an `unknown_column`.
- A key column reports a null `tolerance`.
- In a column's tolerance a null counts as 0, so that a gap can be declared just as it was reported.
- In a table, a lone CR is text, and so is a quote inside a cell that doesn't start with one. A line
  of spaces is a row. Inside quotes, CR LF isn't the same as LF.
- A cell is a number only if all of it is one, apart from spaces at its ends. `first_failure` quotes
  the whole cell with those spaces. Names and keys are never trimmed.
- A `problem` is on the line where its row or comment begins, and a missing header is on line 1. A
  zero byte counts even in a comment.
- Names and cells are compared as bytes. The report shows U+FFFD for what isn't UTF-8, and numbers a
  name that would then look like another. A description uses the names that the report shows.
- A gap is spelled so that it's accepted as a tolerance, as `10e999` is and `1e1000` isn't. So it's
  null from 1e1395 up, and is rounded up to a multiple of 1e-1392.
- A comparison may take 30 minutes, and an upload two hours. A member may have 32 requests open.
- An account can't be deleted or renamed.

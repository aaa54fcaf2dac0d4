# Reviews

## 2027-01-09, at a3f884a
I found one bug, which costs time. I found no wrong verdict, lost data or panic, and no way to read
or delete what's someone else's.

### Bug: a sparse matrix takes minutes to compare, if its zeros are spelled differently
**Input.** Two runs of one step, whose output `t` is a CSV of counts with a header, 100 columns and
about 2.6 million rows. 95% of the cells are zero, and the rest are 1 to 30. The original writes `0`
and `7` (541 MB), as R does. The reproduction writes `0.0` and `7.0` (just under 1 GiB), as pandas
does for floats.

**The right answer** is `within_tolerance`, in seconds. The numbers are all equal, and the same two
files take 14 to 20 s when the question is put a little differently.

**What it did.** It gave that answer each time, but took:

| `tolerance` | Time |
|-|-|
| `{"relative": 1e-9, "absolute": 1e-300}` | **171 s** |
| `{"relative": 1e-9}` | **68 s** |
| `{"relative": 1e-9, "absolute": 1e-30}` | 14 s |
| `{"relative": 1e-9}`, with `"tables": {"t": {}}` | 20 s |

### For the owner to decide
I saw each of these. All follow README.md or NOTES.md, or could fairly be wanted.
1. **An ignored setting can still be blamed.** With the same inputs, different outputs and only an
   ignored `host` differing, a step is `changed_settings`. The ticket asks for `unrepeatable`, and
   SPEC.md forbids it (the open question in NOTES.md). So whoever records a host never sees
   `unrepeatable` from another machine. `suspect` and `earliest` are the same either way.
2. **A tolerance can excuse a real difference.** Under an absolute 1, `n=1,000` is close to
   `n=2,000`, and `12:00:01` to `13:01:02`.
3. **So can a table's description.** With the comment `#`, the rows `#f00,1` and `#f00,9` are both
   skipped, and the files are close. In a table of one column, an empty line may be a missing value,
   yet `v\n1\n\n2\n` is close to `v\n1\n2\n\n`.
4. **A last step that only reads a file hides it from `results`.** If `fit` writes a different model
   and `upload` reads it and writes nothing, `results` is empty, `upload` is `absorbed`, and `fit`
   doesn't reach the results. The outcome is still `diverged`, and `fit` is still earliest.
5. **Some harmless differences make a suspect.** An output with a date in its name, or an extra log
   file, makes its step `unrepeatable`. A setting of `0.00001` against `1e-05`, which is how
   JavaScript and Python write the same number, is `changed_settings`.
6. **A file that was published by mistake can't always be taken back.** Once another member's run
   refers to it, deleting my run doesn't hide it, my delete gets 409, and anyone who joins can read it.
7. **A kit breaks off** if its run and files are deleted while it's arriving. The client can tell.
8. **If the folder data/files is lost while the server runs,** every upload gets 500 until a restart,
   including one that would mend a file. `/healthz` still says ok.
9. **The largest keyed comparisons crowd each other out.** With 2 GiB, just one of two succeeded, and
   one of four, and one of eight. The others got 503 or 507. Another member's uploads still worked.

### What I tried, through the built server
- 18,000 comparisons of generated text against a model in exact fractions, with padding, line
  endings, long fields and block boundaries. About 150 pairs of shuffled, quoted tables from Python's
  `csv`, with each reported gap declared back as the tolerance.
- 3,000 generated pairs of runs with `host` ignored. Every departure led back to an earliest step.
  Half were also compared with `host` left out of the records, and had the same suspects and earliest
  steps. Also odd and deep settings, and bad `ignore_settings`.
- Ten clients of two members uploading, deleting, recording and fetching the same files, through
  eight kills. Strangers, repeats with idempotency keys, ranges, paging, and kits with odd names.
- Stored copies that were cut short, lost, or replaced by a link or a folder. A linked data/files,
  and each of the store's own files cut short or removed.
- The largest runs in six shapes, keyed tables at their limits in seven, and README.md's example.

I didn't try a full disk, or any address but the loopback.

## 2027-01-09, second review, at 8d1bc61
I found no new bug. I looked where the first review didn't. The code hasn't changed since, so its
bug and its nine points stand.

Whoever fixes that bug should also try numbers that differ by exactly the tolerance. Two 1 GiB CSVs
of pixel values, half of them off by one, took 81 s under `{"absolute": 1}` and 29 s under 1.001.
Two with two decimals, which often differ in the last, took 55 s under 0.01 and 13 s under 0.0101.
The answers were right.

### For the owner to decide
I saw each of these. None breaks README.md or NOTES.md. The numbers go on from the list above.

10. **With decimal commas, 0,005 is close to 0,5 under any tolerance, even zero.** The outputs
    `"a";0,005` and `"a";0,5`, in the form that R's `write.csv2` uses, are `within_tolerance` under
    `{"relative": 1e-9}`, with no warning. A comma always separates, and 005 equals 5. Unlike point
    2, a tighter tolerance doesn't help. Describing the file as a table with `;` catches it, but then
    `0,5` isn't a number, and fails against `0,5000001` under an absolute 0.01.
11. **In aligned text, a number can move to another column unnoticed.** Under any tolerance, a row
    with 50 under `debit` and a blank under `credit` is close to one that has them the other way
    round, since the spaces are padding.
12. **A backup of a running server can have runs without their files.** README.md says to back up the
    whole folder, and not to stop the server first. Of 18 copies that `tar` made during uploads, 15
    listed files that couldn't be downloaded. All 18 started. All 16 by `cp -a` were whole.
13. **A member's 21st session ends an earlier one.** If each job of a sweep logs in for itself, the
    first jobs get 401, even in the middle of an upload. Neither README.md nor NOTES.md gives that
    limit. There's also no way to change a password.
14. **A wide table's gaps can't all be declared back.** A table may have 200,000 columns, but a
    comparison's request may take only 1 MiB, which isn't written down. Declaring the reported gaps
    (rule 11) worked for 20,000 columns, and got 413 for 25,000.
15. **`curl -F` uploads the form, and not the file.** It gets 201, and the form's boundary is random.
    So the same output, uploaded twice in that way, makes its step `unrepeatable`.
16. **A run can be recorded on a file that's already lost.** It gets 201, and a comparison calls the
    file identical. Nothing shows the loss until a download or a kit gets 409.
17. **Each range of a large file costs a reading of all of it,** as README.md says. Twenty ranges of
    100 bytes from 1 GiB took 15 s, so a reader that seeks would take minutes. A 304 costs the same.
18. **Full memory stops more than uploads.** With 2 GiB, the seventh member to record the largest runs
    filled it. Mending then got 507, and a large comparison or kit got 503. Small comparisons,
    logins, deletes and a restart still worked.

### What I tried, through the built server
- Data from the first release (5447582), opened by this build. A second server on the same folder,
  a takeover and a shutdown during uploads, and odd or linked DATA folders.
- Writes refused by a limit on file size, no free descriptors, and a simulated full disk. Nothing was
  lost or left behind, and writes worked again without a restart. Deletes got 507 while every write
  was refused.
- Runs of 55,000 different files (the scripts' largest runs have one content), with their kits,
  lineage and reports. The quotas of 100,000 files and 10,000 runs, reached by many clients at once,
  and paging through both.
- Up to 120 comparisons of 120 MB at once, beside uploads, downloads, kits, records and deletes.
  All succeeded.
- Uploads that were chunked, gzipped, empty, cut short, too large or logged out halfway. An upload,
  a download and a kit that each took 90 s.
- Member names that look alike, repeated and misspelled JSON fields, one setting escaped in several
  ways, and kit names at tar's 100-byte edge, unpacked by GNU tar and Python.
- The speed of a dozen kinds of numbers, as text and as tables, and a table of 190,000 columns.

I couldn't fill a real disk, so I haven't seen whether the store's reserve lets deletes through then.
I used only the loopback address.

# Reviews

## 2027-01-09, at a3f884a
I found one bug, which costs time. I found no wrong verdict, lost data or panic, and no way to read
or delete what's someone else's.

### Bug: a sparse matrix takes minutes to compare, if its zeros are spelled differently
**Input.** Two runs of one step, whose output `t` is a CSV of counts with a header, 100 columns and
about 2.6 million rows. 95% of the cells are zero, and the rest are 1 to 30. The original writes `0`
and `7` (541 MB), as R does. The reproduction writes `0.0` and `7.0` (just under 1 GiB), as pandas
does for floats.

**The right answer** is `within_tolerance`, in seconds. The numbers are all equal, and the same two
files take 14 to 20 s when the question is put a little differently.

**What it did.** It gave that answer each time, but took:

| `tolerance` | Time |
|-|-|
| `{"relative": 1e-9, "absolute": 1e-300}` | **171 s** |
| `{"relative": 1e-9}` | **68 s** |
| `{"relative": 1e-9, "absolute": 1e-30}` | 14 s |
| `{"relative": 1e-9}`, with `"tables": {"t": {}}` | 20 s |

### For the owner to decide
I saw each of these. All follow README.md or NOTES.md, or could fairly be wanted.
1. **An ignored setting can still be blamed.** With the same inputs, different outputs and only an
   ignored `host` differing, a step is `changed_settings`. The ticket asks for `unrepeatable`, and
   SPEC.md forbids it (the open question in NOTES.md). So whoever records a host never sees
   `unrepeatable` from another machine. `suspect` and `earliest` are the same either way.
2. **A tolerance can excuse a real difference.** Under an absolute 1, `n=1,000` is close to
   `n=2,000`, and `12:00:01` to `13:01:02`.
3. **So can a table's description.** With the comment `#`, the rows `#f00,1` and `#f00,9` are both
   skipped, and the files are close. In a table of one column, an empty line may be a missing value,
   yet `v\n1\n\n2\n` is close to `v\n1\n2\n\n`.
4. **A last step that only reads a file hides it from `results`.** If `fit` writes a different model
   and `upload` reads it and writes nothing, `results` is empty, `upload` is `absorbed`, and `fit`
   doesn't reach the results. The outcome is still `diverged`, and `fit` is still earliest.
5. **Some harmless differences make a suspect.** An output with a date in its name, or an extra log
   file, makes its step `unrepeatable`. A setting of `0.00001` against `1e-05`, which is how
   JavaScript and Python write the same number, is `changed_settings`.
6. **A file that was published by mistake can't always be taken back.** Once another member's run
   refers to it, deleting my run doesn't hide it, my delete gets 409, and anyone who joins can read it.
7. **A kit breaks off** if its run and files are deleted while it's arriving. The client can tell.
8. **If the folder data/files is lost while the server runs,** every upload gets 500 until a restart,
   including one that would mend a file. `/healthz` still says ok.
9. **The largest keyed comparisons crowd each other out.** With 2 GiB, just one of two succeeded, and
   one of four, and one of eight. The others got 503 or 507. Another member's uploads still worked.

### What I tried, through the built server
- 18,000 comparisons of generated text against a model in exact fractions, with padding, line
  endings, long fields and block boundaries. About 150 pairs of shuffled, quoted tables from Python's
  `csv`, with each reported gap declared back as the tolerance.
- 3,000 generated pairs of runs with `host` ignored. Every departure led back to an earliest step.
  Half were also compared with `host` left out of the records, and had the same suspects and earliest
  steps. Also odd and deep settings, and bad `ignore_settings`.
- Ten clients of two members uploading, deleting, recording and fetching the same files, through
  eight kills. Strangers, repeats with idempotency keys, ranges, paging, and kits with odd names.
- Stored copies that were cut short, lost, or replaced by a link or a folder. A linked data/files,
  and each of the store's own files cut short or removed.
- The largest runs in six shapes, keyed tables at their limits in seven, and README.md's example.

I didn't try a full disk, or any address but the loopback.

# Where Two Experiments Diverged

You reran an experiment and got different numbers. This HTTP service finds the step where that
began.

The author and the reproducer each upload their files and record a *run*, which lists every step's
inputs, settings and outputs. The service compares the two runs, names the earliest steps at fault,
and follows their differences downstream. It tells a step that was given something else from one
that behaved differently on the same inputs. For each suspect step it offers a *kit*, which is an
archive of the step's record and just the files needed to repeat it.

## Running it
Build the server and start it:

    stet build
    tmp/main

It listens on 127.0.0.1:8080 and keeps its data in data/. Set HOST, PORT or DATA to change those.
Runs are kept in memory. Give the server at least 2 GiB, which it needs to compare the largest runs,
and to delete them once that memory is full. To copy its data safely, follow the steps for
[backing up](#backing-up).

**It's meant for a trusted network,** because anyone who can reach it may join. A member can read
every run and its files. Quotas are for each member and nothing limits their sum, so a few accounts
can fill the disk or the memory (about 750 MB each) and stop everyone's uploads, and only they can
delete what they stored.

## An example
With a new server running, paste these commands into another shell. They need curl and Python. They
join as a member, record two runs that sort some data and fit a model, and compare them.
```sh
api=http://127.0.0.1:8080
field() { python3 -c "import json, sys; print(json.load(sys.stdin)['$1'])"; }
token=$(curl -s $api/join --json '{"name": "ann", "password": "a long password"}' | field token)
call() { route=$1; shift; curl -s -H "Authorization: Bearer $token" "$api$route" "$@"; }
upload() { printf "$1" | call /files --data-binary @- | field sha256; }

# Records a run of two steps, given the contents of its raw data and of its model.
record() {
  call /runs --json '{"title": "Growth rate", "steps": [
    {"name": "sort",
     "inputs": {"raw.csv": "'$(upload "$1")'"}, "outputs": {"tidy.csv": "'$(upload '1\n2\n')'"}},
    {"name": "fit", "settings": {"seed": 7},
     "inputs": {"tidy.csv": "'$(upload '1\n2\n')'"}, "outputs": {"model.txt": "'$(upload "$2")'"}}
  ]}' | field id
}
original=$(record '2\n1\n' 'slope=0.50\n')
rerun=$(record '1\n2\n' 'slope=0.57\n')

call /compare --json '{"original": "'$original'", "reproduction": "'$rerun'",
  "tolerance": {"absolute": 0.01}}' | python3 -m json.tool
call /runs/$original/steps/1/kit | tar -t
```
This is the part of the report that matters:
```json
{
  "outcome": "diverged",
  "earliest": ["sort", "fit"],
  "results": {"model.txt": "different"},
  "steps": [
    {"name": "sort", "verdict": "changed_inputs", "reaches_results": false},
    {"name": "fit", "verdict": "unrepeatable", "reaches_results": true}
  ],
  "numeric_checks": {
    "model.txt": {"first_mismatch": {"line": 1, "original": "0.50", "reproduction": "0.57"}}
  }
}
```
`sort` was given its raw data in another order, but wrote the same file, so that made no difference
to the results. `fit` had the same input and seed in both runs, and yet its slope moved by more than
the tolerance, so that's the step to look into. The last command lists the kit for `fit`:
```text
step.json
inputs/tidy.csv
```

## Recording a run
Upload each file, and then name it in the run by the `sha256` that you were given.

List a run's steps in the order that they ran, each with its own name. Files link the steps by name,
so in one run a name has one content and at most one writer. Record a step's code and environment
among its inputs or settings, since the service knows only what's recorded.

## Comparing
A comparison pairs the steps of the `original` run with those of the `reproduction` by name, or
failing that by the names of their outputs. Files have to match exactly, unless you declare a
[tolerance](#tolerances) or describe them as [tables](#comparing-tables). Files that differ only in
ways that those allow are called *close*.

Each step gets one of these verdicts. A *suspect* brings in a difference of its own, where other
steps at most pass one on.

| Verdict | Meaning | Suspect |
|-|-|-|
| `identical` | Inputs, settings and outputs all match exactly | |
| `within_tolerance` | The settings match or are [ignored](#ignoring-settings), and the files that don't match are close | |
| `unrepeatable` | Inputs and settings match exactly, and outputs differ | yes |
| `amplified` | Settings match or are ignored, and inputs are close, but outputs differ | yes |
| `changed_inputs`, `changed_settings`, `changed_inputs_and_settings` | The step was given something else, whatever it then wrote | yes |
| `missing`, `added` | It's only in the original, or only in the reproduction | yes |
| `inherited` | It read a difference from upstream, and its outputs differ | |
| `absorbed` | It read a difference from upstream, but its outputs match or are close | |

Outputs that are close don't make a step unrepeatable, though the report still shows them. Inputs
never get that allowance, since an unrepeatable step's must match exactly.

The rest of the report says where the differences begin, and where they go:
- `outcome` is `identical` if every step is, and `within_tolerance` if every step is that or
  `identical`. Otherwise it's `diverged`, even if the results match.
- `earliest` names the suspects that no earlier suspect's difference reaches. Start with those.
- `results` compares the final files, which are those that either run writes and never reads.
- Each of the `steps` lists the `settings`, `inputs` and `outputs` that aren't identical.
  `passes_to` names the steps that read such an output, and `reaches_results` says whether that path
  leads to results that differ. A suspect has a `kit` for each run that it's in.

## Tolerances
Two text files are close if only their numbers differ, each by at most
`absolute + relative × |original|`. The request's `tolerance` covers every file that a step wrote.
`file_tolerances` sets one for any file by name, and overrides the general one, as in
`{"raw.csv": {"relative": 1e-9}, "ids.txt": null}`, where null means exact.

The report's `numeric_checks` repeats the tolerance beside each text file that it was used on. If
the file isn't close, it also gives the first mismatch, and quotes numbers as they were written.

Under a tolerance these don't count either, though files that differ in them are never `identical`:
- Spaces just before or just after a number, however many. They still end a field. Other spaces,
  and all tabs, count.
- CR LF in place of LF. A lone CR counts, and so does a missing last line ending.
- A UTF-8 byte order mark at the very start of a file.
- `D` or `d` in place of an exponent's `e`, if a sign follows it, as in `1.0D+00`.

Numbers such as `0,5` have [a rule of their own](#decimal-commas).

## Ignoring settings
`ignore_settings` lists settings that shouldn't count against a step, such as where it ran.

    {"ignore_settings": ["host", "threads"]}

A name means the top-level setting with exactly that name, in every step of both runs, even if only
one step of a pair has it. Each step gets the verdict that its files and its other settings call
for, with two exceptions if an ignored setting differs:
- A step that would be `identical` is `within_tolerance`.
- A step that would be `unrepeatable` stays `changed_settings`, since its settings don't match
  exactly, and that may be why its outputs differ.

An ignored setting that differs is still in the step's `settings`, with `"ignored": true`. Other
entries have no such field. Stored runs and kits keep all of their settings.

A name that no step of either run has gets 400 `unknown_setting`, and anything but a list of strings
gets 400. A repeated name counts once, and an empty list ignores nothing.

## Comparing tables
`tables` describes files by name, whether they were supplied or written. Each field is optional.

    {"tables": {"g.csv": {"separator": ",", "comment": "#", "key": ["id"],
      "columns": {"p": {"relative": 1e-6}, "n": null, "secs": "ignore"}}}}

A described file is read only if both runs have it and it differs. The separator is a comma (the
default), a tab or a semicolon. A cell that starts with a double quote may hold separators, line
endings and doubled quotes, and its outer quotes don't count. Rows end at LF, CR LF or the file's
end. A leading byte order mark is skipped, and so are empty lines and lines that start with
`comment`, outside cells. The first row names the columns.

Columns pair by name. Rows pair by position, or in any order by the exact text of their `key` cells.
Two cells pass if their text is the same, or if both are numbers within the column's tolerance,
padded or not. That's its entry in `columns`, or else the file's. With null or no tolerance, only
the same text passes. An ignored column never fails, and one file may lack it. The files are `close`
if all rows and all other columns pair, and no cell fails.

A table that was read has an entry in `table_checks`, and none in `numeric_checks`. No other file
has an entry there, so without `tables` it's empty. In an entry:
- `table` repeats its description.
- `rows` counts `paired`, `only_in_original` and `only_in_reproduction`, and gives the `side` and
  `line` of any `first_unpaired`, preferring the original's. A row's line is where it begins.
- `columns` has every column by name. An unpaired one has only `only_in`. The rest have the
  `tolerance` used (which may be null or `"ignore"`), counts of cells whose text `changed` and that
  `failed`, any `first_failure` in the original's order, and `gap`.
- `gap` has the largest `absolute` and `relative` differences among the column's pairs of numbers.
  Each is exact, then rounded up to three significant digits, so declaring either as the column's
  tolerance makes all those pairs pass. It's null if no tolerance could, as for a relative
  difference from 0.

A bad table is `different`, and its entry has only `table` and `problem`. That gives the `side`,
`line` and `reason` of the first, preferring the original's. The reasons are `no_header`,
`zero_byte`, `broken_quoting`, `wrong_length`, `repeated_column`, `missing_key_column` and
`repeated_key`.

A bad description gets 400. The code is `unknown_file` for a file that neither run has, and
`unknown_column` for a name that neither of two readable tables has.

**Limits.** A table may be as large as any file. Beyond these, the comparison is refused with 422
`table_too_large`, whose `field` names the file:

| What | At most |
|-|-|
| A row, counting its cells' text and one more byte for each | 16 MiB |
| With a key, each file's rows after the header, counted in the same way | 2,000,000 rows and 128 MiB |
| The columns of all of a report's tables together | 200,000, and 64 MiB of JSON |

A GiB of ordinary numbers takes about 20 s. With a key the rows are held in memory, which takes
about 230 MB for a million rows in 100 MB, and up to 900 MB at the limit. If several such
comparisons fill the server's memory, some get 503 or 507, and can be asked for again.

## Decimal commas
Outside tables, the text can't settle whether `0,5` is one number or two, so it has to pass both
ways. A comma always separates, and the numbers on its two sides are compared. Then take the stretch
of text around it, between separators other than the comma, which are whitespace and
`;:=()[]{}<>|%"'`. If in both files that has just one comma, with a digit on each side, and would be
a number with a point in its place, those two numbers have to be within the tolerance too. Where
only this fails, the mismatch quotes both stretches whole, as for `0,005` against `0,5`. The limits
are:
- Numbers that are close as decimals may fail as parts, as `0,5` does against `0,50`, and `0,999`
  against `1,000`.
- Two whole numbers may fail as a decimal. The row `1,999` isn't within 1% of `1,1000`, since 1.999
  is far from 1.1000. Describe such a file as a table, where a comma is never a decimal point.
- Any other stretch is compared only by its parts: one with another comma, even at its end, with a
  point or other text, or of over 400 bytes. So `1,05,7` is close to `1,5,7`, `1.000,05` to
  `1.000,5`, and `$0,05` to `$0,5`.

## Routes
All but `/join`, `/login` and `/healthz` need `Authorization: Bearer TOKEN`.

| Route | What it does |
|-|-|
| `POST /join`, `/login`, `/logout` | The first two take `name` and `password`, and give a `token` |
| `POST /files` | Stores the body, and gives its `sha256`. Send the file itself, as `curl --data-binary @FILE` does. A `multipart/form-data` form, as from `curl -F`, gets 415 `form_upload` |
| `GET /files` | Lists your uploads |
| `GET /files/:sha256` | Downloads a file of yours, or of any run |
| `DELETE /files/:sha256` | Deletes your upload, or gives 409 while any run refers to it |
| `POST /runs` | Records a run, and so **publishes it and its files to every member** |
| `GET /runs` | Lists runs. `?mine=true` and `?file=SHA256` narrow the list |
| `GET /runs/:id`, `DELETE /runs/:id` | Shows a run, or deletes one of yours |
| `GET /runs/:id/lineage?name=FILE` | Gives the steps and supplied files that made a file |
| `GET /runs/:id/steps/:position/kit` | Downloads a tar of one step's record and inputs. Positions start at 0 |
| `POST /compare` | Compares two runs, and saves nothing |

A list gives 50 entries at a time, or any `limit` from 1 to 200. To get the following page, pass the
reply's `next` as `from`.

## Damaged files
A stored copy is damaged if it's lost or doesn't match its digest. A download, a kit or a comparison
checks the whole of each file that it reads, even for a range, so a large one takes a while to
begin. If a run refers to the file, any member's sound copy will do, and otherwise only your own.
Failing that, the answer is 409 `damaged_file`, with the digest as `field`, and the log names the
copy.

To mend your copy, upload the same bytes again. That answers 200, keeps `uploaded_at`, and works
even if a run refers to the file or your quota is full.

If the folder data/files is lost, the next upload makes it again, with no restart. But if it's a
link whose target is gone, uploads get 500 and the link is left alone, until the target is back. The
server won't start meanwhile. To keep the files on another disk, make data/files a link to a folder
there, and name that folder in MORE_DATA.

## Backing up
The contents of uploads are in data/files, outside the store that lists them. **A plain copy of a
running server may lack files,** and yet start without complaint, since it gets the two at different
moments. So stop the server, wait until it has exited, and only then copy the whole folder. With
`pid` set to the server's process id:
```sh
kill "$pid" &&
  while kill -0 "$pid" 2>/dev/null; do sleep 1; done &&
  (umask 077 && tar -chf backup.new -C "${DATA:-data}" . && sync backup.new && mv backup.new backup.tar)
```
Then start the server again. If a service manager runs it, stop and start it through that, and run
just the last line in between. Requests get about 8 s to finish, so a long upload may have to be
sent again. `-h` copies the files even if data/files is a link, and an earlier backup.tar is
replaced only if `tar` succeeds. Keep it on another machine, and keep it private, since it has the
members' accounts and unpublished uploads.

To restore it, unpack it into a new folder, and never over other data:
```sh
mkdir -m 700 restored && tar -xf backup.tar -C restored
```
Then start the server with `DATA=restored tmp/main`. It has every run and upload that was there when
the server stopped.

## What's proved, and what's tested
The compiler checks a proof for every possible input, where a test tries only some. In short, it's
proved that a report gives each step the right verdict and lists every difference, once it's known
which files are close. **Whether two files are close is only tested,** apart from the pieces under
rules 5 to 7 below. It's also proved that no route deletes a file that a run refers to.

These limits apply to all of the proofs:
- They trust the store's library, and assume that files with the same SHA-256 are the same.
- They say what's true of an answer. That a valid request gets one, and in good time, is only
  tested.
- Those about a report start from the two runs, the answer for each file and the settings to ignore.
  Passing those to the report, and writing it as JSON, are only tested.
- It's only tested that callers are who they say, that strangers are turned away, and that the data
  survives crashes and simultaneous requests.

The rules are numbered as in NOTES.md, and most are proved in part.

1. **A step is unrepeatable only if just its outputs differ.** It's proved that steps are paired as
   described under [Comparing](#comparing), and that each verdict is given exactly when the table of
   verdicts and the rules for ignoring settings say. It's also proved that an unrepeatable step
   lists no changed input or setting, and lists an output that isn't close.
2. **Every difference is reported.** It's proved that every step of both runs is in the report, with
   exactly the settings, inputs and outputs that differ, even if they're close. It's proved that
   `results`, `passes_to` and `outcome` are as described under Comparing, and that runs are
   `identical` only if each step has an exact match in the other. It's only tested that
   `reaches_results` is right, and that nothing is listed twice.
3. **The earliest steps are named, and suspects get kits.** It's proved that a step is offered a kit
   from each of its runs exactly when it's a suspect, and that the offer names that step and just
   its inputs. It's only tested that the right steps are `earliest`, that they account for every
   departure, and that a kit's archive holds the right files.
4. **A setting that you didn't name always counts.** It's proved that a step is a suspect if a
   setting differs that isn't ignored. It's proved that just the settings that you named are chosen
   to be ignored, that only they are marked `ignored`, and that the check for unknown names passes
   exactly when some step has each. It's only tested that a comparison makes that check, that it
   refuses a bad list as described, and that stored runs and kits keep their ignored settings.
5. **Text files are close only within their tolerance.** It's proved that the files chosen for
   comparing are just those that differ and have a tolerance or a description. It's proved that each
   is chosen with its own, and gets the answer that was found for it. The exact arithmetic on two
   numbers is proved too, both the quick kind and the kind for long numbers. But most pairs are
   decided by an estimate in floats, which is only tested. So is the code that reads the files,
   finds and parses their numbers, passes over padding and the like, and compares decimal commas
   both ways.
6. **Tables are close only if every row pairs and every cell passes.** It's proved that only a
   described file is chosen to be read as a table, and that `table_checks` lists just the checks of
   tables. It's proved that a table is close exactly when its entry there shows no unpaired row, and
   no unpaired or failed column that isn't ignored. It's proved that two cells which are compared
   and differ are counted, and that they fail unless they're ignored or are numbers with a
   tolerance. The quick arithmetic on two numbers is proved exact whenever it answers. The code that
   reads a file in the way that was chosen, pairs its rows and columns, gives each column its rule
   and parses numbers is only tested. It's also only tested that every pair of cells is compared,
   that numbers outside their tolerance fail, and that the entry shows the counts that were made.
7. **A reported gap works as a tolerance.** All that's proved is that rounding a difference to three
   digits never makes it smaller. It's only tested that the differences are right, that the largest
   is kept, that it's rounded no further than needed, and that it's spelled as a valid tolerance.
8. **A run's files are kept.** It's proved that no route removes an upload while a run refers to it,
   or records a run whose file hasn't been uploaded. It's also proved that the server erases a
   stored file only after checking that it's marked for erasing. That check itself is only tested,
   as is the code that saves a file's bytes and erases them promptly. At run time, the store refuses
   any change that would mark an upload's current copy for erasing.
9. **Nobody alters a run, or deletes what isn't theirs.** It's proved that no route edits a run, or
   deletes another member's run or upload.
10. **An upload is private until a run refers to it.** It's proved that no route lets someone else
    publish it in a run. It's proved that the lookup behind downloads, kits and comparisons finds a
    file exactly if it's yours or a run refers to it. It's also proved that the checks on deleting a
    file and recording a run refuse a private file just as they do one that nobody has. It's only
    tested that each route uses that lookup and those checks for its caller, and that no other
    reply, such as a list, reveals the upload.
11. **Nobody is given damaged bytes.** All that's proved is which copies may stand in for a damaged
    one: all of them if a run refers to the file, and otherwise just your own. It's only tested that
    each of those copies is then tried. At run time, a file is checked against its digest before
    it's used, and each block again as it's read, by a 64-bit checksum from that first reading. The
    limits in package.stet keep a route from reading a file in any other way.
12. **An upload can be downloaded or leaves nothing, and mending only puts back the right bytes.**
    It's proved that no route changes an upload's recorded size or time, or drops its old copy
    without marking that for erasing. It's also proved that a new copy is offered to the store with
    the digest and size that were worked out as it arrived. It's only tested that the digest and
    size are right, that the copy is stored under them, and that a copy is replaced just when it
    isn't sound. The rest of the rule is only tested too, including what happens to a form, in a
    crash, and when the folder is lost before or during an upload.

It's also proved that a run which passes its checks has the steps that were sent, with one content
and at most one writer for each file's name. That only such a run is saved is only tested, as are
lineage and the quotas. The compiler checks that a comparison saves nothing. Wherever this list says
that no route does something, the store also refuses such a change at run time.

Reports are tested against a slow model that calls none of the code (src/model.tests), both directly
and through the server. Close files, lineage and several members' requests at once have models of
their own, as do tables (test/table_model.py), and the tolerance arithmetic is tested against exact
fractions. The scripts in test/ run the largest files, tables, runs and reports through the built
program, delete from a full store, damage a file during its download, time numbers on the edge of a
tolerance, and run this page's example and its commands to back up a busy server and restore it.
slow/full_quota.py, which is run by hand, mends a file with the quota full and downloads a kit of
20 GiB.

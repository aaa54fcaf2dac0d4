# Where Two Experiments Diverged

An HTTP store for research files and the runs that made them. Upload files, record each step's
inputs, settings and outputs, and ask where a reproduction departs from the original. The report
names the earliest steps at fault, follows their differences downstream, and offers the files that
repeat each suspect step.

## Running it
    stet build
    tmp/main

It listens on 127.0.0.1:8080 and keeps its data in data/. Set HOST, PORT or DATA to change those.
The contents of uploads are in data/files, outside the store, so back up the whole folder.
Runs are kept in memory. Give the server at least 2 GiB, which it needs to compare the largest runs,
and to delete them once that memory is full.

**It's meant for a trusted network,** because anyone who can reach it may join. A member can read
every run and its files. Quotas are for each member and nothing limits their sum, so a few accounts
can fill the disk or the memory (about 750 MB each) and stop everyone's uploads, and only they can
delete what they stored.

## An example
```sh
api=http://127.0.0.1:8080
field() { python3 -c "import json, sys; print(json.load(sys.stdin)['$1'])"; }
token=$(curl -s $api/join --json '{"name": "ann", "password": "a long password"}' | field token)
call() { path=$1; shift; curl -s -H "Authorization: Bearer $token" "$api$path" "$@"; }
upload() { printf "$1" | call /files --data-binary @- | field sha256; }

# Records a run of two steps, given the contents of its raw data and of its model.
record() {
  call /runs --json '{"title": "Growth rate", "steps": [
    {"name": "sort",
     "inputs": {"raw.csv": "'$(upload "$1")'"}, "outputs": {"tidy.csv": "'$(upload '1\n2\n')'"}},
    {"name": "fit", "settings": {"seed": 7},
     "inputs": {"tidy.csv": "'$(upload '1\n2\n')'"}, "outputs": {"model.txt": "'$(upload "$2")'"}}
  ]}' | field id
}
original=$(record '2\n1\n' 'slope=0.50\n')
rerun=$(record '1\n2\n' 'slope=0.57\n')

call /compare --json '{"original": "'$original'", "reproduction": "'$rerun'",
  "tolerance": {"absolute": 0.01}}' | python3 -m json.tool
call /runs/$original/steps/1/kit | tar -t
```
The report says that `sort` had `changed_inputs`, which made no difference to the results, and that
`fit` is `unrepeatable`. The kit for `fit` holds step.json and inputs/tidy.csv.

## Routes
All but `/join`, `/login` and `/healthz` need `Authorization: Bearer TOKEN`.

| Route | What it does |
|-|-|
| `POST /join`, `/login`, `/logout` | The first two take `name` and `password`, and give a `token` |
| `POST /files` | Stores the body, and gives its `sha256` |
| `GET /files` | Lists your uploads |
| `GET /files/:sha256` | Downloads a file of yours, or of any run |
| `DELETE /files/:sha256` | Deletes your upload, or gives 409 while any run refers to it |
| `POST /runs` | Records a run, and so **publishes it and its files to every member** |
| `GET /runs` | Lists runs. `?mine=true` and `?file=SHA256` narrow the list |
| `GET /runs/:id`, `DELETE /runs/:id` | Shows a run, or deletes one of yours |
| `GET /runs/:id/lineage?name=FILE` | Gives the steps and supplied files that made a file |
| `GET /runs/:id/steps/:position/kit` | Downloads a tar of one step's record and inputs. Positions start at 0 |
| `POST /compare` | Compares two runs, and saves nothing |

A list takes `limit`, and `from` with the previous page's `next`.

List a run's steps in the order that they ran, each with its own name. Files link the steps by name,
so in one run a name has one content and at most one writer. Record a step's code and environment
among its inputs or settings, since the service knows only what's recorded.

## Damaged files
A stored copy is damaged if it's lost or doesn't match its digest. A download, a kit or a comparison
checks the whole of each file that it reads, even for a range, so a large one takes a while to begin.
If a run refers to the file, any member's sound copy will do, and otherwise only your own. Failing
that, the answer is 409 `damaged_file`, with the digest as `field`, and the log names the copy.

To mend your copy, upload the same bytes again. That answers 200, keeps `uploaded_at`, and works
even if a run refers to the file or your quota is full.

## Comparing
Steps are paired by name, or failing that by the names of their outputs. Files are compared exactly
unless you declare a tolerance. `tolerance` covers every file that a step wrote, and
`file_tolerances` overrides it by name, as in `{"raw.csv": {"relative": 1e-9}, "ids.txt": null}`,
where null means exact. Two text files are `close` if only their numbers differ, each by at most
`absolute + relative × |original|`. `numeric_checks` gives the first mismatch in those that aren't,
and quotes numbers as they were written.

Under a tolerance these don't count either, though files that differ in them are never `identical`:
- Spaces just before or just after a number, however many. They still end a field. Other spaces,
  and all tabs, count.
- CR LF in place of LF. A lone CR counts, and so does a missing last line ending.
- A UTF-8 byte order mark at the very start of a file.
- `D` or `d` in place of an exponent's `e`, if a sign follows it, as in `1.0D+00`.

| Verdict | Meaning | Suspect |
|-|-|-|
| `identical` | Inputs, settings and outputs all match exactly | |
| `within_tolerance` | The settings match, and the files that don't are close | |
| `unrepeatable` | Inputs and settings match exactly, and outputs differ | yes |
| `amplified` | Settings match and inputs are close, but outputs differ | yes |
| `changed_inputs`, `changed_settings`, `changed_inputs_and_settings` | The step was given something else, whatever it then wrote | yes |
| `missing`, `added` | It's only in the original, or only in the reproduction | yes |
| `inherited` | It read a difference from upstream, and its outputs differ | |
| `absorbed` | It read a difference from upstream, but its outputs match or are close | |

Each step lists the `settings`, `inputs` and `outputs` that aren't identical, the steps that it
`passes_to`, and whether such a path `reaches_results` that differ. A suspect has a `kit` for each
run. `earliest` names the suspects that no earlier suspect's difference reaches. `results` covers
the files that are written and never read, and `outcome` is `identical`, `within_tolerance` or
`diverged`.

## What's proved, and what's tested
The rules are numbered as in NOTES.md. The proofs take the store's library on trust, and take equal
SHA-256 digests for equal files. Those about a report are about the value that `reports.report`
returns, given two runs and which of their files are close. Passing it those, and writing its answer
as JSON, are only tested.

| Rule | Proved | Only tested |
|-|-|-|
| 1. Unrepeatable | Each verdict is given exactly when the table above says. An unrepeatable step lists no changed input or setting, and lists an output that isn't close | |
| 2. Every difference | Every step of both runs is in the report, with exactly the settings, inputs and outputs that differ, whatever its verdict. `results`, `passes_to` and `outcome` are as described above. Runs are called `identical` only if each step has a twin in the other | `reaches_results`, and that no step or difference is listed twice |
| 3. Retained files | No route removes an upload while a run refers to it, or records a run whose file hasn't been uploaded. A file's contents are erased only after the store has marked them for erasing, and not while their upload may have been saved | Saving the contents, erasing them promptly, and surviving crashes and races |
| 4. Close files | The files chosen for checking are just those that differ and have a tolerance, each with its own tolerance and its two contents. Each gets the answer for those, and files that have all three in common are compared just once. Once two numbers are parsed, their exact comparison is right | Reading the files, splitting them into fields, passing over padding and the other forms, parsing numbers, and the quicker estimate in floats that decides most of them |
| 5. Earliest steps and kits | A step is offered a kit from each of its runs exactly when it's a suspect, and the offer names that step and just its inputs | Which steps are `earliest`, that they account for every departure, and what's in the archive |
| 6. Other members' data | No route edits a run, or deletes another member's run or upload | That the caller is who they say, and that routes turn strangers away |
| 7. Private uploads | No route records a run that publishes someone else's private upload. The lookup behind downloads, kits and comparisons finds a stored file exactly if it's yours or a run refers to it. A refusal to delete or record it is the same as for a file that nobody has | That each handler makes that lookup for the real caller, and that no other reply, such as a list, depends on the upload |
| 8. Damaged files | The copies that may stand in for a damaged one are all those of that file if a run refers to it, and otherwise just your own | Trying each of those, and checking its bytes |
| 9. Mending | No route changes an upload's size or time, or drops its file without marking that for erasing. An arriving file is offered to the store under the digest and size that were worked out as it was saved | Working those out, that the store files it under them, that a copy is replaced just when it isn't sound, and surviving crashes and races |

It's also proved that steps are paired as described above, and that a record which passes its checks
has the steps that were sent, with one content and at most one writer for each file's name. That
only such a record is saved, and that a valid one is accepted, are tested. So are lineage and the
quotas.

**Checked at run time,** on every change: all that the table says no route does, and that no
upload's contents are marked for erasing. That last one isn't proved. On every read, a file is
checked against its digest, and each block is then checked again as it's used, by a 64-bit checksum
from the first reading. The limits in package.stet keep a route from reading a file any other way.

Reports are tested against a slow model that calls none of the code (src/model.tests), both directly
and through the server. Close files, lineage and several members' requests at once have models of
their own, and the tolerance arithmetic is tested against exact fractions. The scripts in test/ run
the largest files, runs and reports through the built program, delete from a full store, and damage
a file during its download. slow/full_quota.py, which is run by hand, mends a file with the quota
full and downloads a kit of 20 GiB.

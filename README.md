# Where Two Experiments Diverged

An HTTP store for research files and the runs that made them. Upload files, record each step's
inputs, settings and outputs, and ask where a reproduction departs from the original. The report
names the earliest steps at fault, follows their differences downstream, and offers the files that
repeat each suspect step.

## Running it
    stet build
    tmp/main

It listens on 127.0.0.1:8080 and keeps its data in data/. Set HOST, PORT or DATA to change those.
The contents of uploads are in data/files, outside the store, so back up the whole folder.

## An example
```sh
api=http://127.0.0.1:8080
field() { python3 -c "import json, sys; print(json.load(sys.stdin)['$1'])"; }
token=$(curl -s $api/join --json '{"name": "ann", "password": "a long password"}' | field token)
call() { path=$1; shift; curl -s -H "Authorization: Bearer $token" "$api$path" "$@"; }
upload() { printf "$1" | call /files --data-binary @- | field sha256; }

# Records a run of two steps, given the contents of its raw data and of its model.
record() {
  call /runs --json '{"title": "Growth rate", "steps": [
    {"name": "sort",
     "inputs": {"raw.csv": "'$(upload "$1")'"}, "outputs": {"tidy.csv": "'$(upload '1\n2\n')'"}},
    {"name": "fit", "settings": {"seed": 7},
     "inputs": {"tidy.csv": "'$(upload '1\n2\n')'"}, "outputs": {"model.txt": "'$(upload "$2")'"}}
  ]}' | field id
}
original=$(record '2\n1\n' 'slope=0.50\n')
rerun=$(record '1\n2\n' 'slope=0.57\n')

call /compare --json '{"original": "'$original'", "reproduction": "'$rerun'",
  "tolerance": {"absolute": 0.01}}' | python3 -m json.tool
call /runs/$original/steps/1/kit | tar -t
```
The report says that `sort` had `changed_inputs`, which made no difference to the results, and that
`fit` is `unrepeatable`. The kit for `fit` holds step.json and inputs/tidy.csv.

## Routes
All but `/join`, `/login` and `/healthz` need `Authorization: Bearer TOKEN`.

| Route | What it does |
|-|-|
| `POST /join`, `/login`, `/logout` | The first two take `name` and `password`, and give a `token` |
| `POST /files` | Stores the body, and gives its `sha256` |
| `GET /files` | Lists your uploads |
| `GET /files/:sha256` | Downloads a file of yours, or of any run |
| `DELETE /files/:sha256` | Deletes your upload, or gives 409 while any run refers to it |
| `POST /runs` | Records a run, and so **publishes it and its files to every member** |
| `GET /runs` | Lists runs. `?mine=true` and `?file=SHA256` narrow the list |
| `GET /runs/:id`, `DELETE /runs/:id` | Shows a run, or deletes one of yours |
| `GET /runs/:id/lineage?name=FILE` | Gives the steps and supplied files that made a file |
| `GET /runs/:id/steps/:position/kit` | Downloads a tar of one step's record and inputs. Positions start at 0 |
| `POST /compare` | Compares two runs, and saves nothing |

A list takes `limit`, and `from` with the previous page's `next`.

List a run's steps in the order that they ran, each with its own name. Files link the steps by name,
so in one run a name has one content and at most one writer. Record a step's code and environment
among its inputs or settings, since the service knows only what's recorded.

## Comparing
Steps are paired by name, or failing that by the names of their outputs. Files are compared exactly
unless you declare a tolerance. `tolerance` covers every file that a step wrote, and
`file_tolerances` overrides it by name, as in `{"raw.csv": {"relative": 1e-9}, "ids.txt": null}`,
where null means exact. Two text files are `close` if only their numbers differ, each by at most
`absolute + relative × |original|`. `numeric_checks` gives the first mismatch in those that aren't.

| Verdict | Meaning | Suspect |
|-|-|-|
| `identical` | Inputs, settings and outputs all match exactly | |
| `within_tolerance` | The settings match, and the files that don't are close | |
| `unrepeatable` | Inputs and settings match exactly, and outputs differ | yes |
| `amplified` | Settings match and inputs are close, but outputs differ | yes |
| `changed_inputs`, `changed_settings`, `changed_inputs_and_settings` | The step was given something else, whatever it then wrote | yes |
| `missing`, `added` | It's only in the original, or only in the reproduction | yes |
| `inherited` | It read a difference from upstream, and its outputs differ | |
| `absorbed` | It read a difference from upstream, but its outputs match or are close | |

Each step lists the `settings`, `inputs` and `outputs` that aren't identical, the steps that it
`passes_to`, and whether such a path `reaches_results` that differ. A suspect has a `kit` for each
run. `earliest` names the suspects that no earlier suspect's difference reaches. `results` covers
the files that are written and never read, and `outcome` is `identical`, `within_tolerance` or
`diverged`.

## What's proved, and what's tested
Proved, taking the store's library on trust, and taking equal SHA-256 digests for equal files:
- A pair of steps is judged unrepeatable exactly when its inputs and settings match and its outputs
  are neither identical nor close. Which files are close is only tested.
- Every step of both runs gets a verdict. It's `identical` or `within_tolerance` exactly when the
  table above says so, whatever happens downstream.
- No route removes or replaces an upload while a retained run refers to it, or records a run whose
  file hasn't been uploaded.
- No route edits a run, or deletes another member's run or upload.

Checked on every change: the last two again, and that no upload's contents are marked for erasing.

Only tested: which steps are paired, the choice among the other verdicts, following differences and
finding the earliest steps (against a slow model), the tolerance arithmetic (against exact
fractions), the report's JSON, lineage, kits, the privacy of uploads, saving and erasing their
contents, and surviving crashes and races. The scripts in test/ run the largest files and runs
through the built program.

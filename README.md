# Blind Fossil Family Trees

Researchers work out how fossil animals are related by scoring their features, such as the shape of a
tooth, and a favorite theory can sway what they see. This HTTP service lets each member of a team score
the fossils alone, without being told which is which. It then builds a family tree from everyone's
scores, and tells the team which of their disagreements could change it, so that they know which bones to
examine together.

## How a study works

An **organizer** lists the specimens and the features. Each feature is on a bone and has some **states**,
such as "absent" and "present". The service gives each specimen a random code, and the organizer labels
the fossils with those. Since the organizer knows the codes, the scoring is left to the **researchers**.

A **reading** is one researcher's score for one feature of one specimen. It names a state, or is uncertain
between several, or is "missing" because the feature wasn't preserved. Their readings of one specimen make
a **sheet**. Where two researchers' readings differ in any way, that feature of that specimen is a
**dispute**.

When the organizer **closes** the study, the scoring ends and the names are revealed. The service then
works out the **blind result** in three steps.

1. **It merges the readings.** A feature is missing if at least half of those who scored it say so, or if
   nobody scored it, and it may then have any state. Otherwise it has the states that the most readings
   allow, so an even split becomes an uncertain score.
2. **It searches for the shortest tree,** which is the one that needs the fewest **changes** from one state
   to another. The **trees found** are the shortest that it meets, and those that need one more change. The
   shortest of them are the **tied** trees, even if there's only one, and one of those is **reported**. The
   **consensus** shows only groups of specimens that they all share.
3. **It tries each alternative,** which is a reading that the merge didn't adopt. An alternative **rules
   out** a tied tree if, under that reading, another tree found needs fewer changes. Its dispute is **worth
   examining** if it rules out any tied tree, and **important** if it rules out the reported one.

After looking at those bones together, the team can agree on new scores. The organizer records them as a
**revision**, which gets a result of its own and leaves the blind result as it was.

## Running a study

Build the server and start it:

    stet build
    tmp/main

It listens on `HOST`:`PORT` (127.0.0.1:8080), and keeps its data in `DATA` (data/). It's meant for a
team's own network, because anyone who can reach it can join and fill its memory.

The commands below run a small study on a new server. Paste them into a second terminal that has bash,
curl and python3. First, Olga creates the study and adds Ann and Bo, who score it. They agree about
everything but Dorudon. This part prints nothing.

```bash
api() { curl -s -X "$2" "127.0.0.1:8080$3" -H "Authorization: Bearer $1" ${4:+--json "$4"}; }
pick() { python3 -c "import json, sys; reply = json.load(sys.stdin); print($1)"; }
join() { curl -s 127.0.0.1:8080/join --json '{"name": "'$1'", "password": "a long password"}' | pick 'reply["token"]'; }
olga=$(join olga); ann=$(join ann); bo=$(join bo)

created=$(api $olga POST /studies '{"title": "Early whales",
  "specimens": ["Indohyus", "Pakicetus", "Rodhocetus", "Dorudon"],
  "features": [{"name": "cusps", "bone": "molar", "states": ["absent", "present"]},
               {"name": "fusion", "bone": "sacrum", "states": ["fused", "loose"]}]}')
study=/studies/$(pick 'reply["id"]' <<< "$created")
for name in ann bo; do api $olga POST $study/researchers '{"name": "'$name'"}' > /dev/null; done

code() { pick "reply['key'][$1]['code']" <<< "$created"; }
score() { api $1 PUT $study/scores/$(code $2) '{"scores": {"cusps": {"state": "'$3'"}, "fusion": {"state": "'$4'"}}}'; }
for who in $ann $bo; do score $who 0 absent fused; score $who 1 absent loose; score $who 2 present fused; done
score $ann 3 present loose
score $bo 3 absent fused
```

Olga closes the study. `show` waits for a result, and prints each of its fields on a line.

```bash
show() {
  while api $ann GET "$1" | grep -q '"analyzing"'; do sleep 1; done
  api $ann GET "$1" | pick '"\n".join(f"{name}: {json.dumps(value)}" for name, value in reply.items())'
}
api $olga POST $study/close > /dev/null
show $study/result
```

```text
tree: {"newick": "(Indohyus,((Pakicetus,Dorudon),Rodhocetus));", "changes": 2}
trees_found: 3
shortest_trees: 3
consensus: "(Indohyus,(Pakicetus,Dorudon,Rodhocetus));"
some_trees_dropped: false
disputes: 2
important_disputes: 1
disputes_to_examine: 2
bones: [{"specimen": "Dorudon", "code": "HXLXRE", "bone": "molar", "features": ["cusps"]}, {"specimen": "Dorudon", "code": "HXLXRE", "bone": "sacrum", "features": ["fusion"]}]
joint_disputes: []
```

Your codes will differ. All three possible trees tie, so the consensus can't say which of the last three
whales are closest. Either of Dorudon's bones could settle that, so both are listed. The alternatives in
Dorudon's two disputes show why.

```bash
api $ann GET $study/result/specimens/$(code 3) |
  pick '"\n".join(it["feature"] + ": " + json.dumps(each) for it in reply["disputes"] for each in it["alternatives"])'
```

```text
cusps: {"reading": {"state": "present"}, "changes": 3, "favors": {"tree": 2, "changes": 2}, "rules_out": 2}
cusps: {"reading": {"state": "absent"}, "changes": 2, "rules_out": 0}
fusion: {"reading": {"state": "loose"}, "changes": 2, "rules_out": 2}
fusion: {"reading": {"state": "fused"}, "changes": 2, "rules_out": 0}
```

If Ann is right about either feature, two of the three trees are ruled out. Bo's readings rule out none.
The team looks at the molar together and agrees that it has cusps, and Olga records that.

```bash
api $olga POST $study/revisions '{"note": "Examined on 9 January",
  "agree": [{"code": "'$(code 3)'", "feature": "cusps", "score": {"state": "present"}}]}' > /dev/null
show "$study/result?revision=1"
```

```text
tree: {"newick": "(Indohyus,(Pakicetus,(Rodhocetus,Dorudon)));", "changes": 2}
trees_found: 3
shortest_trees: 1
consensus: "(Indohyus,(Pakicetus,(Rodhocetus,Dorudon)));"
some_trees_dropped: false
disputes: 2
important_disputes: 0
disputes_to_examine: 0
bones: []
joint_disputes: []
revision: 1
agreed_disputes: 1
groups_gained: [["Rodhocetus", "Dorudon"]]
groups_lost: []
```

Now one tree is the shortest, and it groups Rodhocetus with Dorudon. Neither reading of the sacrum would
rule it out, so no bone is left to examine. Finally, Ann downloads the scores as a **matrix** in the NEXUS
format, which other tree programs read.

```bash
api $ann GET "$study/matrix?revision=1"
```

```text
#NEXUS
BEGIN DATA;
DIMENSIONS NTAX=4 NCHAR=2;
FORMAT DATATYPE=STANDARD MISSING=? SYMBOLS="01";
CHARSTATELABELS
1 'cusps' / 'absent' 'present',
2 'fusion' / 'fused' 'loose';
MATRIX
'Indohyus' 00
'Pakicetus' 01
'Rodhocetus' 10
'Dorudon' 1{01}
;
END;
```

## Routes

| Route | Who | What it does |
|-|-|-|
| `POST /join`, `/login` | anyone | Takes a `name`, which isn't an email address, and a `password`, and returns a bearer `token` |
| `POST /logout` | a member | Ends the login whose token it's sent with |
| `POST /studies` | a member | Takes a `title`, `specimens` and `features`. Trees are rooted beside the first specimen, so list the most distant relative first |
| `GET /studies?from=&limit=` | a member | Lists their studies, a page at a time. Pass `next` as `from` |
| `GET /studies/:id` | its team | Shows its `status` (open, analyzing or finished), features and codes, and how many specimens each researcher has scored. Until closing, only the organizer gets the `key` to the codes |
| `DELETE /studies/:id` | organizer | Deletes it, with its scores, revisions and results |
| `POST /studies/:id/researchers` | organizer | Adds the member with this `name` |
| `DELETE /studies/:id/researchers/:name` | organizer | Removes them and their scores, before closing |
| `PUT`, `GET /studies/:id/scores/:code` | researcher | Replaces or shows their own `scores` for a specimen, by feature name |
| `POST /studies/:id/close` | organizer | Ends the scoring for good, and starts the analysis |
| `GET /studies/:id/result` | its team | Shows the tree, and the bones to examine. It's 409 until the study is finished |
| `GET /studies/:id/result/specimens/:code` | its team | Shows the specimen's merged scores, who scored what in each dispute and its alternatives, and the result's `some_trees_dropped` |
| `GET /studies/:id/result/trees/:number` | its team | Shows a tree that was found. Tree 0 is the reported one |
| `POST /studies/:id/revisions` | organizer | Records a revision, and starts its analysis |
| `GET /studies/:id/revisions` | its team | Lists the revisions, oldest first, each with its number, `status` (analyzing or finished), note and entries |
| `GET /studies/:id/matrix` | its team | Gives the merged scores as NEXUS, or a revision's, or one researcher's |

A score is `{"state": "present"}`, `{"uncertain": ["small", "large"]}` or `"missing"`. A feature that's
left out isn't scored.

**In a result,** trees are in the Newick format, where parentheses enclose each group, and `shortest_trees`
counts the tied ones. `bones` holds the disputes that are worth examining, and the bones with the most come
first. An alternative's `changes` are the reported tree's under that reading, and `favors` gives a tree that
then needs fewer.

Some disputes only matter together, as when one researcher sees a feature in two whales and another sees it
in neither. So each researcher's alternatives for one feature are also tried all at once. They're a **joint
dispute** if together they rule out a tied tree, and none of them does alone. `joint_disputes` lists each
such `feature`, with its `bone` and `specimens`.

**A revision** can `agree` any dispute, with any valid score. An agreement stays in force until it's agreed
again, or until a revision lists its `code` and `feature` under `withdraw`. The result routes and the matrix
take `?revision=N`, and without it they give the blind result. `groups_gained` and `groups_lost` compare a
revision's consensus with the blind one.

**In a matrix,** a feature's states are 0 to 9 and then A to F. An uncertain score is in braces, and a
missing or unscored one is `?`. With `?researcher=NAME`, it has the scores that this researcher saved.

NOTES.md has the finer rules, such as the order of each list and which refusal a request gets.

## Limits

**The search isn't always right.**
- It may miss shorter or tied trees, so the consensus may show a false group and a bone may be left off the
  list. Listing the specimens in another order can change all of those. On very noisy studies of 60
  specimens, the tree can be a few changes too long.
- It can end well short of the best tree when specimens share very few scored features.
- It keeps at most 500 trees of each length, and readings are tried against those alone.
  `some_trees_dropped` is true if it met more, but it may have missed some even when that's false.
- Several readings together can favor a tree that's two or more changes behind. That isn't among the trees
  found, so it makes no joint dispute.

**Sizes are limited.**
- A study has 2 to 150 specimens, up to 500 features of 2 to 16 states, 12 researchers and 20 revisions.
  A revision has 1 to 1,000 entries. A member organizes up to 200 studies.
- A title, a note or a name in a study is one line of up to 200 bytes.
- The request for a study, a sheet or a revision has up to 6 MB. The largest matrix has about 5 MB.

**Large studies need time and memory.**
- A study of 60 specimens and 80 features takes up to 10 seconds to analyze, and the largest take about a
  minute.
- Each result of the largest study takes about 50 MB of memory, so with 20 revisions it takes over 1 GB.
- An analysis that lacks memory just shows as `analyzing`, and only the server's log says why. Nothing is
  lost. It's tried again until it succeeds, so restart the server with more memory.

## Old results

Data from an older version of this program still opens, and its studies can be revised and downloaded, even
if their names have characters that are now refused. An old account that's named by an email address can
organize, but can't be added to a study. A finished result is never worked out again, so there are two kinds
of old one.

| A result from | Lacks | Its `bones` |
|-|-|-|
| Before joint disputes | `joint_disputes` | List M1 and m1 as one bone |
| Before `rules_out` | That, and also `rules_out`, `worth_examining` and `disputes_to_examine` | Do the same, and hold just the important disputes, so some that are worth examining may be left out |

Any later analysis of such a study follows today's rules. Its `groups_gained` and `groups_lost` still go by
the consensus that the old result shows, so a group can come or go even though no score changed. The
proofs below don't cover an older program's work. That its data opens, with its results as they were, is only
tested.

## What's proved, and what's only tested

`stet prove --thorough` checks the proofs, and `stet test --thorough --scripts` runs the tests. A proof
covers every input, but all of these have three limits:
- They trust Stet's libraries, such as the store, sign-in, the job queue and JSON.
- They cover the function behind each route. That the route gives it the real caller and inputs, and sends
  back its answer, is only tested. So is storing a new study with the names and features sent.
- They say that a reply or a result is right if there is one. That a valid request is accepted, and that an
  analysis finishes, are only tested.

**This is proved of a result.**
- A saved sheet has just the scores that were sent. The analysis is given each saved reading of the study's
  researchers and no other, and merges them by the rule above.
- A feature that's merged as missing is never treated as absent: no tree needs more changes than it would
  with a score there. One researcher's "missing" can still be outvoted, even by "absent".
- Each count of changes is the exact minimum for its tree, and the reported tree is as short as any found.
- The groups that are chosen for the consensus are in every tied tree.
- The disputes, their alternatives, `important`, `worth_examining`, `rules_out` and `joint_disputes` are
  exactly as defined above. The tree that a reading `favors` is as short under it as any found.
- `bones` has each dispute that's worth examining once, under its own specimen and bone, and no other. Given
  the same trees found, which are listed doesn't depend on which tied tree is reported.
- The merged scores and the counts are shown as they were worked out. A tree's Newick text reads back, by our
  own reader, as the tree that was counted.

Working out a result, saving it and showing it are proved separately. They fit together because a closed
study's scores never change, and because the job queue is trusted to save the result that it was given.

**This is proved of a revision and of a matrix.**
- A saved revision has just the note and entries that were sent, and agrees only disputes.
- It's analyzed on just the agreements in force, and on the merged scores everywhere else. All that's proved
  of a result holds for those scores. The groups that are chosen for its consensus are also in each tree of
  an earlier result that ties.
- A matrix has just the scores that its result was analyzed on, or that its researcher saved. Its labels and
  rows read back, by our own reader, as those scores and the study's names.

**This is proved of who can see and change what.**
- Until closing, no reply or refusal depends on which specimen has which code, except to the organizer, or on
  what's in a sheet, except to its own researcher. This covers every route under /studies but creating a
  study. It doesn't cover how long a reply takes, or which specimens someone has scored.
- Only the study's team gets a matrix, and only once the study is closed.
- Nobody changes someone else's scores. The organizer can only discard them, by removing their researcher
  from an open study or by deleting the study. Nobody is a study's researcher twice.
- A closed study never reopens. Its researchers, features, codes and scores don't change until it's deleted,
  and nor does a revision or a result once it's saved.
- Only the organizer adds a revision, once the study's last result is saved, and at most 20 times.

**These rules are checked on every call.**
- Each tree found has each specimen once, and a revision's tree is as short, under its scores, as every tree
  in the study's earlier results. If either check failed, the status would stay `analyzing`.
- A new study's specimens, its features and each feature's states have different names. A new title, note or
  name is one line, and a member organizes at most 200 studies.

**The rest is only tested.** That includes:
- The search, and `some_trees_dropped`. It matches trying every tree of 7 specimens, and finds the same
  shortest trees of 14 to 18 in two orders.
- The rest of the consensus, including its text, and `groups_gained` and `groups_lost`.
- Which spellings are one bone, and the order of bones that have equally many disputes.
- Showing who scored what, a researcher's own scores, the record of revisions and a matrix's first four
  lines, and which error a refused request gets.
- That outsiders see nothing of a study, and that each study's codes are random and shown in sorted order.
- That acknowledged scores and revisions, and each analysis that is due, survive crashes and disk failures.

The tests also compare the server's replies on drawn studies with a slow, plain model. AGENTS.md says where
to find each kind of test and proof.

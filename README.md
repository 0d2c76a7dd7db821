# Blind Fossil Family Trees

An HTTP service where researchers independently score fossil features, then learn which of their
disagreements would change the resulting family tree.

An organizer lists the specimens and features, and labels the fossils with the random codes that come
back. Each researcher scores them alone, seeing only the codes. At closing, the service merges the
scores and moves branches in search of the tree with the fewest evolutionary changes. It then tries
each disputed reading against the trees that it found, and lists the bones to examine together. The
organizer records what the team then agrees as a revision, which gets a tree and a list of its own.

## Running it

    stet build
    tmp/main

It listens on `HOST`:`PORT` (127.0.0.1:8080), and keeps its data in `DATA` (data/). It's meant for a
team's own network, because anyone who can reach it can join and fill its memory.

This runs a small study in bash, with curl and python3:

```bash
api() { curl -s -X "$2" "127.0.0.1:8080$3" -H "Authorization: Bearer $1" ${4:+--json "$4"}; }
pick() { python3 -c "import json, sys; print(json.load(sys.stdin)$1)"; }
join() { curl -s 127.0.0.1:8080/join --json '{"name": "'$1'", "password": "a long password"}' | pick '["token"]'; }
olga=$(join olga); ann=$(join ann); bo=$(join bo)

created=$(api $olga POST /studies '{"title": "Early whales",
  "specimens": ["Indohyus", "Pakicetus", "Rodhocetus", "Dorudon"],
  "features": [{"name": "cusps", "bone": "molar", "states": ["absent", "present"]},
               {"name": "fusion", "bone": "sacrum", "states": ["fused", "loose"]}]}')
study=/studies/$(pick '["id"]' <<< "$created")
api $olga POST $study/researchers '{"name": "ann"}'
api $olga POST $study/researchers '{"name": "bo"}'

code() { pick "['key'][$1]['code']" <<< "$created"; }
score() { api $1 PUT $study/scores/$(code $2) '{"scores": {"cusps": {"state": "'$3'"}, "fusion": {"state": "'$4'"}}}'; }
for who in $ann $bo; do score $who 0 absent fused; score $who 1 absent loose; score $who 2 present fused; done
score $ann 3 present loose
score $bo 3 absent fused

api $olga POST $study/close; sleep 1
api $ann GET $study/result
api $ann GET $study/result/specimens/$(code 3)

api $olga POST $study/revisions '{"note": "Examined on 9 January",
  "agree": [{"code": "'$(code 3)'", "feature": "cusps", "score": {"state": "present"}}]}'; sleep 1
api $ann GET "$study/result?revision=1"; echo

api $ann GET $study/matrix
api $ann GET "$study/matrix?revision=1"
api $ann GET "$study/matrix?researcher=bo"
```

## Routes

| Route | Who | What it does |
|-|-|-|
| `POST /join`, `/login`, `/logout` | anyone | The first two take a `name`, which isn't an email address, and a `password`, and return a bearer `token` |
| `POST /studies` | a member | Takes a `title`, `specimens` and `features`. Trees are rooted beside the first specimen, so list the outgroup first |
| `GET /studies?from=&limit=` | a member | Lists their studies, a page at a time. Pass `next` as `from` |
| `GET /studies/:id` | its team | Its `status` (open, analyzing or finished), features, codes and progress. The `key` to the codes is the organizer's alone until closing |
| `DELETE /studies/:id` | organizer | Deletes it, with its scores, revisions and results |
| `POST /studies/:id/researchers` | organizer | Adds the member with this `name` |
| `DELETE /studies/:id/researchers/:name` | organizer | Removes them and their scores, before closing |
| `PUT`, `GET /studies/:id/scores/:code` | researcher | Replaces or shows their own `scores` for a specimen, by feature name |
| `POST /studies/:id/close` | organizer | Ends the scoring for good, and starts the analysis |
| `GET /studies/:id/result` | its team | The tree, and the bones to examine. It's 409 until the study is finished |
| `GET /studies/:id/result/specimens/:code` | its team | The specimen's merged scores, who scored what in each dispute, each alternative's verdict, and the study's `some_trees_dropped` |
| `GET /studies/:id/result/trees/:number` | its team | A tree that was found. Tree 0 is the reported one |
| `POST /studies/:id/revisions` | organizer | Records a `note`, the scores to `agree` and the agreements to `withdraw`, and starts that revision's analysis |
| `GET /studies/:id/revisions` | its team | The `revisions`, oldest first, each with its number, `status` (analyzing or finished), note and entries |
| `GET /studies/:id/matrix` | its team | The merged scores as NEXUS, or a revision's, or one researcher's |

On the matrix route and the three result routes, a query name that the route doesn't take is 400, with
the first such name in `field`. Case counts, and this comes before any 404 or 409.

A score is `{"state": "present"}`, `{"uncertain": ["small", "large"]}`, or `"missing"` if the feature
wasn't preserved. A feature that's left out isn't scored.

In a result, `tree` is in the Newick format, with its number of `changes`. `shortest_trees` is how many
of the trees found tie with it, and `trees_found` also counts those that need one more change. No search is
always right: shorter or tied trees may be missed, even when `some_trees_dropped` is false. At most 500 of
each length are kept. If `some_trees_dropped` is true there were more, so a dispute that matters may have
been missed.

`consensus` has just the groups shared by all the tied trees, and by every equally short tree that one
move makes from any of them, whether or not it was kept. A move cuts one branch, and joins either part,
by its cut end, to a branch of the other. Equally short trees that are further away may still lack a
group that the consensus shows.

Each alternative has the reported tree's `changes` under that reading. If it's important, `favors` has
the number of a tree that then needs fewer, and how many. Where trees tie, which disputes are important
depends on which of them is reported.

The tied trees are those that `shortest_trees` counts, even if there's only one. A reading rules one out
if, under that reading, some tree found needs strictly fewer changes. An alternative's `rules_out` says
how many. A dispute is `worth_examining` if one of its alternatives rules out any, as every important
one does. `disputes_to_examine` counts those disputes, and `bones` holds just them. Bones with the most
come first. Next comes the larger sum of each dispute's highest `rules_out`, then the organizer's order
of specimens, and then that of the first of each bone's `features`. Case counts in a bone's name, so M1 and
m1 are two bones. Outer spaces don't, nor does how an accented letter was typed.

Some disputes only matter together, as when one researcher sees a feature in two whales and another sees
it in neither. So each researcher's readings of a feature that differ from the merged scores are also tried
all at once, leaving out agreed disputes. They're a joint dispute if together they rule out a tied tree, and
none of them does alone. `joint_disputes` has an entry for each feature with any, such as
`{"feature": "cusps", "bone": "molar", "specimens": ["Rodhocetus", "Dorudon"]}`. Features and specimens are
in the organizer's order. A joint dispute doesn't add to `bones` or to the counts.

A finished result never changes. One from before `joint_disputes` was added lacks it, and lists M1 and m1
as one bone. One from before `rules_out`, `worth_examining` and `disputes_to_examine` lacks those too, and
its `bones` has just the important disputes. Any later analysis of its study follows today's rules.

A study has up to 150 specimens, 500 features of 2 to 16 states, and 12 researchers, and its names have
up to 200 bytes. The request for a study or a sheet has up to 6 MB. A study of 60 specimens and 80
features takes up to 10 seconds to analyze, and the largest take about a minute. A member organizes up to
200 studies.

A new title or name is one line. It can't have a control character (up to U+001F, or U+007F to U+009F),
U+2028 or U+2029. An older study that has one still works in full.

## Revisions

    {"note": "Examined on 9 January",
     "agree": [{"code": "HXLXRE", "feature": "cusps", "score": {"state": "present"}}],
     "withdraw": [{"code": "HXLXRE", "feature": "fusion"}]}

The `note` follows the rules for a title. Either list may be left out, and together they have 1 to 1,000
entries, in up to 6 MB. Any dispute can be agreed, with any valid score. An agreement carries forward
until it's agreed again or withdrawn, which brings back the merged score and its dispute.

The reply is 202, with the `revision`'s number, from 1. A wrong entry is 400, with the entry in `field`,
and nothing is then saved. It's 409 `not_closed` for an open study, `analyzing` until the study's last
result is finished, and `too_many_revisions` after 20.

A revision searches again, with the agreed scores in place of the merged ones, and tries the remaining
disputes against its own trees. It also goes on from the trees in the study's earlier results, so its tree
is never longer, under its scores, than any of those. The study stays finished meanwhile.

The three result routes take `?revision=N`, and without it, or with 0, give the blind result. A revision
that doesn't exist is 404, and an unfinished one is 409 `analyzing`. In a revision's replies:
- `merged` shows the agreed scores.
- An agreed dispute keeps everyone's blind `scores`, and still counts in `disputes`. Its `agreed` has the
  `score`, and the `revision` that last set it. It has no alternatives, so it's neither important nor
  worth examining.
- The result has its `revision`, and `agreed_disputes`, which counts the agreements in force.
- `consensus` also heeds every tree of the study's earlier results that ties under the revision's scores,
  whether or not it was kept.
- `groups_gained` and `groups_lost` compare its consensus with the one that the blind result shows. A
  group is a list of names in the organizer's order. Smaller groups come first, and then the one with the
  earlier specimen where they first differ.

Each revision keeps a whole result. For the largest study that's about 50 MB of memory, so with 20
revisions it takes over 1 GB.

## The matrix

`GET /studies/:id/matrix` gives the merged scores as NEXUS, in UTF-8 plain text. For the example above:

    #NEXUS
    BEGIN DATA;
    DIMENSIONS NTAX=4 NCHAR=2;
    FORMAT DATATYPE=STANDARD MISSING=? SYMBOLS="01";
    CHARSTATELABELS
    1 'cusps' / 'absent' 'present',
    2 'fusion' / 'fused' 'loose';
    MATRIX
    'Indohyus' 00
    'Pakicetus' 01
    'Rodhocetus' 10
    'Dorudon' {01}{01}
    ;
    END;

Specimens, features and states are in the organizer's order. Names are in single quotes, and a quote
inside one is doubled. A feature's states are 0 to 9 and then A to F. An uncertain score is in braces, and
a missing or unscored one is `?`. The largest matrix has about 5 MB.

With `?revision=N`, that revision's agreed scores replace the merged ones. Either way, it's refused just
as the result is, in JSON.

With `?researcher=NAME`, it has the scores that this researcher saved. That works as soon as the study is
closed, without waiting for a result. Until then it's 409 `not_closed`, even for your own, since the names
would tell you which specimen each code stands for. Naming someone who isn't one of the study's
researchers is 404, and giving both `researcher` and `revision` is 400.

## What's proved, and what isn't

A sheet is one researcher's scores for one specimen, and a reading is one of those scores. The trees
found are those that a result keeps. There may be others that are as short, or shorter.

All the proofs have these limits:
- They trust Stet's libraries, such as the store, sign-in, the job queue and JSON.
- They cover the function behind each route. That the route gives it the real caller and inputs, and
  sends back its answer, is only tested. So is storing a new study with the names and features sent.
- They say that a reply or a result is right if there is one. That a valid request is accepted, and that
  an analysis finishes, are only tested.
- They don't cover the work of an older program. An old result is shown as it was saved, so one from
  before `rules_out` may lack bones that are worth examining.

**Proved, from a score to the result**
- A saved sheet has just the scores that were sent: "missing" as missing and nothing else as missing,
  and otherwise just the states that were named. A score is called invalid only if it doesn't fit
  the study.
- The analysis is given each saved reading of the study's researchers, and no other.
- A merged feature is missing exactly when at least half of those who scored it say so, or nobody
  did. Otherwise it has just the states that the most readings allow, so never one that nobody saw.
- A feature that's merged as missing may have any state, so no tree needs more changes than it would
  with a score there. One researcher's "missing" can still be outvoted, even by "absent".
- Each count of changes, for the merged scores or for an alternative, is the exact minimum for its tree:
  some choice of states for the specimens and their ancestors has that many, and none has fewer.
- The reported tree is as short as any found.
- A tree's Newick text reads back as the tree that was counted, whatever the specimens are called.
  That's by our own reader, in src/newick.stet, which has the format's rules for quotes and underscores.
- A feature is shown as a dispute exactly when two researchers' readings of it differ, and each
  reading that the merge didn't adopt is tried once.
- A dispute is shown as important exactly when one of its readings makes a tree that was found
  strictly shorter than the reported one. The tree that it `favors` is as short under it as any found.
- Each `rules_out` is just the number of tied trees that its reading rules out. A dispute is shown as
  worth examining exactly when one of its readings rules out any, and every important dispute is.
- The bone list has each dispute that's worth examining once, under its own specimen and bone, and no
  other. Bones with the most come first. Which spellings are one bone is only tested.
- Given the same trees found, which disputes are listed doesn't depend on which tied tree is reported.
- `joint_disputes` has every joint dispute and nothing else, by each researcher's saved sheets and with exact
  counts. Its features and specimens are listed once each, in the organizer's order.
- The groups that are chosen for the consensus are in every tied tree.
- The merged scores, and the numbers of trees, ties and disputes, are shown as they were worked out.

**Proved, of a revision**
- A saved revision has just the note and entries that were sent. It agrees only disputes, with only
  their features' states, and names none twice.
- The agreements in force are just those that it or an earlier revision made, and that none since has
  replaced or withdrawn. `agreed` and `agreed_disputes` show those.
- It's analyzed on those agreements, and on the merged scores everywhere else. An agreed score takes the
  merged one's place in `merged`, and has no alternatives.
- All that's said above of counts, verdicts, bones and joint disputes holds for those scores. `disputes`
  counts the blind scores' disputes, agreed or not.
- The groups that are chosen for its consensus are also in every tree of the study's earlier results that
  ties under those scores.

Working out a result, saving it and showing it are proved separately. They fit together because a closed
study's scores never change, which is proved below, and because the job queue is trusted to save the
result that it was given.

**Proved, of a matrix**
- It has a row for each specimen, in the organizer's order, with just the scores that its result was
  analyzed on or that its researcher saved, each under its own feature. Those that are missing or unscored
  are `?`, and no others are.
- Its labels and rows read back as those scores and the study's names, whatever is in them. That's by our
  own reader, in src/nexus.stet.
- Only the study's team gets one, and only once it's closed.

**Proved, of who can see and change what**
- An open study has two secrets: which specimen has which code, and what's in each sheet. No reply or
  refusal depends on the first, except to the organizer, or on the second, except to the sheet's own
  researcher. No request copies either to another place in the studies' data. This covers every route
  under /studies but creating a study, as src/privacy.stet lists them.
- That doesn't cover how long a reply takes, or which specimens someone else has scored. The team does
  see how many.
- A new study's list of codes is sorted, so its order says nothing if the codes are random. That they
  are, and that the list is shown in that order, are only tested.
- The two functions that open sheets and the key give an open study's sheet only to its researcher, and
  its key only to the organizer. A route that's added later needs its own proof in src/privacy.stet.
- Nobody changes someone else's scores. The organizer can only discard them, by removing their researcher
  from an open study or by deleting the study.
- A closed study never reopens. Its researchers, features, codes and scores don't change until it's
  deleted, and nor does a revision or a result once it's saved.
- Nobody is a study's researcher twice.
- Only the organizer adds a revision, once the study's last result is saved, and at most 20 times.

**Checked at run time**
- Each tree found has each specimen once, and a revision's tree is as short, under its scores, as every
  tree in the study's earlier results. It's proved that no tree skips these two checks. If one failed,
  there would be no result, and its status would stay `analyzing`.
- A new study's specimens, its features and each feature's states have different names, so that a name
  in a reply means one thing.
- A new title, note or name is one line.
- A member organizes at most 200 studies.

**Only tested**
- The search, that it keeps the trees that it finds, and `some_trees_dropped`. In the tests it matches
  trying every tree of 7 specimens, and finds the same shortest trees of 14 to 18 in two orders. On very
  noisy studies of 60 it can still end a few changes too long (slow/noisy.stet). Listing the specimens in
  another order can change the trees found, and so the consensus and the bones.
- The rest of the consensus: that it heeds the trees one move away, leaves out no other group, and is
  written with just the groups chosen. On drawn studies, it matches building and counting every tree that's
  one move from a tied one, and every earlier tree (src/reports.tests).
- `groups_gained` and `groups_lost`.
- That the search goes on from the earlier results' trees, so that a revision passes the check above.
- That a misspelled query is refused.
- Which error a refused revision gets, and showing the record of revisions.
- A matrix's first four lines, with its counts and `SYMBOLS`, and which error a refused one gets.
- The order of bones that have equally many disputes, and which of several equally short trees a
  reading favors.
- That data from before `rules_out` still opens, with its results as they were, and can be revised
  and downloaded (test/before_rules_out.stet). So can data from before `joint_disputes`, with line breaks in its
  names (test/before_joint_disputes.stet).
- Who scored what in a dispute, and showing researchers their own scores.
- That outsiders see nothing of a study, and that each study gets new random codes.
- That acknowledged scores and revisions, and each analysis that is due, survive crashes and disk failures.

The tests also run drawn studies and revisions through the server and compare its results and matrices
with a plain model (src/model.tests), and play a study in two worlds that differ only in a secret.

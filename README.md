# The Hiring Season

The Hiring Season is a game for training recruiters, served as a JSON API. Up to eight teams each staff
an invented company over 21 days, from one pool of candidates. By day they book interviews and make
offers. By night the notes come back, and candidates hold, accept or decline. The final review tells
the truth: whom each team missed, which interviewers misled it, and who would both have preferred each
other. A debrief then says what each could have done differently.

The game is for training, and isn't meant for prizes. All of a season's secrets come from one 64-bit
seed, by a generator that isn't made to resist an attack.

## Running a season

Build the server and start it:

    stet build
    tmp/main

It listens on 127.0.0.1:8080 and saves to data/. `HOST`, `PORT` and `DATA` change those.

Leave it running, and paste this into a second terminal. It signs up a new account and plays a whole
season alone, so its host joins as the only team. It needs curl 7.82 or later, and Python 3.

```sh
field() { python3 -c "import json, sys; print(json.load(sys.stdin)['$1'])"; }
login="{\"name\": \"ann$(date +%s)\", \"password\": \"a long password\"}"
token=$(curl -s 127.0.0.1:8080/join --json "$login" | field token)
api() { route=$1; shift; curl -s "127.0.0.1:8080$route" -H "Authorization: Bearer $token" "$@"; echo; }

season=/seasons/$(api /seasons --json '{"title": "Spring"}' | field id)
api $season/teams -X POST
api $season/start -X POST
api $season/candidates
api $season/interviews --json '{"candidate": 0, "interviewer": 2, "hours": 2}'
api $season/ready --json '{"day": 1}'
api $season/offers --json '{"candidate": 0, "deadline": 5}'
for day in $(seq 2 21); do api $season/ready --json "{\"day\": $day}" > /dev/null; done
api $season/review | python3 -m json.tool
```

It prints seven replies. Every season has its own people, so the names and scores will vary.

1. Joining returns the season's page, where `phase` is `lobby` and `your_team` is 0.
2. After the start, the page has `day` 1 and your `company`.
3. The candidate list has a résumé for each person who has arrived, but nothing of her true skills.
4. The booking returns your desk. `hours_left` has gone from 40 to 38, and the interview has no note yet.
5. You're the only team, so night falls as soon as you're ready, and the page has `day` 2.
6. The offer returns your desk again. The offer is `sent`, and the interview now has a `note`, whose
   `fit` is what the interviewer thought of her.
7. The review tells the truth. If she accepted, she's under `hired`, where you can compare `notes_said`
   with her `true_fit`. `missed` shows whom you should have wanted, and `interviewers` shows how harsh
   yours was.

**To host a class,** a trainer posts to `/seasons` in the same way, but doesn't post to `/teams`. They
give the season's `id` to the trainees, who each sign up and post to `/seasons/:id/teams`. The trainer
then posts to `/start`, follows every team at `/progress`, and gets the review at the end.

## How to play

- **Score.** A candidate's *fit* is her four skills, weighted by your company's `needs`. Each hire
  scores her true fit less the bar of 50, so a bad hire is worse than an empty opening.
- **Interviews.** You have 10 hours for the season, and 10 more for each opening. Each of your four
  interviewers has 2 hours a day, and a 2-hour interview is less noisy. Each is harsh or soft by a
  hidden amount, and in one skill scores a candidate's polish instead. Send two to the same
  candidate, on different days, to find out who is which.
- **Offers.** You need a note on her first. A live offer ties up an opening, and can't be taken back
  after the day it's made.
- **Her answer.** Each night she keeps only the offer that she likes best, if it beats her old job.
  She holds it while a company that she'd like more is still hiring, and otherwise accepts. At the
  deadline she accepts, unless she isn't ready to settle and has turned nobody down for you. On her
  own last night she takes what she holds, or walks away. So a short deadline may lose her, and a
  long one gives your rivals time. Notes hint at her interest and her last night, and she favors
  companies with the perk that she `cares_about`.
- **Still hiring.** A company is hiring until its hires fill its openings, or its recruiter leaves the
  season or deletes their account. That counts from the next night, even one that the leaving brings on.
- **Nights** fall when the day's time is up, or as soon as every team is ready. Each day is timed from
  the night before. New candidates arrive until day 12.
- **Outages.** While the server is down, or its disk or memory has no room for a booking, the clock
  ends no day. Afterwards an overdue day ends, and the next is timed from then. Memory is full at three
  quarters of `STET_MEMORY`, and even then a night falls if every team is ready.

## Routes

`POST /join` and `POST /login` take `{name, password}`, and return the `token` that the routes below
need as a bearer. `POST /logout` ends a session. It also ends 30 days after its login, even in
mid-season, and you then log in again. A password can't be reset. Teams, candidates and interviewers
are numbered from 0, and a refusal is `{error, message}`.

`DELETE /me` takes `{password}`, deletes the account, and leaves all its seasons. A wrong password gets
403 `bad_password` and changes nothing, however new the session. Sending none works for a session's
first ten minutes, and after that gets the same 403.

**Leaving is final.** Whoever leaves a season that has started can't come back, and never gets its
progress, review or debrief. A host who leaves before the start calls it off for everyone.

A write that repeats an `Idempotency-Key` header isn't made twice. It gets its first reply, even after
you've left the season, or 409 `already_done` if memory was too short to keep that reply.

An account may have 2,000 keys in a day, and each is kept for 24 hours. A write with a further new key
gets 429 and changes nothing. Repeats and writes without a key still work. Joining, logging in and
logging out ignore the header.

| Route | What it does |
|-|-|
| `POST /seasons` | Hosts a season: `{title, openings, day_minutes}`. Openings are 1 to 5 (3 if left out), and a day is 1 to 1440 minutes (1440). Its `id` is the invitation |
| `GET /seasons` | Lists the seasons that you host or play |
| `GET /seasons/:id` | The day, the next nightfall, the companies and their hires |
| `POST /seasons/:id/teams` | Joins with a team, before the start. The host may too |
| `DELETE /seasons/:id/teams/me` | Gives up your team, before the start |
| `POST /seasons/:id/start` | The host starts day 1 |
| `GET /seasons/:id/candidates` | Résumés, and who is still looking |
| `GET /seasons/:id/desk` | Your needs, hours, panel, notes and offers. The next four return it too |
| `POST /seasons/:id/interviews` | Books one for today: `{candidate, interviewer, hours}`. Hours are 1 (if left out) or 2 |
| `DELETE /seasons/:id/interviews/:candidate` | Cancels today's |
| `POST /seasons/:id/offers` | `{candidate, deadline}`. She answers by the night of that day |
| `DELETE /seasons/:id/offers/:candidate` | Takes back one that you made today |
| `POST /seasons/:id/ready` | `{day}`: you've finished with today |
| `GET /seasons/:id/progress` | For the host: how each team is getting on |
| `GET /seasons/:id/review` | The review, after the 21st night |
| `GET /seasons/:id/debrief` | The debrief, which opens with the review |
| `GET /seasons/:id/debrief/:candidate` | Her side of the story, likewise |
| `DELETE /seasons/:id/me` | Leaves the season, for good once it has started |

### Titles

A title has 1 to 80 characters. One that's all white space, or has a control character (U+0000 to
U+001F, or U+007F to U+009F), gets 400 `bad_request` with `field` `title`. Any other is kept exactly as
sent. A season that was saved with such a title keeps it.

### Giving up a team

Before the start, `DELETE /seasons/:id/teams/me` removes your team and gives 204, and later teams move
up a number. A host stays the host, and may join again. For anyone else it's the same as leaving. A
host with no team gets `not_playing`, every member gets `already_started` after the start, and an
outsider gets the same 404 as for a season that doesn't exist.

## The teams' progress

The progress lets the host coach while there's still time, so hosting shows more than playing does. A member who
isn't the host gets `not_host`, and an outsider the same 404 as for a season that doesn't exist. The
host gets `not_started` before the start. After that it's up to the moment, and stays open once the
season is over.

It gives `{day, teams}`, with `day` as on the season's page, and every team in order of number, even
one whose recruiter left. Each has:

- **`team`, `recruiter` and `is_ready`,** as on the season's page, and **`company`,** its name.
- **`hours_left` and `free_openings`,** as on its desk.
- **`last_move_on`:** the latest day on which it booked an interview or made an offer, left out if
  there's none. An offer that she declined counts, but a move that was canceled or taken back doesn't.
- **`interviews_today`:** `{candidate, name, interviewer, hours}`, with the interviewer's name, in the
  order booked.
- **`live_offers`:** `{candidate, name, made_on, deadline, status}`, for each offer that's `sent` or
  `held`, by nearest deadline and then by candidate number.

**To coach, host without joining.** No player sees a rival's interviews or open offers during a season.
So until it's over, a host who has a team gets their own in full, and only `team`, `recruiter`,
`is_ready` and `company` for the others. A host who joined by mistake can give up the team before the
start.

## The review

The review is the point of the game, since it tells each team the truth behind its notes. It opens after
the 21st night, and every member gets the same one. Until then a member gets `not_started` or
`not_over`, and an outsider always gets the same 404 as for a season that doesn't exist.

It gives `{teams, missed_matches}`. The teams are listed by score, highest first, and then in the order
they joined. Each has `team`, `company`, `score` and three lists:

- **`hired`** has `{candidate, name, true_fit, notes_said}` for each hire. `notes_said` is the fit that
  each of the team's notes gave her, oldest first.
- **`missed`** has the people whom the team should have wanted, best first. A company prefers by true
  fit, and never wants anyone at or below its bar. So a team *missed* someone if it didn't hire her, her
  true fit is above 50, and it ended with an empty opening or with a hire whose fit is lower. That holds
  whether or not she'd have come. Each has the fields of a hire, and these:
  - `would_have_come` says whether she likes the company more than her old job, and more than any job
    that she took.
  - `hired_by` names the company that hired her, if one did.
  - `why` is `never_interviewed`, or `no_offer` if the team met her and made none. Otherwise it's what
    became of the team's last offer: `not_interested`, `preferred_another_offer` or `offer_ran_out`.
- **`interviewers`** has each one's `name`, `harshness` (the points that they take off every score),
  `blind_spot`, number of `notes`, and the notes that `misled` the team, as
  `{day, name, said, true_fit, effect}`.

A note *misled* its team if its fit was 10 or more off, it put her on the wrong side of the bar, and the
team followed its advice. Its `effect` says which way:

| Effect | The note said | Her true fit | What followed |
|-|-|-|-|
| `talked_up` | Above 50 | 50 or less | The team made her an offer on a later day |
| `talked_down` | 50 or less | Above 50 | The team missed her and never made her an offer, though on a later morning she was still looking and it had a free opening |

A *missed match* is a company and a candidate who would both have preferred each other: it missed her,
and she'd have come. A tie on either side doesn't count. `missed_matches` lists every such pair, as
`{team, company, candidate, name, true_fit, hired_by}`.

## The debrief

The debrief says what to do differently. It's refused exactly as the review is, and every member gets the same
one. It gives `{teams}`, by score less par, highest first, and then by team number. Each has `team`,
`company`, `score` and the fields below. A person is `{candidate, name, true_fit}`.

- **`par` and `par_hires`** are the team's score and hires, best first, had everyone known the truth.
  Each company offers its openings to those above its bar, best fit first. She keeps the offer that
  she likes best, if it beats her old job, and a company that she turns down asks its next. Ties go
  to the lower number. Days, hours and leaving play no part. A team can beat par if its rivals slip.
- **`swaps`** are `{hire, instead_of, gain, cause}`, judged for each team alone. Its *places* are its
  hires and its empty openings, which count as a fit of 50. The worst goes to the best person whom it
  missed and who would have come, if her fit is higher, then the next worst to the next best, and so
  on. A hire below 50 whom nobody replaces is swapped for an empty opening. In a tie, a hire goes
  before an empty opening, and otherwise the lower number comes first. `hire` comes in and
  `instead_of` goes, and either is left out for an empty opening. `gain` is the rise in score.
- **`within_reach`** is its score with all those swaps made.
- **`close_calls`** are swaps worked out afresh, bringing in only people whom it interviewed.
- **`panel`** has each interviewer's `name`, number of `notes`, `lean`, `average_error` and
  `wrong_side`. A note's error is its fit less her true fit. `lean` is the mean error, which is negative if
  the notes ran low, and `average_error` is the mean of its size. Halves are rounded away from
  zero, and both are left out if there are no notes. `wrong_side` counts the notes that put her on the
  wrong side of the bar, however slightly, and whatever followed.

A swap's `cause` is the first of these that applies:

| Cause | What happened |
|-|-|
| `bad_hire` | Nobody comes in |
| `offer_ran_out` | The team made her an offer |
| `no_chance` | She was never still looking on a morning when it had a free opening, counting from the day after her arrival |
| `never_interviewed` | It never met her |
| `met_too_late` | On no morning after its first interview with her was she still looking while it had a free opening |
| `underrated` | Its notes on her averaged 50 or less, unrounded |
| `passed_over` | They averaged more, and still it made no offer |

### Her side of the story

A candidate's story shows why she chose as she did. It gives her `candidate`, `name`, `arrived_on`, `last_night` (when
she'd have walked away, even if she was hired sooner), any `hired_by`, and `companies`, her favorite
first, and then by team number. Each has `team`, `company`, `appeal` (her old job is 0), `true_fit`
and, oldest first:

- **`notes`:** `{day, interviewer, hours, said}`, with the interviewer's name and the fit that they gave.
- **`offers`:** `{made_on, deadline, status, reason, answered_on}`, with status and reason as on the
  desk. `answered_on` is the night when she accepted or declined, and is left out if an older save
  lacks it.

It's refused exactly as the review is, whatever her number. After that, anything that isn't a
candidate's number gets `no_such_candidate`, even if it's negative, huge or not a number.

## Limits

- The host can't remove a team, even an idle one, and can't end a day. So one recruiter who is never
  ready makes every day run its full length.
- One name can look like another. `Ann` is refused once `ann` is taken, but the same name with a
  Cyrillic first letter isn't, and a name is all that a host sees of who joined.
- An account may be in 100 seasons, finished ones included. Hosting or joining another gets 409
  `conflict`.
- While memory is full, someone in very many large seasons may get 503 for their list of seasons and
  507 for deleting their account, until they've left some.

## What is proved, and what is only tested

The core rules are proved for every input. A candidate accepts at most one offer, and never one that
she likes less than another in hand. No company has more live offers and hires than openings. Both
sides would prefer every missed match in the review. The season's page, the candidate list and a desk
never show the hidden truth, or a rival's interviews and open offers. The clock, signing in, what the
notes say and whether a candidate chooses well are only tested. The lists below have the details.

### Proved

- **Her answer.** She answers every offer each night, and keeps at most one: the best that she had, and
  only if it beats her old job. She accepts only once, and no offer stays open past its deadline.
  She holds an offer, or declines it as `waiting_for_better`, only if a company that she'd like more had
  an unfilled opening as that night fell, and still has its recruiter. No route or job undoes a hire
  while its season is kept.
- **Moves.** A move is booking or canceling an interview, or making or taking back an offer. Every fair
  one is allowed (`Game.is_fair` in src/game.stet), and any other is refused and changes nothing. An
  interview or an offer is recorded as asked, and no move touches a rival's. No team exceeds its
  openings or its hours, and no booking takes an interviewer past 2 hours that day.
- **Teams.** A recruiter can give up their team only before the start, and that removes just their team.
  A day doesn't wait once every recruiter is ready or has left, unless an older release saved it so.
- **The progress.** The host gets it once the season has started, and nobody else does. It lists every
  team in order, and each field agrees with the page or that team's desk. Until the end, a host who
  plays is shown none of a rival's moves.
- **The review, the debrief and the stories** go to every member after the 21st night, and to nobody
  sooner. When the review is refused, the others are refused in the same way. The review and the
  debrief list each team once, in order, with its real score.
- **In the review,** the missed matches and each `missed` list are exactly right as to who is in them,
  her name, her true fit, who hired her and whether she'd have come. So are the hires' numbers. Each
  note that it blames is shown on the wrong side of the bar, in the direction that its `effect` gives.
- **In the debrief,** the par hires give nobody two jobs, overfill no company and leave no missed match.
  Each is above the bar and would leave her old job, and `par` is their score. No way of filling a
  team's openings from its hires and missed matches beats `within_reach`, and its swaps score exactly
  that. It could make all its swaps together, or all its close calls, and each has the `gain` shown and
  brings in nobody but a missed match. Each candidate's name and true fit are right.
- **Secrets.** `look_alike` in src/secrecy.stet lists what each person may know. Nothing else affects the
  page, the candidate list, a desk, the reply to a move, their refusals, or asking too early for the
  review, the debrief or a story. On those routes nobody else can tell that a team has moved today, and
  an outsider is answered as if the season didn't exist. The progress adds only what the teams know of
  themselves, and for a host who plays, only at the end. Your list has only seasons that you're in.

Two more rules are checked on every save. Only its members and its clock change a season, apart from
someone joining it, and nobody is in more than 100 seasons.

### Where the proofs stop

- They cover calls that return, and not panics. The store is trusted to read back what it saved.
- Those about replies end at src/replies.stet, so signing in, the handlers and writing JSON are only
  tested.
- Those about secrets say nothing of nights, whose notes and answers are meant to depend on secrets. Nor
  do they cover how long a reply takes, or what can be guessed from what's public.
- They take the saved season's word for who hosts, plays, is ready or has left, and for the number of
  openings. That those match what people asked for is only tested, as is that deleting an account takes
  it out of every season at once.
- They speak of accounts, so one person with two can host with one and play with the other.

### Only tested

- **Play.** Tests check that she holds, accepts or gambles when she should, since a night on which she
  told everyone `not_interested` would meet the proofs. They also cover inventing the cast, what the
  notes say, which reason a refusal gives, and the values on the page, the candidate list and the desk.
- **The clock.** Simulations check that night falls on time and no sooner until the season ends, that an
  outage, a full disk or full memory costs at most one day, and that moves and nights survive races,
  crashes and a failing disk.
- **The rest of the review and the debrief** is compared with plain versions on random seasons, and each
  story with the desks. That covers the interviewers, which notes are blamed and how they're quoted,
  `notes_said`, `why`, a hire's name and fit, and the other lists' order, ties and lack of repeats. It
  also covers that par comes from the companies' asking, who is in each swap and close call, and its `cause`.
- **The other secrets.** Three tests play all 21 days in two worlds with different secrets. They and
  others check that candidates stay hidden until they arrive, that a team's interviews change nothing
  for its rivals at night, and that the other routes give nothing away.
- **Accounts and input.** Tests check that a wrong password never deletes an account, which titles are
  refused, and the limit of 2,000 keys.

`stet prove --thorough` runs the proofs, and `stet test --thorough --scripts` runs the tests, including
test/run.stet, which plays the largest season against the built server. They skip slow/full_memory.stet,
which fills real memory, so run that after an upgrade of Stet:

    stet build
    PROGRAM=tmp/main DATA=$(mktemp -d) PORT=8091 URL=http://127.0.0.1:8091 stet run slow/full_memory.stet

# The Hiring Season

A recruiting game, served as a JSON API. Up to eight teams each staff an invented company over 21
days, from one pool of candidates. By day they book interviews and make offers. By night the notes
come back, and candidates hold, accept or decline. The final review tells the truth: whom each team
missed, which interviewers misled it, and who would both have preferred each other.

## Running it

    stet build
    tmp/main

It listens on 127.0.0.1:8080 and saves to data/. `HOST`, `PORT` and `DATA` change those.

This plays a short season alone, with curl and Python:

```sh
field() { python3 -c "import json, sys; print(json.load(sys.stdin)['$1'])"; }
token=$(curl -s 127.0.0.1:8080/join --json '{"name": "ann", "password": "a long password"}' | field token)
api() { route=$1; shift; curl -s "127.0.0.1:8080$route" -H "Authorization: Bearer $token" "$@"; echo; }

season=/seasons/$(api /seasons --json '{"title": "Spring"}' | field id)
api $season/teams -X POST
api $season/start -X POST
api $season/candidates
api $season/interviews --json '{"candidate": 0, "interviewer": 2, "hours": 2}'
api $season/ready --json '{"day": 1}'
api $season/offers --json '{"candidate": 0, "deadline": 5}'
for day in $(seq 2 21); do api $season/ready --json "{\"day\": $day}" > /dev/null; done
api $season/review
```

## How to play

- **Score.** A candidate's *fit* is her four skills, weighted by your company's `needs`. Each hire
  scores her true fit less the bar of 50, so a bad hire is worse than an empty opening.
- **Interviews.** You have 10 hours for the season, and 10 more for each opening. Each of your four
  interviewers has 2 hours a day, and a 2-hour interview is less noisy. Each is harsh or soft by a
  hidden amount, and in one skill scores a candidate's polish instead. Send two to the same
  candidate, on different days, to find out who is which.
- **Offers.** You need a note on her first. A live offer ties up an opening, and can't be taken back
  after the day it's made.
- **Her answer.** Each night she keeps only the offer that she likes best, if it beats her old job.
  She holds it while a company that she'd like more is still hiring, and otherwise accepts. At the
  deadline she accepts, unless she isn't ready to settle and has turned nobody down for you. On her
  own last night she takes what she holds, or walks away. So a short deadline may lose her, and a
  long one gives your rivals time. Notes hint at her interest and her last night, and she favors
  companies with the perk that she `cares_about`.
- **Nights** fall when the day's time is up, or as soon as every team is ready. New candidates
  arrive until day 12.

## Routes

`POST /join` and `POST /login` take `{name, password}`, and return the `token` that the routes below
need as a bearer. `POST /logout` ends a session, and `DELETE /me` deletes the account. Teams,
candidates and interviewers are numbered from 0. A refusal is `{error, message}`, and a write that
repeats an `Idempotency-Key` header isn't made twice.

| Route | What it does |
|-|-|
| `POST /seasons` | Hosts a season: `{title, openings, day_minutes}`. Openings are 1 to 5 (3 if left out), and a day is 1 to 1440 minutes (1440). Its `id` is the invitation |
| `GET /seasons` | Lists the seasons that you host or play |
| `GET /seasons/:id` | The day, the next nightfall, the companies and their hires |
| `POST /seasons/:id/teams` | Joins with a team, before the start. The host may too |
| `POST /seasons/:id/start` | The host starts day 1 |
| `GET /seasons/:id/candidates` | Résumés, and who is still looking |
| `GET /seasons/:id/desk` | Your needs, hours, panel, notes and offers. The next four return it too |
| `POST /seasons/:id/interviews` | Books one for today: `{candidate, interviewer, hours}`. Hours are 1 (if left out) or 2 |
| `DELETE /seasons/:id/interviews/:candidate` | Cancels today's |
| `POST /seasons/:id/offers` | `{candidate, deadline}`. She answers by the night of that day |
| `DELETE /seasons/:id/offers/:candidate` | Takes back one that you made today |
| `POST /seasons/:id/ready` | `{day}`: you've finished with today |
| `GET /seasons/:id/review` | The review, after the 21st night |
| `DELETE /seasons/:id/me` | Leaves the season |

## How we know it's right

**Proved:**
- A candidate accepts at most one offer. It's never one that she likes less than another in her hand
  that night, or than her old job.
- No company has more live offers and hires than openings.
- No offer is still open after the night of its deadline.
- No team's interviews add up to more than its hours for the season.
- Both sides would prefer each missed match that's found, and no such pair is left out. The formula
  for fit, and copying the pairs into the reply, are only tested.
- The review is refused until the 21st night has passed.

**Checked on every save:** a hire is never undone, only its members and its clock change a season
(apart from someone joining it), and nobody is in more than 100 seasons.

**Only tested:** that fair moves are allowed; when a candidate holds, gambles or walks away; the
notes and each interviewer's daily hours; the rest of the review; that secrets stay hidden from
rivals and outsiders; and that moves and nights survive races, crashes and a failing disk.
test/run.stet plays the largest season against the built server.

// Plays the largest season that there can be against the built server, and kills it halfway.
import exec
import json { Json }
import settings
import unix
import web
import ./built_server

data Hosted is Json { id: Text }
data Candidate { candidate: Int, status: Text }
data Candidates is Json { candidates: List<Candidate> }
data Note { fit: Int }
data Interview { candidate: Int, note: Note? }
data Offer { candidate: Int, status: Text }

data Desk is Json {
  hours_left: Int,
  free_openings: Int,
  interviews: List<Interview>,
  offers: List<Offer>,
}

data Appraisal { candidate: Int }
data Team { hired: List<Appraisal> }
data Match { team: Int }
data Review is Json { teams: List<Team>, missed_matches: List<Match> }
data Swap { gain: Int }
data TeamDebrief { score: Int, par_hires: List<Appraisal>, swaps: List<Swap>, within_reach: Int }
data Debrief is Json { teams: List<TeamDebrief> }
data Company { team: Int }
data Story is Json { hired_by: Text?, companies: List<Company> }

data TeamProgress {
  hours_left: Int,
  free_openings: Int,
  interviews_today: List<Interview>,
  live_offers: List<Offer>,
}

data Progress is Json { teams: List<TeamProgress> }

const team_count = 8
const openings = 5
const with_its_log = exec.Start { error: :inherit }

// Spends the team's hours one at a time, and keeps every opening under offer for a day at a time.
fn play_day(team: web.Client, id: Str, seat: Int, day: Int) {
  looking = team.get_json<Candidates>("/seasons/{id}/candidates").candidates
    .filter(each => each.status == "looking")
    .map(each => each.candidate)

  desk = team.get_json<Desk>("/seasons/{id}/desk")
  met = looking.filter(candidate => desk.interviews.any(each => each.candidate == candidate))
  for candidate in met.last_items(desk.free_openings) {
    body = json.object().put("candidate", candidate).put("deadline", day).finish()
    _ = team.post_json<Desk>("/seasons/{id}/offers", body)
  }

  for interviewer in 0..min(4, min(desk.hours_left, looking.size)) {
    candidate = looking[(4 * (day + seat) + interviewer) % looking.size]
    body = json.object().put("candidate", candidate).put("interviewer", interviewer).finish()
    _ = team.post_json<Desk>("/seasons/{id}/interviews", body)
  }
}

fn check_progress(host: web.Client, teams: [web.Client], id: Str) {
  shown = host.get_json<Progress>("/seasons/{id}/progress").teams
  if shown.size != team_count { panic("the progress leaves out a team") }
  for seat, team in teams {
    desk = team.get_json<Desk>("/seasons/{id}/desk")
    from_desk = TeamProgress {
      hours_left: desk.hours_left,
      free_openings: desk.free_openings,
      interviews_today: desk.interviews.filter(each => each.note is none),
      live_offers: desk.offers
        .filter(each => each.status == "sent" or each.status == "held")
        .sorted_by(each => each.candidate),  // They're all due today.
    }

    if shown[seat] != from_desk { panic("the progress disagrees with a desk") }
  }
}

// Reads the debrief and every story of a finished season, in which these people were hired.
fn check_debrief(team: web.Client, id: Str, hired: [Int]) {
  debriefed = team.get_json<Debrief>("/seasons/{id}/debrief").teams
  par_hires = debriefed.flat_map(one => one.par_hires.map(each => each.candidate))
  if debriefed.size != team_count or par_hires.is_empty() { panic("the debrief is empty") }
  if Set.of(par_hires).size != par_hires.size { panic("par gives someone two jobs") }
  if debriefed.any(one => one.score + one.swaps.sum(swap => swap.gain) != one.within_reach) {
    panic("a team's swaps don't add up")
  }

  for each in team.get_json<Candidates>("/seasons/{id}/candidates").candidates {
    story = team.get_json<Story>("/seasons/{id}/debrief/{each.candidate}")
    if story.companies.size != team_count { panic("a story leaves out a company") }
    if (story.hired_by is not none) != hired.has(each.candidate) { panic("a story ends wrongly") }
  }
}

fn main() {
  url = settings.url("URL") else panic("URL isn't set")
  var server = built_server.start(with_its_log)
  host = built_server.sign_up(url, "host")
  teams = List.filled_by(team_count, seat => built_server.sign_up(url, "recruiter{seat}"))

  new = json.object().put("title", "é".repeat(80)).put("openings", openings).finish()
  id = host.post_json<Hosted>("/seasons", new).id
  for team in teams { _ = team.post_json<Hosted>("/seasons/{id}/teams", `{}`) }
  _ = host.post_json<Hosted>("/seasons/{id}/start", `{}`)

  for day in 1..=21 {
    for seat, team in teams { play_day(team, id, seat, day) }
    check_progress(host, teams, id)
    for team in teams {
      _ = team.post_json<Hosted>("/seasons/{id}/ready", json.object().put("day", day).finish())
    }

    if day == 10 {
      before = teams[0].get_json<Desk>("/seasons/{id}/desk")
      _ = exec.stop(server, :kill, 0s)
      server = built_server.start(with_its_log)
      if teams[0].get_json<Desk>("/seasons/{id}/desk") != before { panic("the kill lost a move") }
    }
  }

  review = teams[0].get_json<Review>("/seasons/{id}/review")
  hired = review.teams.flat_map(team => team.hired.map(each => each.candidate))
  if hired.is_empty() or review.missed_matches.is_empty() { panic("the review is empty") }
  if Set.of(hired).size != hired.size { panic("someone was hired twice") }
  if review.teams.any(team => team.hired.size > openings) { panic("a company hired too many") }
  check_debrief(teams[0], id, hired)
  check_progress(host, teams, id)

  // On Windows, :term is a kill.
  stopped = exec.stop(server, :term, 10s)
  if stopped is not :exited(0) and Process.system() is not :windows {
    panic("the server didn't stop cleanly")
  }
}

// When nights fall, and what an outage costs.
import runtime
import tasks
import server/scenarios { day, kill, power_loss, set_disk_fault, start, wait }
import ../main { with_server }
import ./steps { expect_same, host_season, interview, offer, ready, sign_up, start_season }

with scenarios

type OutageKind = memory_full | disk_full | power_off
type TensOfMinutes = Int where 0 <= it <= 30

// It begins 5 minutes and then `after` into a day, on which the team may have booked an interview.
data Outage {
  kind: OutageKind,
  after: Int where 0 <= it <= 5,
  lasts: TensOfMinutes,
  has_booked: Bool,
}

fn OutageKind.set(self, is_on: Bool) {
  match self {
    :memory_full => runtime.simulate_memory_shortage(is_on)
    :disk_full => set_disk_fault(if is_on { :full } else { :ok })
    :power_off => if is_on { power_loss() } else { start([]) }
  }
}

test "night falls when every team is ready, and brings the notes" {
  with_server(() => {
    (ann, bo) = (sign_up("ann"), sign_up("bo"))
    season = start_season(ann, [ann, bo])
    expect not interview(ann, season, 0).contains("remark")
    for _ in 0..2 { expect ready(ann, season, 1).int_at("day") == 1 }
    expect ready(bo, season, 1).int_at("day") == 2
    expect ready(bo, season, 1).text_at("error") == "wrong_day"
    expect ann.get("{season}/desk").text_at("interviews.0.note.remark") != ""

    expect offer(ann, season, 0, 5).int_at("free_openings") == 2
    expect ann.delete("{season}/offers/0").int_at("free_openings") == 3

    // Nobody waits for a recruiter who has left.
    expect ready(ann, season, 2).int_at("day") == 2
    expect bo.delete("{season}/me").status() == 204
    expect ann.get(season).int_at("day") == 3
  })
}

test "starting and being ready are answered with the page, whose day the desk and the progress share" {
  with_server(() => {
    (hal, ann) = (sign_up("hal"), sign_up("ann"))
    season = host_season(hal, [ann])
    started = hal.post("{season}/start", "")
    expect_same(started, hal.get(season))

    pages = [(ann, season), (ann, "{season}/desk"), (hal, "{season}/progress")]
    for today in 1..=21 {
      for (member, path) in pages { expect member.get(path).int_at("day") == today }
      answer = ready(ann, season, today)
      expect_same(answer, ann.get(season))
    }

    for (member, path) in pages {
      shown = member.get(path)
      expect shown.status() == 200 and not shown.body.contains(`"day":`)
    }

    over = ann.get(season)
    expect over.text_at("phase") == "over" and not over.contains("night_falls_at")
  })
}

test "night falls by the clock, an outage costs one day at most, and the season ends" {
  with_server(() => {
    ann = sign_up("ann")
    season = start_season(ann, [ann], `{"title":"Spring","day_minutes":10}`)
    wait(9m)
    expect ann.get(season).int_at("day") == 1
    wait(2m)
    expect ann.get(season).int_at("day") == 2

    power_loss()
    wait(day)
    start([])
    wait(9m)
    expect ann.get(season).int_at("day") == 3

    for _ in 3..21 { wait(10m) }
    expect ann.get(season).int_at("day") == 21
    expect ann.get("{season}/review").text_at("error") == "not_over"
    wait(10m)
    expect ann.get("{season}/review").text_at("teams.0.missed.0.why") == "never_interviewed"
    expect ann.get(season).text_at("phase") == "over"
    expect interview(ann, season, 0).text_at("error") == "season_over"
    expect ready(ann, season, 21).text_at("error") == "season_over"
  })
}

test "while memory is too full for a booking the clock ends no day, and afterwards just one" {
  is_restarted = each(false, true)
  with_server(() => {
    ann = sign_up("ann")
    season = start_season(ann, [ann], `{"title":"Spring","day_minutes":10}`)
    for today in 1..=2 { expect ready(ann, season, today).status() == 200 }

    runtime.simulate_memory_shortage(true)
    expect interview(ann, season, 0).status() == 507
    wait(50m)
    expect ann.get(season).int_at("day") == 3

    if is_restarted { kill() }
    runtime.simulate_memory_shortage(false)
    if is_restarted { start([]) }
    wait(1s)
    expect ann.get(season).int_at("day") == 4
    expect interview(ann, season, 0).status() == 200
    wait(9m + 58s)
    expect ann.get(season).int_at("day") == 4
    wait(2s)
    expect ann.get(season).int_at("day") == 5
  })
}

test "a night falls when every team is ready, even while memory is full" {
  with_server(() => {
    ann = sign_up("ann")
    season = start_season(ann, [ann])
    runtime.simulate_memory_shortage(true)
    expect interview(ann, season, 0).status() == 507
    expect ready(ann, season, 1).int_at("day") == 2
  })
}

test "a night that falls while memory is full still brings the notes" {
  with_server(() => {
    ann = sign_up("ann")
    season = start_season(ann, [ann])
    expect interview(ann, season, 0).status() == 200
    runtime.simulate_memory_shortage(true)
    expect interview(ann, season, 1).status() == 507

    answer = ready(ann, season, 1)
    expect answer.status() == 200 and answer.int_at("day") == 2
    expect ann.get("{season}/desk").text_at("interviews.0.note.remark") != ""
  })
}

test "whatever keeps a team from booking, and for however long, it loses at most that day" (
  outages: [Outage; 2],
) {
  set_time_limit(120s)
  with_server(() => {
    ann = sign_up("ann")
    season = start_season(ann, [ann], `{"title":"Spring","day_minutes":60}`)
    for outage in outages {
      today = ready(ann, season, ann.get(season).int_at("day")).int_at("day")
      if outage.has_booked { expect interview(ann, season, 0).status() == 200 }
      wait(5m + 10m * outage.after)

      outage.kind.set(true)
      wait(10m * outage.lasts)
      if outage.kind is not :power_off {
        expect interview(ann, season, 1).status() == 507
        expect ann.get(season).int_at("day") == today
      }

      // Within a minute an overdue day has ended, and the team has a whole one to play.
      outage.kind.set(false)
      wait(2m)
      is_overdue = outage.after + outage.lasts >= 6
      expect ann.get(season).int_at("day") == today + if is_overdue { 1 } else { 0 }
      if is_overdue {
        wait(57m)
        expect ann.get(season).int_at("day") == today + 1
        wait(3m)
        expect ann.get(season).int_at("day") == today + 2
      }
    }
  })
}

test "whatever fails, an acknowledged move is kept and a night falls once" {
  with_server(() => {
    teams = [sign_up("ann"), sign_up("bo")]
    season = start_season(teams[0], teams)
    bookings = simulate(() => tasks.map_index(2, i => {
      booking = interview(teams[i], season, 0)
      _ = ready(teams[i], season, 1)
      booking
    }))

    // A team that got no reply tries again.
    for team in teams { _ = ready(team, season, 1) }
    for i, team in teams {
      desk = team.get("{season}/desk")
      expect desk.int_at("day") == 2
      if bookings[i].end is :status(200) {
        expect desk.int_at("hours_left") == 39 and desk.contains("remark")
      }
    }
  })
}

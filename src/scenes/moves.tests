// Booking interviews and making offers.
import tasks
import server/scenarios { TestClient }
import ../main { with_server }
import ./steps { host_season, interview, offer, ready, sign_up, start_season }

with scenarios

// The errors that a member gets for their desk, for a booking and for saying that they're ready.
fn refusals(member: TestClient, season: Str) -> List<Text> {
  replies = [member.get("{season}/desk"), interview(member, season, 0), ready(member, season, 1)]
  replies.map(reply => reply.text_at("error"))
}

test "a team books and cancels interviews, and can't make an offer before it has a note" {
  with_server(() => {
    (ann, bo) = (sign_up("ann"), sign_up("bo"))
    season = start_season(ann, [ann, bo])
    booked = interview(bo, season, 3, interviewer: 2)
    expect booked.int_at("hours_left") == 39 and booked.int_at("panel.2.free_hours") == 1
    expect ann.get("{season}/desk").int_at("hours_left") == 40
    expect offer(bo, season, 3, 5).text_at("error") == "not_interviewed"
    expect ann.delete("{season}/interviews/3").status() == 404
    expect bo.delete("{season}/interviews/3").int_at("hours_left") == 40

    expect interview(bo, season, 1000).status() == 404
    expect interview(bo, season, -1).status() == 400
    expect interview(bo, season, 0, interviewer: 4).status() == 400
    expect offer(bo, season, 3, 22).status() == 400
  })
}

test "a booking with several faults is refused for her, then for the hours, then for the interviewer" {
  with_server(() => {
    ann = sign_up("ann")
    season = start_season(ann, [ann], `{"title":"Spring","openings":1}`)
    for today in 1..=2 {
      for at in 0..4 {
        expect interview(ann, season, at, interviewer: at, hours: 2).status() == 200
      }

      expect ready(ann, season, today).status() == 200
    }

    for at in 0..2 {
      expect interview(ann, season, at, interviewer: at, hours: 2).status() == 200
    }

    expect interview(ann, season, 0).text_at("error") == "already_booked"
    expect interview(ann, season, 2).text_at("error") == "out_of_hours"
    expect interview(ann, season, 999).text_at("error") == "no_such_candidate"
    expect ann.delete("{season}/interviews/1").status() == 200
    expect interview(ann, season, 2).text_at("error") == "interviewer_busy"
  })
}

test "an offer with several faults is refused for her, then for its deadline, then for other offers" {
  with_server(() => {
    ann = sign_up("ann")
    season = start_season(ann, [ann], `{"title":"Spring","openings":1}`)
    for her in 0..2 { expect interview(ann, season, her).status() == 200 }
    expect ready(ann, season, 1).status() == 200 and offer(ann, season, 0, 5).status() == 200

    expect offer(ann, season, 999, deadline: 1).text_at("error") == "no_such_candidate"
    expect offer(ann, season, 2, deadline: 1).text_at("error") == "not_interviewed"
    expect offer(ann, season, 0, deadline: 1).text_at("error") == "deadline_passed"
    expect offer(ann, season, 0, deadline: 5).text_at("error") == "already_offered"
    expect offer(ann, season, 1, deadline: 5).text_at("error") == "no_free_opening"
  })
}

test "a host with no team has no desk and no moves" {
  with_server(() => {
    (ann, bo) = (sign_up("ann"), sign_up("bo"))
    season = start_season(ann, [bo])
    expect ann.get("{season}/desk").status() == 403 and interview(ann, season, 0).status() == 403
  })
}

test "nobody has a desk or a move before the start, and a host with no team is told why" {
  with_server(() => {
    (hal, ann) = (sign_up("hal"), sign_up("ann"))
    season = host_season(hal, [ann])
    expect refusals(hal, season) == ["not_started", "not_playing", "not_playing"]
    expect refusals(ann, season) == ["not_started", "not_started", "not_started"]
    expect hal.post("{season}/start", "").status() == 200
    expect refusals(hal, season) == ["not_playing", "not_playing", "not_playing"]
  })
}

test "of three offers sent at once for one opening, one is made" {
  with_server(() => {
    ann = sign_up("ann")
    season = start_season(ann, [ann], `{"title":"Spring","openings":1}`)
    for i in 0..3 {
      expect interview(ann, season, i, interviewer: i).status() == 200
    }

    expect ready(ann, season, 1).status() == 200
    statuses = simulate(only: [], () => tasks.map_index(3, i => offer(ann, season, i, 9).status()))
    expect statuses.sorted() == [200, 409, 409]
  })
}

// Booking interviews and making offers.
import tasks
import server/scenarios
import ../main { with_server }
import ./steps { interview, offer, ready, sign_up, start_season }

with scenarios

test "a team books and cancels interviews, and can't make an offer before it has a note" {
  with_server(() => {
    (ann, bo) = (sign_up("ann"), sign_up("bo"))
    season = start_season(ann, [ann, bo])
    booked = interview(bo, season, 3, interviewer: 2)
    expect booked.int_at("hours_left") == 39 and booked.int_at("panel.2.free_hours") == 1
    expect ann.get("{season}/desk").int_at("hours_left") == 40
    expect offer(bo, season, 3, 5).text_at("error") == "not_interviewed"
    expect ann.delete("{season}/interviews/3").status() == 404
    expect bo.delete("{season}/interviews/3").int_at("hours_left") == 40

    expect interview(bo, season, 1000).status() == 404
    expect interview(bo, season, -1).status() == 400
    expect interview(bo, season, 0, interviewer: 4).status() == 400
    expect offer(bo, season, 3, 22).status() == 400
  })
}

test "a host with no team has no desk and no moves" {
  with_server(() => {
    (ann, bo) = (sign_up("ann"), sign_up("bo"))
    season = start_season(ann, [bo])
    expect ann.get("{season}/desk").status() == 403 and interview(ann, season, 0).status() == 403
  })
}

test "of three offers sent at once for one opening, one is made" {
  with_server(() => {
    ann = sign_up("ann")
    season = start_season(ann, [ann], `{"title":"Spring","openings":1}`)
    for i in 0..3 {
      expect interview(ann, season, i, interviewer: i).status() == 200
    }

    expect ready(ann, season, 1).status() == 200
    statuses = simulate(only: [], () => tasks.map_index(3, i => offer(ann, season, i, 9).status()))
    expect statuses.sorted() == [200, 409, 409]
  })
}

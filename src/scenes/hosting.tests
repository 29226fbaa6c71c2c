// Hosting a season: its settings, its title, and how many one account may have.
import json
import server/scenarios { TestClient, kill, start, stored_rows }
import ../main { with_rigged_server, with_server }
import ./rigged { garble_title, start_class }
import ./steps { host_season, sign_up }

with scenarios

fn expect_title_refused(host: TestClient, title: Str) {
  reply = host.post("/seasons", json.object().put("title", title).finish())
  expect reply.status() == 400
  expect reply.text_at("error") == "bad_request" and reply.text_at("field") == "title"
}

fn expect_title_kept(host: TestClient, title: Str) {
  reply = host.post("/seasons", json.object().put("title", title).finish())
  expect reply.status() == 201 and reply.text_at("title") == title
  expect host.get("/seasons/{reply.text_at("id")}").text_at("title") == title
}

// Unicode's White_Space characters, apart from those that are controls too.
const spaces: List<Int> = [
  0x20, 0xa0, 0x1680, 0x2000, 0x2001, 0x2002, 0x2003, 0x2004, 0x2005, 0x2006, 0x2007, 0x2008,
  0x2009, 0x200a, 0x2028, 0x2029, 0x202f, 0x205f, 0x3000,
]

type SpaceAt = Int where 0 <= it < 19
type Punctuation = Int where 0x2000 <= it <= 0x206f

// A title is drawn mostly from where the spaces and the controls are.
type TitleChar = space(SpaceAt) | latin(u8) | punctuation(Punctuation) | other(Char)

fn TitleChar.char(self) -> Char {
  match self {
    :space(at) => Char.of(u32(spaces[at])) else panic("a space is a character")
    :latin(byte) => Char(byte)
    :punctuation(code) => Char.of(u32(code)) else panic("that block has no surrogates")
    :other(char) => char
  }
}

test "a season's settings have to be in range" {
  with_server(() => {
    ann = sign_up("ann")
    for body in [`{"title":""}`, `{"title":"a","openings":6}`, `{"title":"a","day_minutes":0}`] {
      expect ann.post("/seasons", body).status() == 400
    }
  })
}

test "a blank or garbled title is refused, and any other is kept as it was sent" {
  with_server(() => {
    ann = sign_up("ann")
    for title in ["   ", "\u{a0}\u{3000}", "a\nb", "a\tb", "\u{1b}[2J", "a\u{85}b"] {
      expect_title_refused(ann, title)
    }

    expect_title_refused(ann, "é".repeat(81))
    expect stored_rows("seasons").is_empty()
    for title in [" Spring ", "Frühling 春 🌱"] { expect_title_kept(ann, title) }
  })
}

test "a title is kept just if it has something other than white space, and no control character" (
  drawn: [TitleChar; 3],
) {
  with_server(() => {
    ann = sign_up("ann")
    var title = ""
    for one in drawn {
      title.push_char(one.char())
      codes = title.char_list().map(char => Int(char))
      if codes.all(code => spaces.has(code)) or codes.any(code => code is 0..=0x1f | 0x7f..=0x9f) {
        expect_title_refused(ann, title)
      } else {
        expect_title_kept(ann, title)
      }
    }
  })
}

test "a season that was saved with a garbled title keeps it, and can be played to its end" {
  with_rigged_server(() => {
    class = start_class()
    expect garble_title(class.host, class.season).status() == 204
    class.pass_nights(1, 1)
    kill()
    start([])
    expect class.host.get("/seasons").text_at("seasons.0.title") == "a\nb"

    class.pass_nights(2, 21)
    page = class.host.get(class.season)
    expect page.text_at("phase") == "over" and page.text_at("title") == "a\nb"
  })
}

test "giving up a team makes room under the limit of 100 seasons, unless it's in one's own" {
  with_server(() => {
    (hal, dee) = (sign_up("hal"), sign_up("dee"))
    (hals, own) = (host_season(hal, [dee]), host_season(dee, [dee]))
    for _ in 0..98 { _ = host_season(dee) }

    for season in [own, hals] {
      refused = dee.post("/seasons", `{"title":"Summer"}`)
      expect refused.status() == 409 and refused.text_at("error") == "conflict"
      expect dee.delete("{season}/teams/me").status() == 204
    }

    expect dee.post("/seasons", `{"title":"Summer"}`).status() == 201
  })
}

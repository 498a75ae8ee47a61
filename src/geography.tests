import error
import web
import ./helpers { new_year, transfer }

fn districts_from(rows: Str) -> Map<Code, Text> {
  with Http = web.FakeHttp { replies: [web.reply(200, `{"districts":[` + rows + "]\}")] } {
    at("https://geo.example").districts(new_year(2015))
  }
}

fn transfers_from(rows: [Str]) -> List<Transfer> {
  body = `{"changes":[` + rows.join(",") + "]\}"
  with Http = web.FakeHttp { replies: [web.reply(200, body)] } {
    at("https://geo.example").transfers(new_year(2015), new_year(2017))
  }
}

test "a list of districts has each code once" {
  ash = `{"code":"007","name":"Åsh"}`
  expect districts_from(ash) == Map.of_pairs([("007", "Åsh")])
  expect districts_from("{ash},{ash}") fails BadReply { message: "it lists 007 twice" }
  expect districts_from("") fails BadReply { message: "it lists none" }
  expect districts_from(`{"code":"A B","name":"Ash"}`) fails error.Error { .. }
  expect districts_from(`{"code":"","name":"Ash"}`) fails error.Error { .. }
}

test "only the changes in the period are kept" {
  rows = [
    `{"date":"2015-01-01","from":"A","to":"B"}`,
    `{"date":"2017-01-01","from":"B","to":"C"}`,
    `{"date":"2017-01-02","from":"C","to":"D"}`,
  ]
  expect transfers_from(rows) == [transfer("2017 B C")]
}

test "a weight is from 0 to 1, and is rounded to nine places" {
  start = `{"date":"2016-01-01","from":"A","to":"B","weight":`
  expect transfers_from([start + "0.6666666666666666\}"]) == [transfer("2016 A B 0.666666667")]
  expect transfers_from([start + "0.3\}"]) == [transfer("2016 A B 0.3")]
  expect transfers_from([start + "1\}"]) == [transfer("2016 A B 1")]
  expect transfers_from([start + each("-0.1", "1.01", "1e999") + "\}"]) fails error.Error { .. }
}

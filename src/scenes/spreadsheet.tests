// What the spreadsheet's cells say.
import csv
import server/scenarios { anonymous }
import ../main { with_server }
import ../samples { with_hill }
import ../state { Name }
import ./api { add_link, downloaded, resurvey }

with scenarios

test "the spreadsheet has each link with its current factor" {
  with_server(() => {
    _ = add_link(with_hill(50), "Ærø hill")
    _ = add_link(with_hill(120), "peak")
    _ = anonymous().patch("/links/2", `{"flagged":true}`)
    sheet = anonymous().get("/links.csv")
    expect sheet.header("content-type") == "text/csv; charset=utf-8"
    expect sheet.header("content-disposition").contains("links.csv")
    expect sheet.bytes().starts_with("\u{feff}")  // so that Excel reads it as UTF-8
    expect sheet.body.lines() == [
      "id,name,revision,flagged,length_m,frequency_mhz,status,critical_k,obstacle_distance_m,obstacle_ground_m",
      "2,peak,1,true,40000.00,6000.000,obstructed,,20000.00,120.00",
      "1,Ærø hill,1,false,40000.00,6000.000,clears,0.86,20000.00,50.00",
    ]

    _ = resurvey(1, with_hill(63))
    expect downloaded("?flagged=false").map(row => (row[0], row[2], row[7])) == [("1", "2", "1.34")]
  })
}

test "a name can't run as a formula, turn into a date or break its row" {
  with_server(() => {
    for name in ["Site 4", "=1+1", "3-12", "east, \"new\"\nmast"] {
      _ = add_link(with_hill(50), name)
    }

    expect downloaded("").map(row => row[1]) == ["Site 4", "'=1+1", "'3-12", "east, \"new\"\nmast"]
  })
}

test "a site code that looks like a month and a day doesn't turn into a date" {
  with_server(() => {
    _ = add_link(with_hill(50), "MAR12")
    expect downloaded("")[0][1] == "'MAR12"
  })
}

test "a date is marked, however its month is spelled and wherever that comes" {
  months = "January February March April May June July August September October November December"
  month = each(months.words().list())
  spellings: List<Text> = [month, month[..3].upper_ascii(), month.first_bytes(4).lower_ascii()]
  dates = spellings.flat_map(m => {
    [
      "{m}12",
      "{m} 1",
      "{m}-27",
      "1 {m}",
      "12{m}2027",
      "3/{m}/27",
      "{m} 3, 2027",
      "{m} 3 4:30 PM",
    ].list()
  })

  with_server(() => {
    expect downloaded_names(dates) == dates.map(date => "'{date}")
  })
}

test "a time of day is marked, and a name that only has a number in it isn't" {
  times: List<Text> = ["1 PM", "3:30am", "12 A", "9 p", "2027-03-12T10:00"]
  ordinary: List<Text> = [
    "Marsh 12", "May Hill 2", "March", "A1", "PM 3", "LNK-0421", "12", "東京 4",
  ]
  with_server(() => {
    expect downloaded_names(times + ordinary) == times.map(time => "'{time}") + ordinary
  })
}

test "the guess at what's a number, a date or a time misses some names" {
  missed: List<Text> = ["£5", "10:00 a.m.", "Mon 12 Mar 2027", "MAI12"]
  with_server(() => {
    expect downloaded_names(missed + ["$5", "Sept 3"]) == missed + ["'$5", "'Sept 3"]
  })
}

test "any name can be read back from the spreadsheet" (name: Name) {
  with_server(() => {
    expect csv.unescape_formula(downloaded_names([name])[0]) == name
  })
}

fn downloaded_names(names: [Text]) -> List<Text> {
  for name in names { expect add_link(with_hill(50), name).status() == 201 }
  downloaded("").map(row => row[1])
}

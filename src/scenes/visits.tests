// The sheet of a site's visits.
import ../main
import ./helpers {
  TestDevice, add_device, at_new_site, cells_of, with_fleet, with_server, with_trimmed_fleet,
}

with main

test "the visit list has the site's devices, with the earliest visit first" {
  with_server(() => {
    sheet = with_fleet().get("/visits.csv")
    expect sheet.header("content-disposition").contains("visits.csv")
    expect cells_of(sheet).map(cells => cells.join(",")) == [
      "serial,next_visit_on,last_visit_on,predicted_for,predicted_offset_ppb,recommended_code,"
        + "headroom,needs_new_crystal,current_code,trim_state,retrim_on,lasting_code,"
        + "crystal_runs_out_on",
      "new,2026-11-22,,2027-03-01,,,,false,,unknown,,,",
      "slow,2026-12-02,2024-06-15,2027-03-01,-250.000,25,5,false,,unknown,,,",
      "steady,2026-12-12,2024-06-25,2027-03-01,5.000,0,20,false,,unknown,,,",
      "fast,2026-12-22,2024-07-05,2027-03-01,180.000,-18,2,false,,unknown,,,",
      "worn,2027-01-01,2024-07-15,2027-03-01,210.000,-20,0,true,,unknown,,,2027-03-01",
    ]
  })
}

test "the visit list ends with each device's trim, and doesn't go by it" {
  with_server(() => {
    sheet = with_trimmed_fleet().get("/visits.csv")
    expect cells_of(sheet)[1..].map(cells => "{cells[0]} {cells.last_items(5).join(",")}") == [
      "A -8,good,2030-05-03,-8,",
      "B -7,due,2027-12-25,-8,",
      "C -9,out,2027-03-01,-8,",
      "D ,unknown,,-8,",
    ]
  })
}

test "the visit list takes a search, and no serial runs as a formula" {
  with_server(() => {
    ann = with_fleet()
    sheet = ann.get("/visits.csv?filter=headroom%3C3&sort=headroom")
    expect cells_of(sheet).map(cells => cells[0]) == ["serial", "worn", "fast"]
    expect ann.get("/visits.csv?sort=site_id").status() == 400

    _ = add_device(ann, TestDevice { serial: "=1+1" })
    expect ann.get("/visits.csv").body.contains("'=1+1")
  })
}

test "a serial that looks like a date or a number is marked, so that a spreadsheet keeps it" {
  with_server(() => {
    ann = at_new_site("Oslo")
    lookalikes = ["007", "1-2", "1E5", "3 Jan", "MAR12", "SEP-2"]
    for serial in lookalikes { _ = add_device(ann, TestDevice { serial }) }
    expect cells_of(ann.get("/visits.csv"))[1..].map(cells => cells[0])
      == lookalikes.map(serial => "'{serial}")
  })
}

test "the sheet marks just the serials that README.md says" {
  with_server(() => {
    ann = at_new_site("Oslo")
    for (serial, cell) in [
      ("12345", "12345"),
      ("12345678901", "12345678901"),
      ("123456789012", "'123456789012"),
      ("A-1", "'A-1"),
      ("True", "'True"),
      ("-abc", "'-abc"),
      ("a;-b", "a;'-b"),
      ("a-b", "a-b"),
      ("'abc", "'abc"),
      ("'12345", "'12345"),
      ("'A1", "''A1"),
    ] {
      path = add_device(ann, TestDevice { serial })
      expect cells_of(ann.get("/visits.csv"))[1][0] == cell
      _ = ann.delete(path)
    }
  })
}

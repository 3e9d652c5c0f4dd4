// The admin's sites, their technicians, and those technicians' tokens.
import server/scenarios { anonymous }
import ../main
import ./helpers { add_site, add_technician, admin, named, sign_in, with_server, with_token }

with main

test "the admin adds sites, each with a name of its own" {
  with_server(() => {
    expect anonymous().post("/sites", named("Oslo")).status() == 401
    expect with_token("guesser", "a guess").post("/sites", named("Oslo")).status() == 401
    expect admin().post("/sites", named("Oslo")).text_at("name") == "Oslo"
    expect admin().post("/sites", named("Oslo")).text_at("code") == "name_taken"
    expect admin().post("/sites", named("")).status() == 400
  })
}

test "a site lists its own technicians" {
  with_server(() => {
    (oslo, lima) = (add_site("Oslo"), add_site("Lima"))
    _ = add_technician(oslo, "Ann")
    _ = add_technician(lima, "Bo")
    expect admin().get("/sites").int_at("items.size") == 2

    listed = admin().get("/sites/{lima}/technicians")
    expect listed.int_at("items.size") == 1 and listed.text_at("items.0.name") == "Bo"
    expect admin().get("/sites/99/technicians").status() == 404
    expect admin().post("/sites/99/technicians", named("Cy")).status() == 404
  })
}

test "a token works until it's replaced or its technician is removed, and never as the admin's" {
  with_server(() => {
    ann = add_technician(add_site("Oslo"), "Ann")
    first = sign_in(ann)
    expect first.get("/sites").status() == 403
    expect first.post("/technicians/{ann}/token", "").status() == 403

    second = sign_in(ann)
    expect first.get("/sites").status() == 401 and second.get("/sites").status() == 403

    expect admin().delete("/technicians/{ann}").status() == 204
    expect second.get("/sites").status() == 401
    expect admin().post("/technicians/{ann}/token", "").status() == 404
  })
}

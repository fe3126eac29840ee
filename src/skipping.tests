import server/scenarios { kill, start }
import ./scenes { class_of, owner, store_file, with_server }

with scenarios

test "days can be skipped only if the operator allows it, and they stay skipped" {
  with_server(() => {
    id = store_file()
    expect owner().post("/skip", `{"days":41}`).status() == 403

    kill()
    start(["ALLOW_SKIP=true"])
    expect owner().post("/skip", `{"days":41}`).text_at("today") == "2027-04-11"
    expect owner().post("/skip", `{"days":-1}`).status() == 400
    expect owner().post("/skip", `{"days":1000000}`).status() == 409

    kill()
    start(["ALLOW_SKIP=false"])
    expect class_of(id) == "cool" and owner().get("/bill").int_at("total") == 830
  })
}

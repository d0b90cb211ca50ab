import server/scenarios { anonymous, kill, start }
import ./scenes { log_in, save_assets, with_server }

test "an asset outlasts a kill, and keeps its kind" with scenarios {
  with_server(() => {
    admin = log_in("admin")
    expect save_assets(admin, ["M1 main A B", "V1 valve B C", "S1 supply C"]).status() == 204
    kill()
    start([])
    refused = save_assets(admin, ["M1 main A D", "V1 main B C"])
    expect refused.status() == 409 and refused.text_at("field") == "assets[1].kind"
  })
}

test "a batch with a malformed or repeated asset is refused" with scenarios {
  with_server(() => {
    admin = log_in("admin")
    for bad in [
      "M main A", "M main A A", "V valve A B C", "S supply A B", "M/1 main A B", "H hose A B",
      "M1 main C D",
    ] {
      expect save_assets(admin, ["M1 main A B", bad]).status() == 400
    }

    expect save_assets(anonymous(), ["M1 main A B"]).status() == 401
  })
}

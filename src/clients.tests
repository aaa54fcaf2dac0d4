// What the tests of the whole server share.
import server/scenarios { Reply, TestClient, anonymous, as_user }
import ./main

pub fn with_server(scene: fn()) { scenarios.run(main.main, scene) }

pub fn sign_up(name: Str) -> TestClient {
  as_user(name).with_login(anonymous().post("/join", "name={name}&password={name}+password", :form))
}

pub fn upload(client: TestClient, contents: Str) -> Reply {
  client.call_with_bytes("POST", "/files", contents)
}

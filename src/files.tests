import server/scenarios { anonymous, kill, start }
import ./clients { digest_of, sign_up, with_server }

with scenarios

test "an upload is named by its digest, and is stored once for each member" {
  with_server(() => {
    (ann, bo) = (sign_up("ann"), sign_up("bo"))
    first = clients.upload(ann, "1,2,3")
    expect first.status() == 201
    expect first.text_at("sha256") == digest_of("1,2,3") and first.int_at("size") == 5

    kill()
    start([])
    again = clients.upload(ann, "1,2,3")
    expect again.status() == 200 and again.body == first.body
    expect clients.upload(bo, "1,2,3").status() == 201
    expect clients.upload(anonymous(), "1,2,3").status() == 401
  })
}

// A request is signed in when its headers arrive, and its sender chooses when the body does. These
// tests end its token in between.
import keys
import tasks
import server/scenarios { Reply, TestClient, wait }
import ./helpers { add_deputy, dispatcher, with_server }

with scenarios
with Keys, keys.KeyChecks = helpers.fake_keys()

// After three seconds the library would sign the request in again.
fn send_slowly(client: TestClient, method: Str, path: Str, meanwhile: fn()) -> Reply {
  (_, reply) = tasks.all(
    () => {
      wait(1s)
      meanwhile()
    },
    () => client.with_slow_body(2s).call(method, path, `{          }`),
  )
  reply
}

test "a dismissed dispatcher can't issue themselves a new token by a request that they held back" {
  with_server(() => {
    deputy = add_deputy("dee")
    path = "/accounts/{deputy.id}/token"
    reply = send_slowly(deputy.client, "POST", path, () => {
      expect dispatcher().delete(path).status() == 204
    })

    expect reply.status() == 401
  })
}

// Helpers for the tests that run the real main on a simulated network, disk and clock.
import server/scenarios { write_bytes }
import ./main

const secret = "the-secret-behind-every-key"

fn token_of(person: Str) -> Text { "the-long-token-of-{person}" }

// Ann and Bo supervise at Ryde, and Cy at Dubbo.
pub fn with_server(scene: fn()) {
  tokens = "ann@ryde:{token_of("ann")},bo@ryde:{token_of("bo")},cy@dubbo:{token_of("cy")}"
  scenarios.run(
    main.main,
    settings: ["--supervisors", "127.0.0.1:8090", "TOKENS={tokens}", "SEAT_SECRET={secret}"],
    scene,
  )
}

// Sends a line on the named connection, which stays open. The reply is empty if there wasn't one.
pub fn ask(connection: Str, line: Str) -> Text {
  write_bytes(connection, "{line}\n", 10s).bytes().utf8_lossy().trim_end()
}

// Opens a connection, which has the person's name.
pub fn sign_in(person: Str) {
  expect ask(person, "AUTH {token_of(person)}").starts_with("OK {person}@")
}

// Replaces the person's connection, after the server has closed it or restarted.
pub fn sign_in_again(person: Str) {
  scenarios.close(person)
  sign_in(person)
}

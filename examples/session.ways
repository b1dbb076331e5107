# A client opens a session, loads two tables, and closes the session.

ending "completes" {
  exit 0
  stdout {
    "opened {session:hex}"
    unordered {
      "loaded users"
      "loaded groups"
    }
    recommended ("should say how long it took") "took {_:digits} ms"
    "closed {session}"
  }
  stderr repeat "warning: {_}"
}

ending "refuses" {
  exit 1..125
  stderr "error: {_}"
}

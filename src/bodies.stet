// The server only checks a request's body if its handler takes one. So a write that needs none
// calls `require_empty`, and its caller never believes that something it ignored has counted.
import json { Json }
import server/http { Body, Later }

pub data NoFields is Json {}

// A handler takes its body in both forms, since JSON can't be left out. Any body but `{}` gets the
// same 400 as on the routes that read one.
pub fn require_empty(body: Body, fields: Later<NoFields>) {
  if not body.bytes.is_empty() { _ = fields.read() }
}

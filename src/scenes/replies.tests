// What scenes expect of a reply.
import server/scenarios { Reply }

pub fn is_conflict(reply: Reply, code: Str) -> Bool {
  reply.status() == 409 and reply.text_at("error") == code
}

pub fn is_refused(reply: Reply, code: Str, field: Str) -> Bool {
  reply.status() == 400 and reply.text_at("error") == code and reply.text_at("field") == field
}

pub fn is_about_chance(shown: Int, expected: Int) -> Bool { (shown - expected).abs() <= 10_000 }

pub fn is_about_visitors(shown: Int, expected: Int) -> Bool {
  (shown - expected).abs() * 100 <= 3 * expected
}

// The parts of replies that several routes share.
import json { Json }
import time
import server/http { Response }
import ./cover { Clash }
import ./days { date_of }

// The library's errors have the same first two fields.
data RefusalReply is Json {
  error: Text,
  message: Text,
  partner: Text? = none,
  date: time.Date? = none,
}

// It says when the partner is off site, but not why.
pub fn clashed(clash: Clash) -> Response {
  date = date_of(clash.day)
  reply = RefusalReply {
    error: "deputy_away",
    message: "{clash.partner} is also traveling or away on {date}",
    partner: clash.partner,
    date,
  }

  http.json(409, json.encode(reply))
}

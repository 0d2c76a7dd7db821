// What the scripts that start the built server on an older program's data share. Each has a folder
// of its own name, with that data in data/ and the replies that it expects beside it. The folders
// are named after the editions in src/editions.stet.
import error
import io
import json
import settings
import web
import ./running { log_in, start, stop }

// In `old_data`, Olga has one study that's finished and one that's still open. The finished one is
// checked again after it's revised, since that mustn't change its old results.
pub fn run(
  old_data: [(Str, [u8])],
  check_finished: fn(web.Client) fails error.Error | json.Error,
  check_revised: fn(web.Client) fails error.Error | json.Error,
  check_still_open: fn(web.Client) fails error.Error | json.Error | settings.Invalid,
) {
  io.make_folders("data")
  for (name, bytes) in old_data { io.save("data/{name}", bytes) }
  server = start()
  olga = log_in("olga")
  check_finished(olga)
  check_revised(olga)
  check_finished(olga)
  check_still_open(olga)
  stop(server)
}
